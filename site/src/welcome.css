.welcome {
  display: grid;
  grid-template-columns: minmax(0, 25rem) minmax(0, 31rem);
  gap: 2rem 4rem;
  align-items: center;
  justify-content: space-evenly;
  max-width: 70rem;
  margin-inline: auto;
  padding: 2rem 1.25rem;
}
.welcome > section { grid-column: 1 / -1; padding-top: 1.5rem; border-top: 1px solid var(--border) }

.pitch { display: grid; gap: .875rem }
.pitch > h1 { font-size: 2.75rem; font-weight: 800; line-height: 1 }
.pitch > h1::after {
  display: block;
  height: .5rem;
  margin-top: .75rem;
  background: repeating-linear-gradient(-45deg, var(--hazard) 0 10px, var(--ink) 10px 20px);
  content: "";
}
.pitch > p:not(.alert) { color: var(--muted-foreground); font-size: 1.1rem }
.pitch :global(.sign-in) { max-width: none }

.demo { display: grid; justify-items: center; gap: .75rem; margin: 0 }
.demo > :global(svg) { border: 5px solid var(--wall); border-radius: 8px }

@media (max-width: 52rem) {
  .welcome { grid-template-columns: minmax(0, 28rem) }
}
