.steps {
  display: grid;
  grid-template-columns: repeat(auto-fit, minmax(min(100%, var(--step-width, 17rem)), 1fr));
  gap: 1.25rem;
  margin: 0;
  padding: 0;
  list-style: none;
}
.steps li {
  display: grid;
  grid-template-columns: auto 1fr;
  gap: .25rem .5rem;
  align-content: start;
  align-items: center;
}
.steps :global(svg) { width: 1.375rem; height: 1.375rem; color: var(--primary-text) }
.steps h3 { margin: 0; font-size: 1rem }
.steps p { grid-column: 1 / -1; margin: 0; color: var(--muted-foreground) }
