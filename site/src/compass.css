.compass {
  display: grid;
  flex: none;
  grid-template: ". n ." 2.5rem "w c e" 2.5rem ". s ." 2.5rem / 2.5rem 2.5rem 2.5rem;
  place-items: center;
}
.compass :global(button) { width: 2.375rem; height: 2.375rem; min-height: 0 }
.compass :global([aria-pressed=true]) { box-shadow: 0 0 0 2px var(--picked) }
.middle { display: grid; grid-area: c }
.north { grid-area: n }
.east { grid-area: e }
.south { grid-area: s }
.west { grid-area: w }
.compass .current:disabled {
  border-color: var(--beam-edge);
  background: var(--beam);
  color: var(--ink);
  opacity: 1;
}
