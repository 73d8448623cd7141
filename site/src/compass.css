.compass { display: grid; flex: none; grid-template: ". n ." 2.5rem "w c e" 2.5rem ". s ." 2.5rem / 2.5rem 2.5rem 2.5rem; place-items: center }
.compass button { width: 2.5rem; height: 2.5rem; min-height: 0 }
.compass small { grid-area: c; color: var(--muted-foreground); font-size: .75rem; font-weight: 600 }
.north { grid-area: n }
.east { grid-area: e }
.south { grid-area: s }
.west { grid-area: w }
.compass .current:disabled { border-color: var(--beam-edge); background: var(--beam); color: var(--ink); opacity: 1 }
