.points {
  color: var(--muted-foreground);
  font-size: .875rem;
  font-variant-numeric: tabular-nums;
  white-space: nowrap;
}
.points strong { font-size: 1.05rem }
.points strong:not(.success, .danger) { color: var(--foreground) }
li { flex-wrap: wrap; row-gap: 0; margin-inline: -.5rem; padding-inline: .5rem; border-radius: 6px }
li[aria-current=true] { background: var(--muted); box-shadow: inset 3px 0 var(--beam) }
