.points { color: var(--muted-foreground); font-size: .875rem; font-variant-numeric: tabular-nums; white-space: nowrap }
.points strong { font-size: 1.05rem }
.points strong:not(.success, .danger) { color: var(--foreground) }
