.ready { border-color: var(--primary); box-shadow: 0 0 0 1px var(--primary) }
.about { display: grid; margin: 0; color: var(--muted-foreground) }
.about strong { color: var(--foreground); font-size: 1.05rem }
