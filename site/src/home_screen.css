.home { display: grid; grid-template-columns: minmax(0, 1fr) 20rem; gap: 1.5rem; align-items: start }
@media (max-width: 50rem) { .home { grid-template-columns: minmax(0, 1fr) } }

.games { display: grid; gap: .625rem; margin: 0; padding: 0; list-style: none }
.games a { display: flex; align-items: center; gap: 1rem; padding: .75rem; color: inherit; text-decoration: none }
.games a:hover { border-color: var(--primary) }
.games a > div { display: grid; flex: 1; gap: .125rem; min-width: 0; overflow-wrap: anywhere }
