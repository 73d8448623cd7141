.card.policy { display: flex; align-items: center; gap: .5rem; padding-block: .375rem }
.policy > :global(svg) { flex: none; color: var(--insured) }
.policy p { margin: 0 }
