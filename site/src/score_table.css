.card.scores { padding: .25rem .5rem }
.scores :global(:is(th, td)) { padding-inline: .375rem; vertical-align: middle }
.scores :global(tbody tr:last-child > *) { border-bottom: 0 }
.who { display: flex; align-items: center; gap: .5rem; white-space: normal }
.who div { display: grid; line-height: 1.25 }
.total {
  display: inline-block;
  min-width: 1.875rem;
  padding: .125rem .375rem;
  text-align: center;
  border-radius: 99px;
  font-size: 1.1rem;
}
.won { background: var(--hazard); color: var(--ink) }
