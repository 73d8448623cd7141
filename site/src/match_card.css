/* Six games and a total have to fit on a phone, so the names get whatever is left. */
.card.match { padding-inline: .5rem }
.match > :is(h2, small) { padding-inline: .5rem }
.match :global(:is(th, td)) { padding-inline: .25rem; vertical-align: middle }
.match :global(:is(th, td):first-child) { width: 100%; max-width: 0 }
.match :global(tbody tr:last-child > *) { border-bottom: 0 }
.match :global(.per-game) {
  padding-inline: 0;
  font-variant-numeric: tabular-nums;
  text-align: center;
}
.match th.per-game { padding-block: 0 }
th a { display: block; width: 1.625rem; line-height: 2.25rem; color: var(--primary-text) }
th a[aria-current] { color: var(--foreground); text-decoration: none }
mark { padding: .125rem .1875rem; border-radius: 5px; background: var(--hazard); color: var(--ink) }

.who { display: flex; align-items: center; gap: .3125rem; line-height: 1.2; white-space: normal }
.name {
  display: -webkit-box;
  overflow: hidden;
  overflow-wrap: normal;
  text-overflow: ellipsis;
  -webkit-box-orient: vertical;
  -webkit-line-clamp: 2;
}

.match .verdict {
  display: grid;
  grid-template-columns: auto minmax(0, 1fr);
  align-items: center;
  gap: .5rem;
  padding-block: .5rem;
  border-radius: 6px;
  background: var(--hazard);
  color: var(--ink);
  overflow-wrap: anywhere;
}
