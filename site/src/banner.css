.banner {
  display: grid;
  grid-template-columns: minmax(0, 1fr) 23rem;
  gap: .375rem 1.5rem;
  align-items: end;
}
.headline {
  margin: 0;
  color: var(--foreground);
  font-size: 1.5rem;
  font-weight: 750;
  line-height: 1.25;
  overflow-wrap: anywhere;
}
.headline.mine { color: var(--primary-text) }

.countdown p {
  display: flex;
  justify-content: space-between;
  gap: .5rem;
  margin: 0 0 .25rem;
  font-size: .875rem;
}
.lane { display: flex; align-items: center; gap: 3px; height: 1.5rem }
.lane span {
  display: grid;
  flex: 1;
  place-items: center;
  height: .4rem;
  border-radius: 3px;
  background: var(--joint);
}
.lane .done { background: var(--beam) }
.lane .now { height: 100%; border-radius: 5px; background: var(--hazard); color: var(--ink) }

.order, .order ol, .order li { display: flex; align-items: center; gap: .25rem .375rem }
.order { grid-column: 1 / -1; flex-wrap: wrap; column-gap: 1rem; font-size: .875rem }
.order ol { flex-wrap: wrap; margin: 0; padding: 0; list-style: none }
.order li:not(:last-child)::after { content: "→" / ""; color: var(--muted-foreground) }
.order span { max-width: 7rem; overflow: hidden; text-overflow: ellipsis; white-space: nowrap }

@media (max-width: 52rem) {
  .banner { grid-template-columns: minmax(0, 1fr) }
  .headline { font-size: 1.25rem }
}
