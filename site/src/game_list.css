.games {
  display: grid;
  grid-template-columns: minmax(0, 1fr);
  gap: .625rem;
  width: 100%;
  margin: 0;
  padding: 0;
  list-style: none;
}
.games a {
  display: flex;
  align-items: center;
  gap: .875rem;
  padding: .625rem .875rem .625rem .625rem;
  color: inherit;
  text-decoration: none;
}
.games a:hover { border-color: var(--primary) }
.picture { flex: none; width: 4.5rem }
.about { display: grid; flex: 1; gap: .125rem; min-width: 0; overflow-wrap: anywhere }
.badge { flex: none }

@media (max-width: 30rem) {
  .games a {
    display: grid;
    grid-template-columns: auto minmax(0, 1fr);
    gap: .25rem .875rem;
    justify-items: start;
  }
  .picture { grid-row: span 2 }
}
