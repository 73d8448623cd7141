.home {
  display: grid;
  grid-template-columns: minmax(0, 1fr) 20rem;
  gap: 1.5rem;
  align-items: start;
}
@media (max-width: 50rem) { .home { grid-template-columns: minmax(0, 1fr) } }

.lists { display: grid; grid-template-columns: minmax(0, 1fr); gap: .875rem }
