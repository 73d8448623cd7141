.log {
  display: grid;
  gap: .375rem;
  max-height: 7.25rem;
  margin: 0;
  padding: 0;
  overflow-y: auto;
  font-size: .875rem;
  list-style: none;
}
.log li { display: flex; align-items: center; gap: .5rem; overflow-wrap: anywhere }
.log small { white-space: nowrap }
