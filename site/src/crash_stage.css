.controls { display: flex; align-items: center; gap: .75rem }
.controls input { flex: 1; min-width: 0 }
.trace {
  display: grid;
  gap: .25rem;
  max-height: 11rem;
  margin: 0;
  padding-left: 1.75rem;
  overflow-y: auto;
  color: var(--muted-foreground);
  font-size: .875rem;
}
.trace li:last-child { color: var(--foreground); font-weight: 600 }
