.invite {
  display: flex;
  flex-wrap: wrap;
  align-items: center;
  justify-content: space-between;
  gap: .5rem;
  padding: .625rem .75rem;
  border: 1.5px dashed var(--border);
  border-radius: var(--radius);
}
.invite p { display: grid; margin: 0 }
.invite > div { display: grid; gap: .375rem }
.invite code {
  padding: 0;
  background: none;
  font-size: 1.25rem;
  font-weight: 700;
  letter-spacing: .12em;
}

.segmented { display: flex; width: 100% }
.segmented button { flex: 1 }

/* A full table of players would push this out of the window. */
.start {
  position: sticky;
  bottom: 0;
  display: grid;
  gap: .25rem;
  margin: -.5rem 0;
  padding: .5rem 0;
  background: var(--background);
  text-align: center;
}
.waiting { margin: 0; text-align: center }
