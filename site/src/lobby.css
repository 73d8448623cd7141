.invite {
  display: flex;
  flex-wrap: wrap;
  align-items: center;
  justify-content: space-between;
  gap: .5rem;
  padding: .625rem .75rem;
  border: 1.5px dashed var(--border);
  border-radius: var(--radius);
}
.invite p { display: grid; margin: 0 }
.invite code { padding: 0; background: none; font-size: 1.25rem; font-weight: 700; letter-spacing: .12em }
.hint { margin-top: -.375rem; text-align: center }
