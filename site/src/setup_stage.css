.plans { display: grid; grid-template-columns: repeat(4, 1fr); gap: .25rem }
.plans button {
  display: grid;
  align-content: start;
  gap: .25rem;
  padding: .25rem;
  border-radius: 6px;
  font-size: .75rem;
  text-align: center;
}
.plans button[aria-pressed=true] { box-shadow: 0 0 0 2px var(--primary); font-weight: 600 }
