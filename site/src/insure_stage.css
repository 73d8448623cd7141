.offers { display: flex; flex-wrap: wrap; gap: .375rem }
.offers button { width: 3.25rem; height: 2.75rem; font-weight: 700 }
.offers button[aria-pressed=true] { background: var(--insured); color: #fff }

/* A color that faded out, or one under the pointer, would show which had been picked. */
.offers button:disabled { background: var(--muted); transition: none }
