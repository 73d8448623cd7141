.offers { display: flex; flex-wrap: wrap; gap: .375rem }
.offers button { width: 3.25rem; height: 2.75rem; font-weight: 700 }
.offers button[aria-pressed=true] { background: var(--insured); color: #fff }
