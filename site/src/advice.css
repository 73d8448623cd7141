.adviser { display: flex; align-items: start; gap: .75rem }
.adviser button { flex: none; min-height: 2.25rem }
.adviser div { align-self: center; font-size: .875rem; line-height: 1.25 }
.adviser p { margin: 0; font-weight: 600 }
