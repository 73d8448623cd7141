.chip { flex: none; width: 1.5em; height: 1.5em; vertical-align: middle }
.crate { stroke: color-mix(in srgb, var(--seat) 45%, black); stroke-width: 1.6 }
.crate rect { fill: var(--seat) }
.crate path { fill: none; stroke-linecap: round; stroke-linejoin: round }

.seat-0 { --seat: #f0564f }
.seat-1 { --seat: #4ba3f5 }
.seat-2 { --seat: #fbcb3b }
.seat-3 { --seat: #49c27a }
.seat-4 { --seat: #b884f3 }
.seat-5 { --seat: #f7f3ea }
