.chip { flex: none; width: 1.5em; height: 1.5em; vertical-align: middle }
.crate { stroke: color-mix(in srgb, var(--seat) 45%, black); stroke-width: 1.6 }
.crate rect { fill: var(--seat) }
.crate path { fill: none; stroke-linecap: round; stroke-linejoin: round }
