.warehouse { display: block; width: 100%; height: auto; border-radius: 3px }
.concrete { fill: var(--concrete) }
.joint { stroke: var(--joint); stroke-width: 2 }

.hazard { fill: none; stroke: var(--hazard); stroke-width: 8 }
.stripes { stroke: var(--ink); stroke-dasharray: 11.5 }

.forecast { fill: var(--doomed); fill-opacity: .24 }
.selected { fill: var(--picked); fill-opacity: .16; stroke: var(--picked); stroke-width: 2.5; stroke-dasharray: 8 6 }

.deck { fill: var(--steel); stroke: var(--steel-edge); stroke-width: 3; transition: fill .2s }
.slats { stroke: #fff; stroke-opacity: .13; stroke-width: 9 }
.beam { fill: var(--beam); stroke: var(--beam-edge); stroke-width: 2; stroke-linejoin: round }
.doomed .deck { fill: #5e2424; stroke: var(--doomed) }
.drafted { opacity: .6 }

@media (prefers-reduced-motion: no-preference) {
  .turning { transition: rotate .35s }
  .load { transition: translate .3s, scale .3s; animation: drop .35s ease-out }
  .drafted > :global(g) { animation: hover .7s ease-in-out infinite alternate }
}
@keyframes drop { from { scale: 3.5; opacity: 0 } }
@keyframes hover { to { scale: .8 } }
