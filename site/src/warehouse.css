.warehouse { display: block; width: 100%; height: auto; border-radius: 3px }
.concrete { fill: var(--concrete) }
.joint { stroke: var(--joint); stroke-width: 2 }

.hazard { fill: none; stroke: var(--hazard); stroke-width: 8 }
.stripes { stroke: var(--ink); stroke-dasharray: 11.5 }

.forecast { fill: var(--doomed); fill-opacity: .24 }
.selected {
  fill: var(--picked);
  fill-opacity: .16;
  stroke: var(--picked);
  stroke-width: 2.5;
  stroke-dasharray: 8 6;
}

.deck { fill: var(--steel); stroke: var(--steel-edge); stroke-width: 3; transition: fill .2s }
.slats { stroke: #fff; stroke-opacity: .13; stroke-width: 9 }
.beam { fill: var(--beam); stroke: var(--beam-edge); stroke-width: 2; stroke-linejoin: round }
.doomed .deck { fill: #5e2424; stroke: var(--doomed) }
.footprint {
  fill: var(--doomed);
  fill-opacity: .16;
  stroke: var(--doomed);
  stroke-width: 2.5;
  stroke-dasharray: 7 6;
}
.wreck { stroke-linecap: round; transform-origin: 0 32px; rotate: 1deg }
.rail { stroke: var(--steel-edge); stroke-width: 7 }
.rung { stroke: var(--beam); stroke-width: 7 }

.forks, .tires { stroke: var(--ink); stroke-width: 7; stroke-linecap: round }
.body { fill: var(--hazard); stroke: var(--ink); stroke-width: 3 }
.cab { fill: var(--ink) }

.drafted { opacity: .6 }

@media (prefers-reduced-motion: no-preference) {
  .turning { transition: rotate .35s }
  .load {
    transition: translate .6s cubic-bezier(.5, 0, .4, 1.25), scale .3s, rotate .7s;
    animation: drop .35s ease-out;
  }
  .wreck { animation: topple .5s cubic-bezier(.6, 0, .8, 1.2) }
  .truck { animation: drive 1.9s ease-in }
  .drafted > :global(g) { animation: hover .7s ease-in-out infinite alternate }
}
@keyframes drop { from { scale: 3.5; opacity: 0 } }
@keyframes hover { to { scale: .8 } }
@keyframes topple { from { scale: 1 .2 } }
@keyframes drive { from { translate: 0 220px; opacity: 0 } 30% { opacity: 1 } }
