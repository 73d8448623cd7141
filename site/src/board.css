.board {
  display: grid;
  grid-template: auto auto / auto minmax(0, 1fr);
  gap: .125rem .375rem;
  user-select: none;
}
.letters, .numbers {
  display: grid;
  place-items: center;
  color: var(--muted-foreground);
  font-size: .8rem;
  font-weight: 700;
}
.letters { grid-column: 2; grid-template-columns: repeat(6, 1fr) }

/* The tags are sized in cqw, so that they keep in step with the picture. */
.floor {
  position: relative;
  container-type: inline-size;
  border: 5px solid var(--wall);
  border-radius: 8px;
}
.squares {
  position: absolute;
  inset: 0;
  display: grid;
  grid-template: repeat(6, 1fr) / repeat(6, 1fr);
}
.squares button {
  position: relative;
  min-width: 0;
  min-height: 0;
  height: auto;
  padding: 0;
  border-radius: 6px;
  background: none;
}
.squares .faded { border-radius: 0; background: var(--veil) }
.squares .recent { box-shadow: inset 0 0 0 .4cqw var(--muted-foreground) }
@media (hover: hover) { .squares button:hover { box-shadow: inset 0 0 0 .35cqw var(--picked) } }
.squares.no-hover button:hover { box-shadow: none }
.squares button[aria-pressed=true] { box-shadow: inset 0 0 0 .6cqw var(--picked) }

.tag {
  position: absolute;
  display: grid;
  place-items: center;
  min-width: max(4.4cqw, 17px);
  height: max(4.4cqw, 17px);
  border-radius: 99px;
  box-shadow: 0 1px 3px #0007;
  color: var(--ink);
  font-size: max(2.6cqw, 11px);
  font-weight: 800;
  line-height: 1;
}
.tag :global(svg) { width: max(3.1cqw, 12px); height: max(3.1cqw, 12px) }
.count { top: 2%; right: 2%; background: #fff }
.lost { background: #c4231b; color: #fff }
.forklift { top: 3%; left: 3%; scale: 1.2; background: var(--hazard) }
.offer {
  top: 50%;
  left: 50%;
  translate: -50% -50%;
  scale: 1.6;
  background: var(--insured);
  color: #fff;
}
.cover { bottom: 3%; left: 3%; scale: 1.1; outline: 2px solid #fff; background: var(--seat) }
