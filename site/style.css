@import "stet/look";

/* The build works out the page's colors from this one (`stet doc PAGE-PARTS.look`). */
@palette { color: #d9560b; gray: warm }

/* The warehouse's own colors. */
:root {
  --concrete: light-dark(#e4dfd5, #35322e);
  --joint: light-dark(#cfc8bb, #46423c);
  --steel: light-dark(#33465c, #1b2735);
  --steel-edge: light-dark(#1d2a3a, #6d87a6);
  --doomed: light-dark(#d3261e, #ff6b63);
  --picked: light-dark(#1c63c4, #7db8ff);
  --insured: #0d8577;
  --veil: light-dark(#e4dfd566, #35322e80);
  --wall: #615b53;
  --beam: #ff8a2b;
  --beam-edge: #7a3504;
  --hazard: #fbc62b;
  --ink: #26221d;
}

.seat-0 { --seat: #f0564f }
.seat-1 { --seat: #4ba3f5 }
.seat-2 { --seat: #fbcb3b }
.seat-3 { --seat: #49c27a }
.seat-4 { --seat: #b884f3 }
.seat-5 { --seat: #f7f3ea }

.account { display: flex; align-items: center; gap: .5rem; color: inherit; text-decoration: none }

h1, .name { overflow-wrap: anywhere }
.eyebrow {
  color: var(--muted-foreground);
  font-size: .75rem;
  font-weight: 700;
  letter-spacing: .08em;
  text-transform: uppercase;
}

/* A game has its board beside a column of cards. The board is sized to fit the window. */
.game {
  --board: clamp(24rem, 100dvh - 13rem, 44rem);
  display: grid;
  align-content: start;
  gap: .75rem;
  width: 100%;
  max-width: calc(var(--board) + 27rem);
  margin-inline: auto;
  padding: 1rem 1.25rem 2rem;
}
.stage {
  display: grid;
  grid-template-columns: minmax(0, 1fr) 23rem;
  gap: .75rem 1.5rem;
  align-items: start;
}
.stage > aside {
  display: grid;
  grid-template-columns: minmax(0, 1fr);
  gap: .75rem;
  padding-top: 1.3rem;
}
.stage .card { --gap: .625rem; padding: .875rem 1rem }
.stage h2 { font-size: 1.05rem }
.commit {
  width: 100%;
  min-height: 2.625rem;
  height: auto;
  font-weight: 600;
  white-space: normal;
  overflow-wrap: anywhere;
}
.tools { display: flex; align-items: center; gap: 1rem }
.tools > div:last-child { display: grid; flex: 1; gap: .5rem }
@media (max-width: 52rem) {
  .game { max-width: 36rem; padding-inline: .625rem }
  .stage { grid-template-columns: minmax(0, 1fr) }
  .stage > aside { padding-top: 0 }
}

.players { display: grid; gap: .125rem; margin: 0; padding: 0; list-style: none }
.players > li { display: flex; align-items: center; gap: .5rem; min-height: 2.25rem }
.players .name { font-weight: 600 }

.rules { --step-width: 20rem; width: 30rem }

.sign-in { width: 100%; max-width: 24rem; margin-inline: auto }
.signed-out { visibility: hidden }
.sign-in-again { width: 26rem; border: 0; background: none; box-shadow: none }
.sign-in-again[open] { display: grid; gap: 1rem }
.sign-in-again > .row { order: -1 }
.sign-in-again::backdrop { background: var(--background) }
fieldset[name=code] { display: contents }
