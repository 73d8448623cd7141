@import "stet/look";

/* The build works out the page's colors from this one. `stet doc PAGE-PARTS.look` has the other settings, and the classes. */
@palette { color: #d9560b; gray: warm }

.account { display: flex; align-items: center; gap: .5rem; color: inherit; text-decoration: none }

h1, .name { overflow-wrap: anywhere }
.eyebrow { color: var(--muted-foreground); font-size: .75rem; font-weight: 700; letter-spacing: .08em; text-transform: uppercase }

.players { display: grid; gap: .125rem; margin: 0; padding: 0; list-style: none }
.players > li { display: flex; align-items: center; gap: .5rem; min-height: 2.25rem }
.players .name { font-weight: 600 }

.sign-in { width: 100%; max-width: 24rem; margin-inline: auto }
.signed-out { visibility: hidden }
.sign-in-again { width: 26rem; border: 0; background: none; box-shadow: none }
.sign-in-again[open] { display: grid; gap: 1rem }
.sign-in-again > .row { order: -1 }
.sign-in-again::backdrop { background: var(--background) }
fieldset[name=code] { display: contents }
