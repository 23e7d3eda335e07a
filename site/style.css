@import "stet/look";

/* The build works out the page's colors from this one. `stet doc PAGE-PARTS.look` has the other settings, and the classes. */
@palette { color: #6d3fe0 }

/* A bench is dark in either color scheme, so that the light stands out. */
:root { --night: #0c0f22; --bench: #151a35; --delivered: #34d399; --lost: #8d95b5; --circling: #fb923c }

.sign-in { width: 100%; max-width: 24rem; margin-inline: auto }
.signed-out { visibility: hidden }
.sign-in-again { width: 26rem; border: 0; background: none; box-shadow: none }
.sign-in-again[open] { display: grid; gap: 1rem }
.sign-in-again > .row { order: -1 }
.sign-in-again::backdrop { background: var(--background) }
fieldset[name=code] { display: contents }

.account-link { --gap: .5rem; color: inherit; text-decoration: none }
.short-form { max-width: 28rem }
.tiles { display: grid; grid-template-columns: repeat(auto-fill, minmax(15rem, 1fr)); gap: 1.1rem; padding: 0; list-style: none }
