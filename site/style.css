@import "stet/look";

/* The build works out the page's colors from this one. `stet doc PAGE-PARTS.look` has the other settings, and the classes. */
@palette { color: #6d3fe0 }

/* A bench is dark in either color scheme, so that the light stands out. */
:root { --night: #0c0f22; --bench: #151a35; --delivered: #34d399; --lost: #8d95b5; --circling: #fb923c }

.sign-in { width: 100%; max-width: 24rem; margin-inline: auto }
.signed-out { visibility: hidden }
.sign-in-again { width: 26rem; border: 0; background: none; box-shadow: none }
.sign-in-again[open] { display: grid; gap: 1rem }
.sign-in-again > .row { order: -1 }
.sign-in-again::backdrop { background: var(--background) }
fieldset[name=code] { display: contents }

.account-link { --gap: .5rem; color: inherit; text-decoration: none }
.outside { max-width: 68rem; margin-inline: auto; padding: clamp(1rem, 4vw, 2.5rem) }
.short-form { max-width: 28rem }
.tiles { display: grid; grid-template-columns: repeat(auto-fill, minmax(15rem, 1fr)); gap: 1.1rem; padding: 0; list-style: none }

/* A screen with a bench has it in a console, with cards down the side. */
.screen { display: grid; grid-template-columns: minmax(0, 1fr); gap: 1rem; outline: none }
.screen > header { display: flex; flex-wrap: wrap; align-items: center; gap: .6rem }
.screen > header hgroup { margin-inline-end: auto; overflow-wrap: anywhere }
.workbench { display: grid; grid-template-columns: minmax(0, 1fr) 23rem; align-items: start; gap: 1rem }
.workbench > aside { display: grid; grid-template-columns: minmax(0, 1fr); gap: 1rem }
.workbench .card { --gap: .7rem; padding: 1rem }
.workbench h2 { font-size: 1rem; overflow-wrap: anywhere }
.round { color: var(--primary-text); font-weight: 550 }
.fire { align-self: center; min-height: 2.9rem; font-size: 1rem }
.score { border-color: var(--delivered) }
.screen > blockquote { margin: 0; padding-inline-start: .7rem; border-inline-start: 3px solid var(--primary); color: inherit; overflow-wrap: anywhere }
.console { display: grid; gap: .3rem; padding: .9rem; border-radius: 1rem; background: var(--night); color: #eef0ff }
.console .hint { max-width: none; color: #8f97c0; font-size: .8rem; text-align: center }
.console .stale { opacity: .3 }

@media (max-width: 58rem) {
  .workbench { grid-template-columns: minmax(0, 1fr) }
  .console { padding: .5rem }
}
