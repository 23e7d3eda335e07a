.shots { display: grid; grid-auto-rows: max-content; max-height: 13rem; margin-inline: -.5rem; overflow-y: auto }
.shot { display: grid; grid-template-columns: 4.2rem 1fr auto; align-items: baseline; padding: .4rem .5rem; border-radius: .4rem; text-align: start }
.shot:hover, .shot[aria-pressed=true] { background: var(--muted) }
