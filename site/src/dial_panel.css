.dials { display: grid; grid-template-columns: repeat(auto-fit, minmax(7.5rem, 1fr)); gap: .5rem; padding: .55rem .75rem }
.stepper { margin: 0; display: grid; grid-template-columns: 1fr 2.2rem 1fr; align-items: center; row-gap: .15rem; text-align: center }
.stepper span { grid-column: 1 / -1; color: var(--muted-foreground); font-size: .8rem }
.stepper button:first-of-type { justify-self: end }
output { font-weight: 600; font-variant-numeric: tabular-nums }
