.dials { display: grid; gap: .35rem }
.stepper + h2 { margin-top: .6rem }
.stepper { display: grid; grid-template-columns: 1fr auto 2.2rem auto; align-items: center }
output { font-weight: 600; text-align: center; font-variant-numeric: tabular-nums }
