.shade-0 { color: #fff3b0; stroke-width: 6 }
.shade-1 { color: #ffc53d; stroke-width: 4.4 }
.shade-2 { color: #ff7a7a; stroke-width: 3.2 }
.shade-3 { color: #f06ee8; stroke-width: 2.3 }
.shade-4 { color: #9d8cff; stroke-width: 1.5 }

.beams { filter: drop-shadow(0 0 3px #ffb14dcc); transition: opacity .15s }
.faded { opacity: .22 }
.beam { stroke: currentColor; stroke-linecap: round }
.route { fill: none; stroke: #fff; stroke-width: 3.5; stroke-linejoin: round; filter: drop-shadow(0 0 3px #fff) }
.spark { fill: #fff; stroke: currentColor; filter: drop-shadow(0 0 5px currentColor) }
.held { fill: currentColor; stroke: none; opacity: .6 }

.glow { fill: var(--delivered); opacity: .55; filter: blur(4px) }
.loss-mark { fill: none; stroke: var(--lost); stroke-width: 1.6; stroke-linecap: round }
.loop-mark { fill: #fb923c33; stroke: var(--circling); stroke-width: 2; stroke-dasharray: 7 4.5 }

@media (prefers-reduced-motion: no-preference) {
  .loop-mark { animation: circle 5s linear infinite }
}

@keyframes circle { to { rotate: 1turn } }
