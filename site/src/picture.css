.bench { display: block; width: 100%; direction: ltr }
.surface { fill: var(--bench); stroke: #39406b }
.rule { stroke: #242a4b }
text { font-size: 13px; font-weight: 700; text-anchor: middle; dominant-baseline: central }

.obstacle rect { fill: #3a4062 }
.obstacle path { stroke: #596089; stroke-width: 2; stroke-linecap: round }
.laser rect { fill: #f4506c }
.laser .muzzle, .laser path { fill: #ffe4e8 }
.target circle { fill: var(--bench); stroke: var(--delivered); stroke-width: 2 }
.target .bullseye { fill: var(--delivered); stroke: none }
.target text { fill: var(--night) }

.mirror { fill: #eef2ff; stroke: var(--night) }
.splitter rect { fill: #0e4a66d9; stroke: #5fd4f5; stroke-width: 1.5 }
.splitter line { stroke: #dff8ff; stroke-width: 2.5; stroke-dasharray: 6 2.6 }
.delay rect { fill: #3b2a78; stroke: #b9a2ff; stroke-width: 1.5 }
.delay text { fill: #efe9ff }
.rising, .falling { transition: rotate .15s }
.rising { rotate: -45deg }
.falling { rotate: 45deg }
