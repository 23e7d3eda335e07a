.board { position: relative; width: 100%; min-width: min(100%, 16rem); margin-inline: auto; direction: ltr; user-select: none }
.cover { position: absolute }
text { fill: #8189b3; font-size: 8.5px; text-anchor: middle; dominant-baseline: central }
.squares { display: grid; grid-auto-rows: 1fr; height: 100% }
.squares button { min-width: 0; min-height: 0; height: auto; padding: 0; border-radius: 12%; cursor: pointer; touch-action: manipulation }
.squares button:hover { background: #ffffff1c }
