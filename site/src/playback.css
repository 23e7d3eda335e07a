.playback { display: flex; align-items: center; gap: .7rem }
input { flex: 1; min-width: 0 }
.clock { min-width: 6.2rem; color: #aab1d6; font-size: .85rem; text-align: end; font-variant-numeric: tabular-nums }
