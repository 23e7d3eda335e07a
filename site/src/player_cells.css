.place { display: inline-grid; place-items: center; min-width: 1.5rem; height: 1.5rem; border-radius: 1rem; font-weight: 650 }
.place-1 { background: #fcd34d; color: #422006 }
.place-2 { background: #d4d9e4; color: #1e293b }
.place-3 { background: #f0b98c; color: #431407 }
