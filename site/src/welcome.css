.welcome { display: flex; flex-wrap: wrap; align-items: center; align-content: center; gap: 1.5rem 3rem; min-height: 80dvh }
.console { flex: 1 1 26rem }
hgroup { padding: 1.4rem 7.5% 0 }
h1 { font-size: clamp(1.7rem, 4vw, 2.6rem) }
p { margin-top: .6rem; color: #b9c0e4; font-size: 1.05rem }
