.toolbar { display: flex; flex-wrap: wrap; gap: .4rem }
.history { display: flex; align-items: center; margin-inline-start: auto }
.tool {
  display: grid;
  justify-items: center;
  align-content: start;
  gap: 0;
  width: 4.4rem;
  padding: .35rem 0;
  border: 1px solid #2b3158;
  border-radius: .6rem;
  font-size: .8rem;
  line-height: 1.25;
}
.tool:hover { background: #ffffff12 }
.tool[aria-pressed=true] { border-color: #b9a2ff; background: #6d3fe040 }
.tool svg, .eraser { width: 1.9rem; height: 1.9rem }
.eraser { padding: .25rem }
.spare { color: #aab1d6; font-size: .72rem }
