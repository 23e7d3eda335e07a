.tile {
  position: relative;
  overflow: hidden;
  border: 1px solid var(--border);
  border-radius: .9rem;
  background: var(--card);
  transition: border-color .15s, box-shadow .15s;
}
.tile:hover { border-color: var(--primary); box-shadow: 0 .4rem 1.4rem #2b1a6630 }
.thumbnail { background: var(--night) }
.thumbnail :global(svg) { height: 11.5rem }
.caption { display: grid; gap: .3rem; justify-items: start; padding: .85rem 1rem 1rem; overflow-wrap: anywhere }
h3 { font-size: 1.05rem }
a { color: inherit; text-decoration: none }
a::after { content: ""; position: absolute; inset: 0 }
