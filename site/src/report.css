.verdict {
  --tone: #f59e0b;
  display: grid;
  grid-template-columns: auto 1fr;
  align-items: center;
  gap: .1rem .5rem;
  padding: .65rem .8rem;
  border-radius: .6rem;
  background: color-mix(in srgb, var(--tone) 17%, transparent);
}
.verdict.solved { --tone: #10b981 }
.verdict p { grid-column: 2; font-size: .9rem }

.delivered { --fate: var(--delivered) }
.lost { --fate: var(--lost) }
.circling { --fate: var(--circling) }

.bar { display: flex; height: .6rem; overflow: hidden; border-radius: 1rem }
.bar span { background: var(--fate); transition: width .25s }
dl { display: flex; flex-wrap: wrap; justify-content: space-between; gap: .3rem 1rem; margin: .5rem 0 0 }
dt { color: var(--muted-foreground); font-size: .82rem; font-weight: 400 }
dd { margin: 0; font-size: 1.2rem; font-weight: 650 }
dt::before, .piece::before { content: ""; display: inline-block; flex: none; width: .55rem; height: .55rem; margin-inline-end: .4rem; border-radius: 50%; background: var(--fate) }

.pieces { max-height: 17rem }
.piece[aria-pressed=true] { color: var(--primary-text); font-weight: 650 }
