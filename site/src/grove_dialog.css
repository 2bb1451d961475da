.grove { width: 38rem }
.oaks { display: grid; grid-template-columns: repeat(auto-fill, minmax(min(10rem, 40%), 1fr)); gap: 0.5rem }

.choice { display: grid; grid-template-columns: 1fr; align-content: start; gap: 0; padding: 0.4rem; border: 2px solid transparent; border-radius: 0.7rem; text-align: center }
.choice:hover { background: #efe4cd }
.choice[aria-current] { border-color: var(--primary) }
.choice small { color: var(--soft-ink) }

.thumbnail {
  display: grid;
  place-items: center;
  width: 100%;
  height: auto;
  aspect-ratio: 1;
  margin-bottom: 0.35rem;
  border-radius: 0.4rem;
  background: #b3b0aa;
  color: #fff;
  font-size: 2.5rem;
}

path { stroke-width: 29; stroke-linecap: round }
.green { stroke: var(--green) }
.gold { stroke: var(--gold) }
.russet { stroke: var(--russet) }
.brown { stroke: var(--brown) }
