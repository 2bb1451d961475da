header { display: flex; align-items: center; justify-content: space-between }
h2 { margin: 0; font-size: 1.05rem }

.bits { display: grid; gap: 0.25rem }

.tool {
  display: flex;
  align-items: center;
  justify-content: start;
  gap: 0.55rem;
  padding: 0.25rem 0.55rem;
  border: 2px solid transparent;
  border-radius: 0.5rem;
  background: #efe4cd;
  line-height: 1.15;
  text-align: left;
}

.tool:hover { background: #e8d9ba }
.tool[aria-pressed="true"] { border-color: var(--primary); background: #fffdf6 }
.tool small { display: block; color: var(--soft-ink) }
.tool b { font-weight: 600 }

.others { display: flex; gap: 0.25rem }
.others .tool { flex: auto; justify-content: center; gap: 0.3rem; min-height: 2.75rem; padding-inline: 0.2rem; white-space: nowrap }

.sample { flex: none; width: 2.1rem; height: 2.1rem }
.tally { margin-left: auto; font-variant-numeric: tabular-nums; white-space: nowrap }

/* The height is fixed, so that a new message doesn't move the controls. */
.advice { height: 2lh; margin: 0; color: var(--soft-ink); font-size: 0.82rem; line-height: 1.35 }
.refused { color: #a3290f }

@media (max-width: 62rem), (orientation: portrait) {
  .bits { grid-template-columns: repeat(4, 1fr) }
  .bits .tool { flex-direction: column; gap: 0.1rem; padding-inline: 0; font-size: 0.8rem; text-align: center }
  .tool .tally { margin: 0; font-size: 0.68rem }
}
