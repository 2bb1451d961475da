header { display: flex; align-items: center; justify-content: space-between }
h2 { margin: 0; font-size: 1.05rem }

.steps { display: flex; gap: 0.3rem }
.wipe { flex: 1 }

.forecast { display: grid; gap: 0.2rem; padding: 0.45rem 0.6rem; border-radius: 0.5rem; background: #efe4cd }
.forecast > * { margin: 0 }
h3, p { color: var(--soft-ink); font: 0.82rem / 1.35 var(--font-sans) }
ul { display: flex; justify-content: space-between; max-width: 18rem; padding: 0; list-style: none; font-weight: 600 }
li { margin: 0 }

/* In a short window, a change of height would move the trunk in the middle of a stroke. */
p { min-height: 2lh }

/* A side column grows upward, so with the forecast on top, no control moves as it changes. */
@media (min-width: 62.01rem) and (orientation: landscape) {
  .forecast { order: -1 }
}
