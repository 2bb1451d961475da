.wheel { display: grid; place-items: center; justify-self: center; grid-template-columns: 100%; width: min(13.5rem, 27dvh); min-width: 11.5rem }
.wheel > * { grid-area: 1 / 1; margin: 0 }

.dial { width: 100%; scroll-margin-bottom: 1.5rem; user-select: none; -webkit-tap-highlight-color: transparent }
.dial:focus:not(:focus-visible) { outline: none }
.dial:focus-visible { outline-offset: -2px; border-radius: 0.8rem }
text { fill: var(--soft-ink); font-size: 10px; text-anchor: middle; dominant-baseline: central }
p { display: grid; text-align: center; line-height: 1.25 }

.date { font: 600 1rem var(--font-heading) }
.year { color: var(--soft-ink) }

.wheel > .destination { grid-row: 2; margin-top: 0.15rem; color: var(--soft-ink); font-size: 0.82rem; white-space: nowrap }
.wheel > .named { color: var(--primary); font-weight: 600 }

.pointed { cursor: pointer }
.lit { fill: #fff7; stroke: #2b1d10; stroke-width: 1.5; stroke-linejoin: round }
.hand { fill: #2b1d10 }
.ripe { fill: #dc2428 }
.green { fill: var(--green) }
.gold { fill: var(--gold) }
.russet { fill: var(--russet) }
.brown { fill: var(--brown) }
.autumn { fill: #a48b72 }
.winter { fill: #aebdd3 }
.spring { fill: #bcd793 }
.summer { fill: #8dc0b0 }
