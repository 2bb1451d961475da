.ripple { fill: none; stroke: #fffbe9; stroke-width: 2; stroke-linecap: round; stroke-dasharray: 16 37.4; stroke-dashoffset: 8 }

@media (prefers-reduced-motion: no-preference) {
  .rattling { animation: rattle 0.08s ease-in-out infinite alternate }
}

@keyframes rattle {
  from { rotate: -15deg; translate: -1px 0 }
  to { rotate: 15deg; translate: 1px 0 }
}
