.cross { stroke: #fffdf5; stroke-width: 3; stroke-linecap: round }

.whole { --stain: 0.95 }
.glint { fill: #fffdf0; scale: 0 }

@media (prefers-reduced-motion: no-preference) {
  .glint { animation: glint 2.4s infinite }
}

@keyframes glint {
  15% { scale: 1 }
  35%, to { scale: 0; rotate: 70deg }
}
