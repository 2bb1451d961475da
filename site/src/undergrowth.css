.wicker { fill: #5d3d1d }
.weave { fill: none; stroke: #c89b58; stroke-width: 10; stroke-dasharray: 17 2 }
.rim { stroke: #e0b772; stroke-width: 11; stroke-linecap: round }

.fallen { opacity: var(--litter, 1); transition: opacity 3s }

.stem { fill: none; stroke: #4a3a1c; stroke-width: 3.5; stroke-linecap: round }
.leaf { fill: var(--leaves); stroke: #2f3a17; stroke-width: 1; transition: fill 2s }

@media (prefers-reduced-motion: no-preference) {
  .growth { animation: grow 3s ease-out }
}

@keyframes grow { from { scale: 0 } }
