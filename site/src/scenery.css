.layer {
  position: absolute;
  inset: 0;
  width: 100%;
  height: 100%;
  overflow: visible;
  pointer-events: none;
  will-change: transform;
}

.course { fill: none; stroke: #fff; stroke-width: 18; stroke-dasharray: 18 2; stroke-opacity: 0.17 }
.glints { stroke-dasharray: 18 42 18 82 18 2 18 102 18 22 18 102; stroke-opacity: 0.13 }

.sun { fill: #ffd566 }
.halo { fill: #ffeab0; opacity: 0.4 }

.earth { transition: fill 2s }
.hills .earth { fill: var(--hills) }
.meadow .earth { fill: var(--meadow) }
.meadow .course { stroke-opacity: 0.11 }
.meadow .glints { stroke-opacity: 0.08 }

.grout { fill: #6d6a66; stroke: #6d6a66; stroke-width: 1.5; stroke-linejoin: round }
