.trunk {
  position: absolute;
  inset: 0;
  width: 100%;
  height: 100%;
  cursor: crosshair;
  touch-action: pan-y pinch-zoom;
  will-change: transform;
  user-select: none;
  -webkit-tap-highlight-color: transparent;
}

.zoomed { touch-action: pan-x pan-y pinch-zoom }

.trunk:focus { outline: none }
.trunk:focus-visible { outline: 2px dashed #fffbe9; outline-offset: -6px; border-radius: 1rem }

.aim { fill: #fff3; stroke: #fff; stroke-width: 2.5 }
.guides { stroke: #fff; stroke-opacity: 0.6; stroke-width: 3.5; stroke-linecap: round }
