.templates { position: absolute; width: 0; height: 0 }

.shell { stroke: #24160c; stroke-opacity: 0.75; stroke-width: 0.8; stroke-linejoin: round }
.cap { fill: #2b1503; fill-opacity: 0.2 }
.scales { fill: none; stroke: #fff3d6; stroke-opacity: 0.3; stroke-width: 0.6 }
.gloss { fill: none; stroke: #fff; stroke-opacity: 0.45; stroke-width: 1.5; stroke-linecap: round }

.stain { fill-opacity: var(--stain, 0.6) }
.stain.green { fill: #3c6a1e }
.stain.gold { fill: #cf8f12 }
.stain.russet { fill: #8a300f }
.stain.brown { fill: #24130a }

.hole { stroke-width: 2 }
.hole.green { fill: #5a5e55; stroke: #a6bd88 }
.hole.gold { fill: #635f52; stroke: #e2cc8a }
.hole.russet { fill: #615651; stroke: #d09478 }
.hole.brown { fill: #5e5a58; stroke: #57463c }
