.bird { stroke: #f6eedd; stroke-width: 1.1; stroke-linejoin: round }

.black { fill: #15181f }
.blue { fill: #1f2c42 }
.white { fill: #fffdf7 }
.cream { fill: #fbefb8 }
.red { fill: #dc2428 }
.beak { fill: #2a2a2e }
.pupil { fill: #000; stroke: none }
.streaks { fill: none; stroke: #15181f; stroke-width: 2; stroke-linecap: round }

.figure { transform-origin: -30px 60px }
.body { transform-origin: -33px 2px; transition: rotate 0.15s }
.wing { transform-origin: -40px 18px }
.far { visibility: hidden }

.flying .body { rotate: 58deg }
.flying .wing { rotate: 70deg }
.flying .far { visibility: visible; rotate: 100deg }

@media (prefers-reduced-motion: no-preference) {
  .flying .wing { animation: flap 0.11s ease-in-out infinite alternate }
  .knocking .figure { animation: knock 0.06s ease-out infinite alternate }
}

@keyframes flap { to { rotate: -35deg } }
@keyframes knock { to { rotate: -11deg } }
