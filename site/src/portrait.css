.portrait { display: block; width: 100%; overflow: visible }
.you { --skin: #cf9a72 }
.contessa { --skin: #f6d9c8 }
.harlequin { --skin: #96603f }
.doctor { --skin: #e2b592 }
.face { fill: var(--skin) }
.nose { fill: none; stroke: #0004; stroke-width: 2; stroke-linecap: round }
.mouth { fill: #fff; stroke: #5d1a22; stroke-width: 2.6; stroke-linejoin: round; transition: d 0.3s }
.contessa .mouth { stroke: #b5254a }
.pupil { fill: #1d1226; transition: translate 0.3s }

@media (prefers-reduced-motion: no-preference) {
  .worn { animation: turn-over 0.6s ease-out }
}

@keyframes turn-over {
  from { scale: 0 1.3 }
  60% { scale: 1.2 }
}
