svg { position: absolute; inset: 0; z-index: -1; width: 100%; height: 100%; background: #301a42 }
.tracery { fill: none; stroke: #6d4c66; stroke-width: 3 }
.swag { fill: #5d1c42; stroke: #b08a45; stroke-width: 2 }
.brass { fill: none; stroke: #c9a04f; stroke-width: 2.5; stroke-linecap: round }
