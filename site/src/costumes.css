.skin { fill: color-mix(in srgb, var(--skin), black 8%) }
.pearls { fill: none; stroke-width: 6; stroke-dasharray: 0 7; stroke-linecap: round }
