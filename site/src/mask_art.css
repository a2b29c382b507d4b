svg { display: block; width: 100% }
.feather { fill: var(--glow); stroke: var(--shade) }
.silk { fill: var(--tint); stroke: var(--gold); stroke-width: 2.2; stroke-linejoin: round }
.filigree { fill: none; stroke: var(--cream); stroke-width: 2.2; stroke-dasharray: 0 5; stroke-linecap: round }
.crest { fill: var(--shade); stroke: var(--gold); stroke-width: 2.2; stroke-linejoin: round }
.rank { fill: white; font: 700 33px var(--font-heading); font-variant-numeric: lining-nums; text-anchor: middle }
.guessed .silk { fill: color-mix(in srgb, var(--tint), #b9b3c9 45%); stroke: var(--glow) }
.guessed .crest { stroke: var(--glow) }
.guessed .rank { font-size: 28px }
