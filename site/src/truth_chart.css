.you { --guest: #ffe9a8 }
.contessa { --guest: #f58fd0 }
.harlequin { --guest: #ee9338 }
.doctor { --guest: #a9a4ff }

.chart { display: block; width: 100%; cursor: pointer }
.grid { stroke: var(--line) }
.cursor { stroke: var(--dim); stroke-dasharray: 3 3 }
.level { fill: var(--dim); font-size: 10px; text-anchor: end }
.wager { fill: var(--guest); font-size: 12px; text-anchor: middle }
polyline { fill: none; stroke: var(--guest); stroke-width: 2; stroke-linejoin: round }
.you polyline { stroke-width: 3.5 }
circle { fill: var(--guest); stroke: var(--panel); stroke-width: 1.5 }

.signs { display: flex; flex-wrap: wrap; gap: 0 1rem; justify-content: center; font-size: 0.75rem }
.legend { display: grid; grid-template-columns: 1fr 1fr; gap: 0.3rem 1rem; padding: 0; list-style: none }
.legend li { margin: 0; padding-left: 0.5rem; border-left: 4px solid var(--guest) }
.legend b { float: right; color: var(--guest) }

@media (width < 20em) {
  .legend { grid-template-columns: 1fr }
}
