.bar { display: grid; grid-template-columns: minmax(0, 1fr) 13.5rem; gap: 0.6rem 1.5rem; align-items: center }
h2 { margin: 0 0 0.2rem; font: italic 1.6rem/1.2 var(--font-heading) }
p { margin: 0; font-size: 0.95rem; line-height: 1.4 }
.transport { display: grid; grid-template-columns: auto auto auto 1fr; gap: 0.4rem; align-items: center }
button { width: 2.75rem; height: 2.75rem; border-radius: 50%; background: var(--raised) }
input { grid-column: 1 / -1; width: 100% }
.count { text-align: right; white-space: nowrap; color: var(--dim) }
.one-of { display: grid }
.one-of > * { grid-area: 1 / 1 }
.spacer::before { content: attr(data-text); visibility: hidden }

@media (max-width: 45em) {
  .bar { grid-template-columns: minmax(0, 1fr) }
  h2 { font-size: 1.15rem }
  p { font-size: 0.85rem }
  .transport { display: flex; order: -1 }
  button { flex: none }
  .count { order: 1 }
}

@media (max-width: 22em) {
  .transport { display: grid }
  button { width: 2.25rem; height: 2.25rem }
  .count { order: 0 }
}
