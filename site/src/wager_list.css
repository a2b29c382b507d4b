/* A reversed column stays scrolled to its end, where the latest wager is. */
.scroller { display: flex; flex-direction: column-reverse; max-height: 13.5rem; overflow-y: auto }
ol { margin: 0; padding-left: 1.8rem; line-height: 1.5rem }
li { margin: 0; white-space: nowrap }
li::marker { color: var(--dim) }
.raise { color: var(--gold) }
.withdraw { color: var(--dim) }
