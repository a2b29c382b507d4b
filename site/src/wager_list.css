ol { max-height: 13.5rem; overflow-y: auto; padding-left: 1.8rem; line-height: 1.5rem }
li { margin: 0; white-space: nowrap }
li::marker { color: var(--dim) }
.raise { color: var(--gold) }
.withdraw { color: var(--dim) }
