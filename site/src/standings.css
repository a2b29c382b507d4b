.standings { width: 40rem }
.headline { margin: 0; outline: none; font-size: 2rem; font-style: italic; text-align: center }
.podium { display: flex; gap: 0.5rem; align-items: end; justify-content: center; margin: 0.75rem 0; padding: 0; list-style: none }
.podium li { flex: 0 1 6.75rem; min-width: 0; margin: 0 }
.podium .winner { flex-basis: 8.5rem; background: radial-gradient(closest-side, #ffd98a88, transparent) }
.standing { display: block; padding: 0.25rem 0; border-radius: 0 0 0.5rem 0.5rem; background: var(--raised); text-align: center }
.winner .standing { background: var(--gold); color: var(--ink) }
.standings :global(:is(td, th)) { height: auto; padding-block: 0.35rem }
.guesses { text-align: center }

@media (max-width: 45em) {
  .headline { font-size: 1.5rem }
  .standing { font-size: 0.8rem }
  .standing b { display: block }
  .standings :global(:is(td, th)) { padding-inline: 0.2rem; font-size: 0.75rem }

  /* There's no room for the column of masks. */
  .standings :global(tr > :nth-child(2)) { display: none }
}

@media (max-width: 22em) {
  .podium { flex-wrap: wrap }
  .podium li, .podium .winner { flex-basis: 40% }
  .standings :global(thead th) { writing-mode: vertical-rl }
}
