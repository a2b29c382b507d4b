.cloth {
  position: relative;
  padding-bottom: 0.35rem;
  border-top: 4px solid #b08a45;
  background: radial-gradient(ellipse at top, #6d2048, #3a1130 85%);
  box-shadow: 0 -6px 18px #0007;
}

.chips { display: block; width: 100%; overflow: visible }
.cards { display: grid; grid-template-columns: repeat(4, minmax(0, 1fr)) }

.place {
  display: grid;
  justify-items: center;
  margin: 0 4%;
  padding: 0.3rem 0.2rem 0.4rem;
  border: 1px solid transparent;
  border-radius: 0.7rem;
  text-align: center;
  line-height: 1.3;
  transition: background 0.3s, border-color 0.3s;
}

.lit { border-color: var(--gold); background: #0004 }
h2 { margin: 0; font-size: 1.3rem; color: var(--cream) }
.wagered { font-size: 0.75rem; font-weight: 700; letter-spacing: 0.08em; text-transform: uppercase; white-space: nowrap; color: var(--gold) }
.habit { font-size: 0.8rem; font-style: italic; color: #dcc0d2 }
.figures { display: flex; flex-wrap: wrap; gap: 0 0.8rem; justify-content: center; margin-top: 0.2rem; font-size: 0.875rem; color: #dcc0d2 }
.figures b { color: var(--cream) }

/* It's as wide with two digits as with three, so that the replay doesn't make a card wrap. */
.purse { display: inline-block; min-width: 3ch; margin-left: 0.25rem; font-variant-numeric: tabular-nums; text-align: left }

.dish { display: flex; gap: 0.5rem; align-items: center; justify-content: center; height: 1.5rem; margin: 0.25rem 0 0; font-size: 0.875rem; color: #dcc0d2 }
.dish svg { height: 100% }
.dish b { color: var(--cream) }

@media (prefers-reduced-motion: no-preference) {
  .coin { transition: translate 0.9s ease-in-out; animation: drop 0.35s ease-out }
}

@keyframes drop {
  from { opacity: 0; transform: translateY(-36px) }
}

@media (max-width: 45em) {
  .place { grid-template-rows: auto auto 1fr auto; margin: 0 2%; padding-inline: 0 }
  h2 { font-size: 1rem }
  .wagered { font-size: 0.68rem; letter-spacing: 0.02em }
  .habit { font-size: 0.68rem }
  .figures { flex-direction: column; font-size: 0.78rem }
  .dish { height: 1.25rem; margin-top: 0.1rem; font-size: 0.78rem }
}

@media (width < 20em) {
  /* The cards take two rows, as the thoughts do. */
  .cards { grid-template-columns: repeat(2, minmax(0, 1fr)) }
  .dish { flex-wrap: wrap; row-gap: 0.2rem; height: auto }
  .dish svg { height: 1.25rem }
}
