.hint { min-height: 2lh }
.rack { display: grid; grid-template-columns: repeat(3, minmax(0, 1fr)); gap: 0.4rem }

.choice {
  position: relative;
  display: grid;
  grid-template-columns: minmax(0, 5.5rem);
  gap: 0;
  justify-content: center;
  height: auto;
  padding: 0.35rem 0.2rem 0.2rem;
  border: 1px solid var(--line);
  border-radius: 0.7rem;
  text-align: center;
}

button.choice { background: var(--raised) }
button.choice:hover { border-color: var(--glow) }
button.choice[aria-pressed="true"] { border-color: var(--gold); background: #523a5c; box-shadow: 0 0 0 1px var(--gold), 0 0 14px #e9c46f66 }
.taken { border-style: dashed }
.taken :global(svg) { opacity: 0.22 }
.prospect { font-size: 0.78rem; line-height: 1.5; color: var(--dim) }
.win { font-weight: 700; color: var(--gold) }
.tie { color: var(--cream) }
.caution { color: var(--gold) }

.odds {
  position: absolute;
  top: -0.25rem;
  right: -0.2rem;
  padding: 0 0.35rem;
  border-radius: 1rem;
  background: var(--cream);
  color: var(--ink);
  font-size: 0.72rem;
  line-height: 1.5;
}

/* At the naming, a phone has the masks in two rows, just under the buttons that they're for. With
   larger text there's no room for that. */
@media (20em <= width <= 45em) {
  .panel.at-naming { gap: 0.3rem; padding: 0.3rem 0.4rem }
  .at-naming label { row-gap: 0 }
  .at-naming small { font-size: 0.75rem; line-height: 1.25 }
  .at-naming h2 { position: absolute; clip-path: inset(50%) }
  .at-naming .hint { order: 1 }
  .at-naming > :is(.hint, .whisper) { padding-inline: 0.6rem }
  .at-naming .rack { grid-template-columns: repeat(5, minmax(0, 1fr)); gap: 0.25rem }
  .at-naming .choice { grid-template-columns: minmax(0, 4rem); padding: 0.15rem 0 0 }
  .at-naming .prospect { font-size: 0.625rem; letter-spacing: -0.02em }
  .at-naming .odds { right: 0; padding: 0 0.2rem; font-size: 0.625rem }
}

/* The odds would cover a mask's number. */
@media (width < 20em) {
  .choice { padding-top: 0.8rem }
}
