.bar { display: flex; flex-wrap: wrap; gap: 0.6rem 1rem; align-items: center; justify-content: space-between }
p { margin: 0 }
.prompt { font: italic 1.6rem/1.2 var(--font-heading); color: var(--gold) }
.prompt.wordy { font: 0.95rem/1.25 var(--font-sans) }
.situation { flex: 1 1 12rem }
.tally { color: var(--dim); font-size: 1rem; white-space: nowrap }
.tally b { color: var(--cream) }
.buttons { flex: 0 1 28rem }

.buttons :global(button) {
  display: grid;
  gap: 0.1rem;
  height: auto;
  padding: 0.7rem 0.3rem;
  border-width: 1px;
  border-style: solid;
  border-radius: 0.8rem;
  transition: opacity 0.2s, filter 0.2s;
}

.buttons :global(button b) { font: 600 1.35rem/1.1 var(--font-heading) }
.buttons :global(button small) { color: inherit; font-size: 0.8rem }
.buttons :global(button:hover) { filter: brightness(1.1) }
.buttons :global(button[aria-disabled="true"]) { opacity: 0.35; filter: none; cursor: default }

@media (max-width: 45em) {
  .bar { row-gap: 0.4rem }
  .buttons :global(button) { padding-block: 0.45rem }
  .bar > div { flex: 1 1 100% }
  .situation { display: flex; gap: 0.5rem; align-items: baseline; justify-content: space-between }
  .prompt { font-size: 1.15rem }
  .prompt.wordy { font-size: 0.75rem; line-height: 1.15 }
  .tally { font-size: 0.85rem }
}

@media (width < 20em) {
  .situation { flex-direction: column; gap: 0.2rem }
}
