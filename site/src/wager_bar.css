.bar { display: flex; flex-wrap: wrap; gap: 0.6rem 1rem; align-items: center; justify-content: space-between }
p { margin: 0 }
.prompt { font: italic 1.6rem/1.2 var(--font-heading); color: var(--gold) }
.tally { color: var(--dim); font-size: 1rem }
.tally b { color: var(--cream) }
.wagers { display: grid; flex: 0 1 28rem; grid-template-columns: repeat(3, 1fr); gap: 0.6rem }

button {
  display: grid;
  gap: 0.1rem;
  height: auto;
  padding: 0.7rem 0.3rem;
  border: 1px solid var(--gold);
  border-radius: 0.8rem;
  color: var(--ink);
  transition: opacity 0.2s, filter 0.2s;
}

button b { font: 600 1.35rem/1.1 var(--font-heading) }
button small { color: inherit; font-size: 0.8rem }
button:hover { filter: brightness(1.1) }
button[aria-disabled="true"] { opacity: 0.35; filter: none; cursor: default }
.raise { background: var(--gold) }
.stay { border-color: var(--cream); background: var(--cream) }
.withdraw { border-color: #7a6396; background: #3a2755; color: var(--cream) }

@media (max-width: 720px) {
  .bar > div { flex: 1 1 100% }
  .situation { display: flex; align-items: baseline; justify-content: space-between }
  .prompt { font-size: 1.15rem }
  .tally { font-size: 0.85rem }
}
