.wagers { display: grid; grid-template-columns: repeat(3, 1fr); gap: 0.6rem }
.raise { border-color: var(--gold); background: var(--gold); color: var(--ink) }
.stay { border-color: var(--cream); background: var(--cream); color: var(--ink) }
.withdraw { border-color: #7a6396; background: #3a2755; color: var(--cream) }

@media (width < 20em) {
  .wagers { grid-template-columns: 1fr; gap: 0.4rem }
}
