.namings { display: grid; grid-template-columns: repeat(2, 1fr); gap: 0.6rem }
.name { border-color: var(--gold); background: var(--gold); color: var(--ink) }
.pass { border-color: #7a6396; background: #3a2755; color: var(--cream) }
