.namings { display: grid; gap: 0.6rem }
.pass { border-color: #7a6396; background: #3a2755; color: var(--cream) }
