.page { max-width: 88rem; margin: auto; padding: 0 1rem 1rem }
header { display: flex; align-items: center; gap: 0.5rem; min-height: 3.5rem }
h1 { margin: 0 auto 0 0; font-size: 1.7rem; font-style: italic }
main { display: grid; grid-template-columns: minmax(0, 1fr) 21rem; gap: 0.75rem }
.scene { overflow: hidden; border: 1px solid var(--line); border-radius: 1rem }
