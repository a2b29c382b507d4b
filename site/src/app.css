.page { max-width: 88rem; margin: auto; padding: 0 1rem 1rem }
header { display: flex; align-items: center; gap: 0.5rem; min-height: 3.5rem }
h1 { margin: 0 auto 0 0; font-size: 1.7rem; font-style: italic }
main { display: grid; grid-template-columns: minmax(0, 1fr) 21rem; align-items: start; gap: 0.75rem }
.scene { display: flex; flex-direction: column; min-height: min(100dvh - 4.5rem, 46rem); overflow: hidden; border: 1px solid var(--line); border-radius: 1rem }
.progress { margin: 0 0.5rem; font: 1.1rem var(--font-heading); white-space: nowrap }
.controls { position: relative; display: grid; align-items: center; min-height: 7.5rem; padding: 0.7rem 1.25rem; background: var(--panel) }
aside { display: grid; gap: 0.75rem }
