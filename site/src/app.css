.page { max-width: 88rem; margin: auto; padding: 0 1rem 1rem }
header { display: flex; align-items: center; gap: 0.5rem; min-height: 3.5rem }
h1 { margin: 0 auto 0 0; font-size: 1.7rem; font-style: italic }
main { display: grid; grid-template-columns: minmax(0, 1fr) 21rem; align-items: start; gap: 0.75rem }
.scene { display: flex; flex-direction: column; min-height: min(100dvh - 4.5rem, 46rem); overflow: hidden; border: 1px solid var(--line); border-radius: 1rem }
.progress { margin: 0 0.5rem; font: 1.1rem var(--font-heading); white-space: nowrap }
.controls { position: relative; display: grid; align-items: center; min-height: 7.5rem; padding: 0.7rem 1.25rem; background: var(--panel) }
aside { display: grid; gap: 0.75rem }

@media (max-height: 760px) {
  .controls { min-height: 6rem; padding-block: 0.4rem }
}

@media (max-width: 1080px) {
  .page { padding-bottom: 4.5rem }
  main { grid-template-columns: minmax(0, 1fr) }
  .scene { min-height: 0 }
  aside { grid-template-columns: repeat(auto-fit, minmax(min(19rem, 100%), 1fr)) }
}

@media (max-width: 720px) {
  .page { padding-inline: 0.5rem }
  header { gap: 0; min-height: 3rem }
  h1 { font-size: 1.15rem }
  .progress { font-size: 0.9rem }
  .controls { padding: 0.6rem 0.75rem }
}
