.page { max-width: 88rem; margin: auto; padding: 0 var(--gutter) 1rem }
header { display: flex; align-items: center; gap: 0.5rem; min-height: var(--masthead-height) }
h1 { margin: 0 auto 0 0; font-size: 1.7rem; font-style: italic }
main { display: grid; grid-template-columns: minmax(0, 1fr) 21rem; align-items: start; gap: 0.75rem }
.scene { display: flex; flex-direction: column; min-height: min(100dvh - 4.5rem, 46rem); overflow: hidden; border: 1px solid var(--line); border-radius: 1rem }
.progress { margin: 0 0.5rem; font: 1.1rem var(--font-heading); white-space: nowrap }
.controls { position: relative; display: grid; align-items: center; min-height: 7.5rem; padding: 0.7rem 1.25rem; background: var(--panel) }
aside { display: grid; gap: 0.75rem }

/* This is taller than the page to come, so that a reload can go back to where you had scrolled. */
.blank { height: 300rem }

@media (max-height: 47.5em) {
  .controls { min-height: 6rem; padding-block: 0.4rem }
}

@media (max-width: 67.5em) {
  main { grid-template-columns: minmax(0, 1fr) }
  .scene { min-height: 0 }
  aside { grid-template-columns: repeat(auto-fit, minmax(min(19rem, 100%), 1fr)) }

  /* At the showdown, the masthead makes room for the button that goes on. */
  .beside-dock {
    position: relative;
    z-index: 2;
    display: grid;
    grid-template-columns: 1fr auto auto;
    align-content: center;
    row-gap: 0;
    margin-right: calc(var(--dock-width) + 0.25rem);
  }

  .beside-dock h1 { grid-area: 1 / 1; font-size: min(1.4rem, 4.4vw); line-height: 1.1 }
  .beside-dock .progress { grid-area: 2 / 1; margin: 0 }
  .beside-dock button { grid-row: 1 / 3 }
}

@media (max-width: 45em) {
  header { gap: 0 }
  main { gap: 0.4rem }
  h1 { font-size: 1.15rem }
  .progress { font-size: 0.9rem }
  .controls { min-height: 6rem; padding: 0.6rem 0.75rem }
}

@media (width < 20em) {
  /* The title has a row to itself, which at the showdown it shares with the button that goes on. */
  header, .beside-dock { position: static; display: grid; grid-template: var(--masthead-height) auto / 1fr auto auto; margin: 0 }
  h1, .beside-dock h1 { grid-area: 1 / 1 / 2 / 4; font-size: 1.15rem; line-height: 1.1 }
  .beside-dock h1 { position: relative; z-index: 2; margin-right: var(--dock-width) }
  .progress { margin: 0 }
  .beside-dock button { grid-row: 2 }
  .controls { padding-inline: 0.5rem }
}
