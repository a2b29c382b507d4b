.mask-set { display: grid; grid-template-columns: repeat(3, minmax(0, 5rem)); gap: 0.4rem 0.75rem; justify-content: center }
.panel { gap: 1.1rem; font-size: 1rem }
.join { display: flex; flex-wrap: wrap; gap: 0.6rem 2rem; align-items: center; justify-content: center }
.join p { margin: 0; font: italic 1.4rem/1.2 var(--font-heading); text-align: center }
.join button { height: 3.5rem; padding: 0 2.5rem; border-radius: 0.8rem; font: 600 1.35rem var(--font-heading) }
