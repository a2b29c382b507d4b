.room { container-type: inline-size; position: relative; isolation: isolate; display: grid; align-content: end; flex: 1; min-height: 24.5rem }
.overheads > div { display: flex; flex-direction: column; align-items: center; justify-content: end; width: 100% }
.overheads, .guests { display: grid; grid-template-columns: repeat(4, minmax(0, 1fr)); justify-items: center }
.guest { position: relative; width: min(94%, 12rem); transition: translate 0.5s, filter 0.5s }

/* From the showdown on, the thoughts' room is kept for them, so that no step of the replay moves the
   table or the controls. A bubble whose words take more lines than this allows for shrinks its bars. */
.showdown, .replay { grid-auto-rows: minmax(0, 1fr); height: 10.6rem }

@container (max-width: 54rem) {
  .showdown, .replay { height: 11.4rem }
}

/* A withdrawn guest sinks back, but keeps enough color for the mask to be read. */
.withdrawn { translate: 0 10%; filter: brightness(0.68) }

.guest::before {
  content: "";
  position: absolute;
  inset: -8% -25% -20%;
  z-index: -1;
  background: radial-gradient(closest-side, #ffd98aaa, transparent);
  opacity: 0;
  transition: opacity 0.4s;
}

.lit::before { opacity: 1 }

@media (max-height: 47.5em) {
  .room { min-height: 19.5rem }
  .guest { width: min(94%, 8rem) }

  /* The guests sit lower by the dish's row, so that it doesn't push the replay's controls away. */
  .guests { margin-bottom: -1.5rem }
}

@media (max-width: 45em) {
  .room { min-height: 11.9rem }
  .guests { margin-bottom: -1.1rem }

  /* Four thoughts won't fit side by side, so they take two rows. In a short window they give way to
     the rest of the scene, which needs 22.25rem down to the replay's controls. */
  .showdown, .replay { height: clamp(17.75rem, 100svh - 22.25rem, min(46cqi, 13rem) + 10rem) }
  .replay { grid-template-columns: repeat(2, minmax(0, 1fr)) }
}

/* This leaves room for the masks at the naming. It's the same in the betting, so that the naming's
   buttons come up just where the wagers stood, and no mask does. */
@media (max-width: 45em) and (max-height: 47.5em) {
  .room { min-height: 9rem }
}
