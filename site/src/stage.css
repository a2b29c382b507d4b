.room { position: relative; isolation: isolate; display: grid; align-content: end; flex: 1; min-height: 24.5rem }
.overheads > div { display: grid; align-items: end; justify-items: center; width: 100% }
.overheads, .guests { display: grid; grid-template-columns: repeat(4, minmax(0, 1fr)); justify-items: center }
.guest { position: relative; width: min(94%, 12rem); transition: translate 0.5s, filter 0.5s }

/* A withdrawn guest sinks back, but keeps enough color for the mask to be read. */
.withdrawn { translate: 0 10%; filter: brightness(0.68) }

.guest::before {
  content: "";
  position: absolute;
  inset: -8% -25% -20%;
  z-index: -1;
  background: radial-gradient(closest-side, #ffd98aaa, transparent);
  opacity: 0;
  transition: opacity 0.4s;
}

.lit::before { opacity: 1 }

@media (max-height: 760px) {
  .room { min-height: 19.5rem }
  .guest { width: min(94%, 8rem) }

  /* The guests sit lower by the dish's row, so that it doesn't push the replay's controls away. */
  .guests { margin-bottom: -1.5rem }
}

@media (max-width: 720px) {
  .room { min-height: 11.9rem }
  .guests { margin-bottom: -1.1rem }

  /* Four thoughts won't fit side by side. */
  .overheads:has(:global(.thought)) { grid-template-columns: repeat(2, minmax(0, 1fr)) }
}

/* This leaves room for the masks at the naming. It's the same in the betting, so that the naming's
   buttons come up just where the wagers stood, and no mask does. */
@media (max-width: 720px) and (max-height: 760px) {
  .room { min-height: 9rem }
}
