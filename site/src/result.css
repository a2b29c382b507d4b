.verdict { text-wrap: pretty }

/* In one column this panel is far down the page, so its button is kept within reach. */
@media (max-width: 1080px) {
  button { position: fixed; z-index: 1; inset: auto 0.75rem 0.6rem auto; padding-inline: 1.5rem; box-shadow: 0 2px 16px #000 }
}
