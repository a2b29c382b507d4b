.result { align-self: start }
.verdict { text-wrap: pretty }
.dock { display: grid }

/* In one column this panel is far down the page. So its button goes beside the masthead, on a strip
   that stays at the top of the window when the masthead scrolls away. */
@media (max-width: 67.5em) {
  .dock {
    position: fixed;
    z-index: 1;
    inset: 0 0 auto;
    grid-template-columns: var(--dock-width);
    place-content: center end;
    height: var(--masthead-height);
    padding-inline: var(--gutter);
    background: var(--night);
  }
}

@media (max-width: 45em) {
  .dock button.primary { min-height: 2.5rem; padding: 0 0.25rem; font-size: 0.875rem; line-height: 1.15; white-space: normal }
}
