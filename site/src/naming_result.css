/* The table's header mustn't rise over the button that stays at the top of a narrow window. */
.naming-result { isolation: isolate }
.naming-result :global(:is(td, th)) { height: auto; padding: 0.2rem 0.4rem }
.shares { margin: 0.5rem 0 0 }
.own-naming { display: none; margin-left: 0.25rem; font: 600 min(0.95rem, 3.8vw)/1 var(--font-heading); color: var(--gold) }

@media (max-width: 45em) {
  .own-naming { display: block }
}

@media (width < 20em) {
  .own-naming { flex-basis: 100%; margin: 0; font-size: 0.95rem; text-align: center }
  .naming-result :global(:is(td, th)) { padding-inline: 0.2rem; white-space: normal }
}
