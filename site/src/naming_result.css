/* The table's header mustn't rise over the button that stays at the top of a narrow window. */
.naming-result { isolation: isolate }
.naming-result :global(:is(td, th)) { height: auto; padding: 0.2rem 0.4rem }
.gain { color: var(--gold) }
.shares { margin: 0.5rem 0 0 }
