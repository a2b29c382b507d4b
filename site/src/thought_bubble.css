.thought {
  --paper: var(--cream);
  position: relative;
  display: flex;
  flex-direction: column;
  justify-content: space-between;
  min-height: 0;
  width: min(94%, 14rem);
  margin: 0.5rem 0 1.1rem;
  padding: 0.55rem 0.6rem 0.45rem;
  border-radius: 2.2rem 2.6rem 2rem 2.3rem / 2.4rem 2rem 2.3rem 2rem;
  background: var(--paper);
  color: var(--ink);
  text-align: center;
  box-shadow: 0 4px 14px #0006;
  transition: background 0.3s;
}

/* Two beads lead down to the thinker. */
.thought::before, .thought::after { content: ""; position: absolute; border-radius: 50%; background: inherit }
.thought::before { top: calc(100% + 3px); left: 20%; width: 1.2rem; height: 0.9rem }
.thought::after { top: calc(100% + 1.3rem); left: 27%; width: 0.6rem; height: 0.5rem }

.speaking { --paper: #f7dc96 }
.thinker { position: absolute; opacity: 0 }
p { margin: 0; line-height: 1.3 }
.musing { font: italic 600 1rem/1.2 var(--font-heading) }
.footnote { font-size: 0.78rem }
.up { color: #09693f }
.down { color: #b01c3c }

svg { display: block; width: 100%; min-height: 0 }
text { text-anchor: middle }
.column { fill: var(--tint) }
.was { fill: none; stroke: var(--ink); stroke-width: 0.8; stroke-dasharray: 2 2; opacity: 0.7 }
.cross { stroke: #8d8195; stroke-width: 1.3 }
.number { font-size: 12.5px; font-weight: 700; fill: var(--shade) }
.seen .number { opacity: 0.35 }
circle { fill: none }
.truth circle { fill: var(--shade) }
.truth .number { fill: white }

/* The stroke clears the old bar's dashes from behind a figure. */
.chance { font-size: 10px; fill: var(--ink); stroke: var(--paper); stroke-width: 4; stroke-linejoin: round; paint-order: stroke }

@media (prefers-reduced-motion: no-preference) {
  .column { transition: scale 0.7s ease-in-out }
  .chance { transition: translate 0.7s ease-in-out, stroke 0.3s }
}

@media (max-width: 45em) {
  .thought { flex: 1; margin: 0.3rem 0 0; padding: 0.3rem 0.5rem; border-radius: 1.6rem }
  .thought::before, .thought::after { display: none }
  .thinker { position: static; display: block; opacity: 1; font-size: 0.7rem; line-height: 1.2 }
  .musing { font-size: 0.85rem }
  .footnote { font-size: 0.7rem }
}

@media (width < 20em) {
  .thought { width: 97%; padding-inline: 0.2rem; border-radius: 1rem }
  .number { font-size: 15px }
  .chance { font-size: 12.5px }
}
