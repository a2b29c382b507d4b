.speech {
  position: relative;
  display: grid;
  margin: 0 4% 0.9rem;
  padding: 0.45rem 0.8rem;
  border-radius: 0.9rem;
  background: var(--cream);
  color: var(--ink);
  text-align: center;
  line-height: 1.25;
  box-shadow: 0 4px 14px #0006;
  transform-origin: bottom;
  transition: scale 0.3s, filter 0.3s;
}

.speech::after {
  content: "";
  position: absolute;
  top: calc(100% - 1px);
  left: calc(50% - 0.5rem);
  width: 1rem;
  height: 0.65rem;
  background: inherit;
  clip-path: polygon(0 0, 100% 0, 50% 100%);
}

.raise { background: var(--gold) }
.withdraw { background: #cbc1d8 }
.earlier { scale: 0.9; filter: brightness(0.85) }
i { font-family: var(--font-heading); font-size: 1rem }

@media (prefers-reduced-motion: no-preference) {
  .speech { animation: speak 0.25s ease-out }
}

@keyframes speak {
  from { scale: 0.5; opacity: 0 }
}

@media (max-width: 45em) {
  .speech { margin-bottom: 0.6rem; padding: 0.35rem 0.5rem; font-size: 0.75rem }
}
