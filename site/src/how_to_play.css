.rules { width: 52rem }
h2 { outline: none; font-size: 1.8rem; font-style: italic }
h3 { margin: 0 0 0.3rem; font-size: 1.2rem }
p, ul { margin: 0 0 0.5rem }
li { margin: 0 }
.parts { display: grid; grid-template-columns: repeat(auto-fit, minmax(min(19rem, 100%), 1fr)); gap: 0.75rem 2rem }

@media (min-width: 50em) {
  .keys { grid-area: 3 / 2 / span 2 }
}
