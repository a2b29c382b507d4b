@import "stet/look";

@palette { color: #e3b95c }

:root {
  color-scheme: dark;
  --font-heading: "Iowan Old Style", "Palatino Linotype", Palatino, "Liberation Serif", serif;
  --night: #140b1f;
  --panel: #211433;
  --raised: #35234e;
  --line: #45305e;
  --gold: #e9c46f;
  --cream: #fbf3df;
  --dim: #bcaccd;
  --ink: #2a1838;

  /* The masthead shares these with the dock in result.css, which lies beside it. */
  --gutter: 1rem;
  --masthead-height: 3.5rem;
  --dock-width: 12rem;

  /* The look's own parts take the ballroom's colors. */
  --background: var(--night);
  --foreground: var(--cream);
  --card: var(--panel);
  --popover: var(--panel);
  --muted: var(--raised);
  --secondary: var(--raised);
  --accent: var(--raised);
  --muted-foreground: var(--dim);
  --border: var(--line);
  --primary-text: var(--gold);
}

/* Every file measures the window in ems, so that larger text gets the layout of a narrower one. It's
   one column up to 67.5em, and a phone up to 45em. Under 20em, it's a phone with larger text,
   though the slider and the standings run short of room a little sooner. */
@media (max-width: 67.5em) {
  :root:has(.dock) { scroll-padding-top: var(--masthead-height) }
}

@media (max-width: 45em) {
  :root { --gutter: 0.5rem; --masthead-height: 3rem; --dock-width: 6.25rem }
}

h1, h2, h3 { font-family: var(--font-heading); font-weight: 600; letter-spacing: 0; color: var(--gold) }

/* Anything that stands for a mask takes its colors from one of these. */
.ruby { --tint: #d62f4f; --shade: #8c1230; --glow: #ff9aa9 }
.jade { --tint: #17a06d; --shade: #09593d; --glow: #7fe3b7 }
.azure { --tint: #3582ea; --shade: #17448f; --glow: #9cc6ff }
.unknown { --tint: #b9b3c9; --shade: #5e5673; --glow: #e6e1f2 }

.panel {
  display: grid;
  grid-template-columns: minmax(0, 1fr);
  gap: 0.7rem;
  align-content: start;
  padding: 1rem;
  border: 1px solid var(--line);
  border-radius: 1rem;
  background: var(--panel);
}

.panel > * { margin: 0 }
.panel h2 { font-size: 1.3rem }
.panel button.primary { min-height: 2.75rem; font-size: 1rem }

@media (width < 20em) {
  .panel { padding: 0.6rem }
}
