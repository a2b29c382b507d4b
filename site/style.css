@import "stet/look";

@palette { color: #e3b95c }

:root {
  color-scheme: dark;
  --font-heading: "Iowan Old Style", "Palatino Linotype", Palatino, "Liberation Serif", serif;
  --night: #140b1f;
  --panel: #211433;
  --line: #45305e;
  --gold: #e9c46f;
  --cream: #fbf3df;
  --dim: #bcaccd;
  --ink: #2a1838;
}

body { background: var(--night); color: var(--cream) }
h1, h2, h3 { font-weight: 600; letter-spacing: 0; color: var(--gold) }

/* Anything that stands for a mask takes its colors from one of these. */
.ruby { --tint: #d62f4f; --shade: #8c1230; --glow: #ff9aa9 }
.jade { --tint: #17a06d; --shade: #09593d; --glow: #7fe3b7 }
.azure { --tint: #3582ea; --shade: #17448f; --glow: #9cc6ff }
.unknown { --tint: #b9b3c9; --shade: #5e5673; --glow: #e6e1f2 }
