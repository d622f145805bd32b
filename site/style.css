@import "stet/look";

@palette { color: #ff4fa3; gray: cool }

/* The hall is always dark. Each view's own styles are beside it, in site/src. */
:root {
  --radius: 12px;
  --font-heading: "Avenir Next", "Trebuchet MS", system-ui, sans-serif;
  --night: #0b0620;
  --panel: #191036;
  --rule: #34275f;
  --dim: #b4a8d8;
  --chalk: #fff6dc;
}

:root, .dark {
  --background: var(--night);
  --card: var(--panel);
  --popover: var(--panel);
  --secondary: var(--rule);
  --accent: var(--rule);
  --muted: var(--rule);
  --input: #8878c2;
  --border: var(--rule);
  --muted-foreground: var(--dim);
}
