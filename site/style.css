@import "stet/look";

@palette { color: #0b7268; gray: warm }

:root {
  --radius: 10px;
  --font-heading: "Iowan Old Style", "Palatino Linotype", Charter, Georgia, serif;
  --paper: light-dark(#faf6ee, #171614);
}

html, body { background: var(--paper); }
h1, h2 { font-family: var(--font-heading); }
hgroup { flex: 1 1 16rem; }
.card { background: var(--card); }
.row-buttons { --gap: 0.25rem; flex-wrap: nowrap; }
.row-buttons.many { flex-wrap: wrap; }
.pair { display: grid; grid-template-columns: repeat(auto-fit, minmax(9rem, 1fr)); align-items: start; gap: 1rem; }

@media print {
  :root { --paper: white; }
  .screen-only { display: none; }
}
