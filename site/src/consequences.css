.consequences { display: grid; grid-template-columns: 3fr 2fr; gap: 1rem 1.5rem; }
.others { grid-column: 1 / -1; }

h3 {
  margin: 0 0 0.25rem;
  color: var(--muted-foreground);
  font: 600 0.72rem var(--font-sans);
  letter-spacing: 0.07em;
  text-transform: uppercase;
}

p { margin: 0; }
.figure { display: flex; flex-wrap: wrap; align-items: center; gap: 0 0.6rem; font: 600 1.35rem/1.3 var(--font-heading); }
.figures { display: flex; color: var(--primary-text); font-size: 1.1rem; }
.figures span { display: flex; }
.figures :global(svg) { fill: currentColor; }
.extra { opacity: 0.4; }
.missing { color: var(--destructive); }
.missing :global(svg) { fill: none; }

ul { display: grid; gap: 4px; max-height: 14rem; margin: 0; padding: 0; overflow: auto; list-style: none; }
li { margin: 0; }

.setback {
  display: flex;
  align-items: center;
  gap: 0.6rem;
  width: 100%;
  padding: 0.3rem 0.7rem 0.3rem 0.4rem;
  border: 1px solid var(--border);
  border-radius: var(--radius);
  outline-offset: -2px;
}

.setback:hover { background: var(--muted); }
.whose { flex: 1; min-width: 0; overflow-wrap: anywhere; }
.whose span { display: inline-block; }
