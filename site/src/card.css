.request { display: grid; gap: 1rem; padding: 1.25rem; background: var(--card); }
header { display: flex; flex-wrap: wrap; align-items: center; gap: 0.5rem 0.9rem; margin: 0; }
.portrait { width: 3rem; height: 3rem; font-size: 1.05rem; }
.who { flex: 1 1 12rem; min-width: 0; overflow-wrap: anywhere; }
h2 { margin: 0; font-size: 1.6rem; line-height: 1.2; }
h3 { margin: 0 0 0.25rem; color: var(--muted-foreground); font: 600 0.72rem var(--font-sans); letter-spacing: 0.07em; text-transform: uppercase; }
.count { letter-spacing: normal; text-transform: none; }
p { margin: 0; }
.asked { margin-inline-end: 0.4rem; font-weight: 600; }
q { display: inline-block; font-style: italic; }
.pager { --gap: 0; }
.pager small { min-width: 3.5rem; text-align: center; }

.body {
  display: grid;
  grid-template-columns: repeat(auto-fit, minmax(min(100%, 21rem), 1fr));
  align-items: start;
  gap: 1.25rem 2rem;
}

.days { outline: none; }
.verdict, .cancels { padding: 0.55rem 0.8rem; border-radius: var(--radius); }
.whole { background: var(--success-soft); color: var(--success); }
.part, .cancels { background: var(--warning-soft); color: var(--warning); }
.nothing { background: var(--destructive-soft); color: var(--destructive); }

footer { --gap: 0.6rem; margin: 0; padding: 0; border: 0; }
footer > button { min-height: 2.5rem; padding-inline: 1rem; }
footer kbd { border-color: currentColor; background: none; color: inherit; opacity: 0.7; }

/* Beside the name, the buttons stay in one place however long each request is. */
@media (width >= 72rem) {
  .request { grid-template-columns: minmax(0, 1fr) auto; }
  .body { grid-column: 1 / -1; }
  footer { grid-area: 1 / 2; align-self: start; }
}
