.request { display: grid; gap: 1rem; padding: 1.25rem; background: var(--card); }
header { display: flex; flex-wrap: wrap; align-items: center; gap: 0.5rem 0.9rem; }
.portrait { width: 3rem; height: 3rem; font-size: 1.05rem; }
.who { flex: 1 1 12rem; min-width: 0; overflow-wrap: anywhere; }
h2 { margin: 0; font-size: 1.6rem; line-height: 1.2; }
p { margin: 0; }
.asked { margin-inline-end: 0.4rem; font-weight: 600; }
q { font-style: italic; }
.pager { --gap: 0.15rem; }

.body {
  display: grid;
  grid-template-columns: repeat(auto-fit, minmax(min(100%, 21rem), 1fr));
  align-items: start;
  gap: 1.25rem 2rem;
}

.verdict { padding: 0.55rem 0.8rem; border-radius: var(--radius); }
.whole { background: var(--success-soft); color: var(--success); }
.part { background: var(--warning-soft); color: var(--warning); }
.nothing { background: var(--destructive-soft); color: var(--destructive); }

footer { --gap: 0.6rem; }
footer button { min-height: 2.5rem; padding-inline: 1rem; }
footer kbd { border-color: currentColor; background: none; color: inherit; opacity: 0.7; }
