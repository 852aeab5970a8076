.week { display: grid; grid-template-columns: repeat(7, 1fr); gap: 4px; }
.week label { display: grid; grid-template-columns: auto; justify-items: center; gap: 0.2rem; width: auto; padding: 0.45rem 0 0.25rem; border-radius: 8px; background: var(--muted); }
.week label:has(:checked) { background: var(--selected); }
.skills { --gap: 0.4rem; }
