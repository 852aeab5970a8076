.welcome { --gap: 1.25rem; max-width: 40rem; margin: 8vh auto 0; padding: 2.5rem min(2.5rem, 5vw); text-align: center; }
.sun { width: 4rem; height: 4rem; margin-inline: auto; color: var(--warning-mark); }
.row { justify-content: center; }

ol { margin: 0; padding: 0; counter-reset: step; text-align: start; }
li { display: flex; align-items: center; gap: 0.9rem; margin: 0; padding: 0.8rem 0; border-top: 1px solid var(--border); counter-increment: step; }
li span { flex: 1; }

li::before {
  content: counter(step);
  width: 1.8rem;
  border-radius: 50%;
  background: var(--secondary);
  font-weight: 600;
  line-height: 1.8rem;
  text-align: center;
}

.done::before { content: "✓"; background: var(--primary); color: var(--primary-foreground); }

.tally { display: flex; justify-content: center; gap: min(3rem, 8vw); margin: 0; }
dt { color: var(--muted-foreground); }
dd { margin: 0; font: 600 2.2rem var(--font-heading); }
