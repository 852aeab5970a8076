.queue {
  position: sticky;
  top: 4.5rem;
  display: flex;
  flex-direction: column;
  min-width: 0;
  max-height: calc(100dvh - 5.5rem);
}

header { padding: 0 0.6rem 0.6rem; }
h1 { margin: 0; font-size: 1.35rem; }
ol { margin: 0; padding: 2px; list-style: none; overflow: auto; scrollbar-width: thin; }
li { margin: 0; }

.entry {
  display: flex;
  align-items: center;
  gap: 0.65rem;
  width: 100%;
  padding: 0.5rem 0.6rem;
  border-radius: var(--radius);
  text-align: start;
}

.entry:hover { background: var(--secondary); }
.entry[aria-current] { background: var(--card); box-shadow: inset 0 0 0 1.5px var(--primary); }
.about { display: grid; flex: 1; min-width: 0; line-height: 1.3; overflow-wrap: anywhere; }
.outlook { display: grid; justify-items: end; gap: 0.1rem; white-space: nowrap; }
.outlook small { font-size: 0.72rem; }
.refused { color: var(--primary-text); }

/* On a narrow screen, the queue is a strip above the card. */
@media (width < 60rem) {
  .queue { position: static; }
  ol { display: flex; }
  li { display: flex; flex: 0 0 17rem; }
}
