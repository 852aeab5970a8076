.calendar {
  display: grid;
  grid-template-columns: repeat(7, minmax(0, 1fr));
  gap: 4px;
  max-height: 22rem;
  overflow: auto;
  text-align: center;
}

.day {
  display: grid;
  place-content: center;
  gap: 0;
  height: 3.4rem;
  padding: 0;
  border: 1.5px dashed var(--border);
  border-radius: 8px;
  color: var(--ink);
  line-height: 1.3;
  text-align: center;
  white-space: nowrap;
  transition: background-color 120ms;
}

.day small { color: inherit; font-size: 0.7rem; }
.day:hover { border-color: var(--ink); }
.day:focus-visible { outline-offset: -2px; }
.day[aria-pressed="true"] { border: 1.5px solid var(--edge); background: var(--fill); }
.day-idle { --ink: var(--muted-foreground); --edge: var(--border); --fill: var(--muted); }
.day-easy { --ink: var(--success); --edge: var(--success-mark); --fill: var(--success-soft); }
.day-tight { --ink: var(--warning); --edge: var(--warning-mark); --fill: var(--warning-soft); }

.day-short {
  --ink: var(--destructive);
  --edge: var(--destructive);
  --fill: var(--destructive-soft);
  background: repeating-linear-gradient(-45deg, var(--fill) 0 5px, transparent 5px 10px);
}

.hint button { font-size: inherit; }

@media (width < 30rem) {
  .day strong { font-size: 0.75rem; }
  .day small { font-size: 0.62rem; white-space: normal; }
}
