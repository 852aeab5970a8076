.chart { --name-width: 7rem; min-width: 0; padding: 0.9rem 1.25rem; background: var(--card); print-color-adjust: exact; }
h2 { margin: 0; font-size: 1.05rem; }
h3 { position: sticky; left: 0; width: fit-content; margin: 0.6rem 0 0.2rem; font-size: 0.75rem; }
.legend small { display: flex; align-items: center; gap: 0.35rem; }
.swatch { width: 1.1rem; height: 0.65rem; border-radius: 1rem; }

.scroller { margin-top: 0.5rem; overflow-x: auto; }
.lines { min-width: calc(var(--name-width) + var(--days) * 0.8rem); font-size: 0.75rem; }
.line { display: grid; grid-template-columns: var(--name-width) 1fr; }

.name {
  position: sticky;
  left: 0;
  overflow: hidden;
  background: var(--card);
  line-height: 1.15rem;
  text-overflow: ellipsis;
  white-space: nowrap;
}

/* A line's tracks lie on top of each other: first the days, and then the bars. */
.track { display: grid; grid-area: 1 / 2; grid-auto-flow: dense; grid-template-columns: repeat(var(--days), minmax(0, 1fr)); }
.week { grid-column: span 7; padding-inline-start: 0.25rem; border-inline-start: 1px solid var(--input); font-size: inherit; }
.cell { border-top: 1px solid var(--border); }
.cell:nth-child(7n + 1) { border-inline-start: 1px solid var(--border); }
.off { background: var(--secondary); }

.leave { height: 0.8rem; margin: 0.2rem 1px 0.15rem; border-radius: 1rem; transition: background-color 150ms; }
.is-approved { background: var(--primary); }
.is-waiting { border: 1px solid var(--ring); background: var(--selected); }
.is-judged { border: 1px solid #a86a00; background: #f7b733; }

/* A plus, so that a day in doesn't look like a day off, even on paper. */
.is-extra { --plus: linear-gradient(white 0 0) center; border-radius: 2px; background: var(--plus) / 8px 2px no-repeat, var(--plus) / 2px 8px no-repeat, #6d4bd1; }

.is-shut {
  border: 1px solid var(--destructive);
  background: repeating-linear-gradient(-45deg, var(--destructive) 0 2px, var(--destructive-soft) 2px 6px);
}

.spare { margin: 1px; border-radius: 3px; background: var(--success-soft); color: var(--success); font-size: 0.68rem; text-align: center; }
.tight { background: color-mix(in oklab, #f7b733 35%, var(--card)); color: var(--foreground); font-weight: 700; }
.short { background: var(--destructive-fill); color: var(--destructive-foreground); font-weight: 700; }

@media print {
  .lines { min-width: 0; }
}
