ul { max-height: 14rem; margin: 0; padding: 0; overflow: auto; list-style: none; }

li {
  display: grid;
  grid-template-columns: 5.5rem minmax(0, 1fr);
  align-items: baseline;
  gap: 0.5rem;
  margin: 0;
  padding-block: 0.3rem;
  border-top: 1px solid var(--border);
}

.when { font-size: 0.85rem; }
.row { --gap: 0.25rem; align-items: baseline; }
.stand-in { max-width: 100%; height: auto; outline-offset: -2px; overflow-wrap: anywhere; text-align: start; white-space: normal; }
.stand-in small { white-space: nowrap; }
