.bar {
  position: sticky;
  top: 0;
  z-index: 10;
  display: flex;
  align-items: center;
  gap: 0 2rem;
  min-height: 3.25rem;
  padding-inline: max(1.25rem, 50vw - 48rem);
  border-bottom: 1px solid var(--border);
  background: var(--card);
}

.brand { display: flex; align-items: center; gap: 0.5rem; font: 700 1.25rem var(--font-heading); white-space: nowrap; }
.screens { align-self: stretch; min-width: 0; border: 0; box-shadow: none; }
.screens :global([role="tab"]) { height: auto; min-height: 2.75rem; }
main :global([role="tabpanel"]) { margin: 0; padding: 0; }
.tools { --gap: 0.15rem; flex-wrap: nowrap; margin-inline-start: auto; }
main { padding: 1rem max(1.25rem, 50vw - 48rem) 2rem; }

@media (width < 48rem) {
  .bar { position: static; flex-wrap: wrap; padding: 0.5rem 0.75rem 0; }
  .screens { order: 1; flex-basis: 100%; justify-content: space-between; gap: 0.4rem; }
  main { padding-inline: 0.6rem; }
}

@media print {
  .bar { display: none; }
}
