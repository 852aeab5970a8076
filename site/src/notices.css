.example { --gap: 0.1rem 1.25rem; padding: 0.35rem 0.9rem; border-radius: var(--radius); background: var(--selected); }
