.screen { display: grid; grid-template-columns: 18rem minmax(0, 1fr); align-items: start; gap: 1.25rem; }
.work { min-width: 0; }

@media (width < 60rem) {
  .screen { grid-template-columns: minmax(0, 1fr); gap: 0.75rem; }
}
