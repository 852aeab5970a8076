.person { display: inline-flex; align-items: center; gap: 0.6rem; overflow-wrap: anywhere; }
.pattern { display: inline-flex; gap: 2px; }

.pattern span {
  width: 1.35rem;
  border-radius: 5px;
  background: var(--muted);
  color: var(--muted-foreground);
  font-size: 0.7rem;
  line-height: 1.35rem;
  text-align: center;
}

.pattern .works { background: var(--primary); color: var(--primary-foreground); font-weight: 600; }
