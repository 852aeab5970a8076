.letters { display: grid; grid-template-columns: repeat(auto-fill, minmax(min(100%, 22rem), 1fr)); gap: 1rem; }
article { --gap: 0.6rem; align-content: start; overflow-wrap: anywhere; }
article header { padding-bottom: 0.7rem; border-bottom: 1px dashed var(--border); }
