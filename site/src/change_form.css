.preview { --gap: 0.5rem; }
.preview p { margin: 0; }
