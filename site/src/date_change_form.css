.preview { --gap: 0.5rem; }
.approved, .preview p { margin: 0; }
