.minimum { display: inline-flex; align-items: center; gap: 0.5rem; }
.minimum input { width: 4rem; min-width: 0; }
.closing { display: flex; flex-flow: row wrap; align-items: end; gap: 0.6rem; }
.closing button { align-self: end; }
.row:empty { display: none; }
