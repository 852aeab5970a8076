form { display: flex; flex-flow: row wrap; align-items: end; gap: 0.6rem; }
form button { align-self: end; }
