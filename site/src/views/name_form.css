form { display: flex; flex-flow: row wrap; align-items: end; gap: 0.5rem 0.75rem; }
form > * { margin: 0; }
label { flex: 1 1 12rem; max-width: 22rem; }
.refusal { flex-basis: 100%; }
