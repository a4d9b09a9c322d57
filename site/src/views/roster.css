.name, .alert { overflow-wrap: anywhere; }
.alert { margin: 0; }
.habits { display: inline-flex; flex-wrap: wrap; gap: 0.25rem; }
.actions { display: flex; justify-content: end; gap: 0.25rem; }
