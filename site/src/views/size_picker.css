/* The track keeps close to the bench's gray, so that the chosen size stands out. */
.segmented { display: flex; width: 100%; background: rgb(0 0 0 / 0.08); }
.segmented button { flex: 1; }
.segmented [aria-pressed=false] { color: inherit; }

p { margin: 0; font-size: 0.85rem; text-align: center; }
p:not(:empty) { margin-top: 0.4rem; }
