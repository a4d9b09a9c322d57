.mixing {
  display: grid;
  grid-template: "title work" auto "wall work" auto "notes work" 1fr
    / minmax(0, 1fr) clamp(16.5rem, 36%, 25rem);
  gap: 0.75rem 1.5rem;
}

header { grid-area: title; display: flex; align-items: center; gap: 0.25rem; }
hgroup { flex: 1; display: flex; flex-flow: row wrap; align-items: baseline; gap: 0 0.75rem; }
hgroup p { margin: 0; }

.wall { grid-area: wall; }
.notes { grid-area: notes; height: fit-content; }
.work { grid-area: work; display: grid; align-content: start; gap: 0.75rem; }

.noticed { gap: 0.5rem; }
.noticed h3 { font-size: 1rem; }

/* The painter has to see the wall and the bucket at once. So they stay together in one column,
   and a phone on its side keeps both columns. */
@media (width < 56rem) and (orientation: portrait), (width < 34rem) {
  .mixing { display: flex; flex-direction: column; gap: 0.5rem; }
  .work { display: contents; }
  .noticed { order: 1; }
  .over :is(header, .wall, .notes) { order: -1; }
}

@media (width < 56rem) {
  h2 { font-size: 1.2rem; }
  hgroup p { font-size: 0.85rem; }
}

/* On a phone the wall's buttons show only their icons. */
@media (width < 36rem), (width < 56rem) and (orientation: landscape) {
  header button span { position: absolute; width: 1px; overflow: hidden; clip-path: inset(50%); }
}
