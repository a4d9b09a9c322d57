.mixing {
  display: grid;
  grid-template: "brief work" auto "wall work" auto "notes work" 1fr / minmax(0, 1fr) 25rem;
  gap: 0.75rem 1.5rem;
}

.brief { grid-area: brief; display: flex; flex-flow: row wrap; align-items: baseline; gap: 0 0.75rem; }
.brief h2 { font-size: 1.5rem; }
.wall { grid-area: wall; }
.work { grid-area: work; display: grid; align-content: start; gap: 0.75rem; }

@media (width < 56rem) {
  .mixing { grid-template: "brief" "wall" "work" "notes" / minmax(0, 1fr); gap: 0.5rem; }
  .brief h2 { font-size: 1.2rem; }
}
