.mixing {
  display: grid;
  grid-template: "brief work" auto "wall work" auto "notes work" 1fr / minmax(0, 1fr) 25rem;
  gap: 0.75rem 1.5rem;
}

header { grid-area: brief; display: flex; align-items: center; gap: 0.25rem; }
.brief { flex: 1; display: flex; flex-flow: row wrap; align-items: baseline; gap: 0 0.75rem; }
.wall { grid-area: wall; }
.notes { grid-area: notes; align-self: start; }
.work { grid-area: work; display: grid; align-content: start; gap: 0.75rem; }

.steps { display: grid; grid-template-columns: repeat(auto-fit, minmax(12rem, 1fr)); gap: 0.75rem 1.5rem; padding: 0; list-style: none; }
.steps li { margin: 0; color: var(--muted-foreground); }
.steps b { display: block; color: var(--foreground); }

@media (width < 56rem) {
  .mixing { grid-template: "brief" "wall" "work" "notes" / minmax(0, 1fr); gap: 0.5rem; }
  .mixing.over { grid-template-areas: "brief" "wall" "notes" "work"; }
  .brief h2 { font-size: 1.2rem; }
}

/* On a phone the wall's buttons show only their icons. */
@media (width < 36rem) {
  header button span { position: absolute; width: 1px; overflow: hidden; clip-path: inset(50%); }
}
