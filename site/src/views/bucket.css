/* The pail keeps close to the bench's gray, so that it doesn't tint the paint in it. */
.bucket { display: block; width: min(100%, 21rem); margin-inline: auto; }
.shadow { fill: black; opacity: 0.12; }
.pail { fill: #b4b4b4; stroke: #7c7c7c; stroke-width: 1.5; }
.rim { fill: #949494; stroke: #c6c6c6; stroke-width: 8; }
.handle { fill: none; stroke: #5e5e5e; stroke-width: 3.5; stroke-linecap: round; }
text { fill: #222; font-size: 15px; text-anchor: middle; }
.swirl { fill: none; stroke-width: 9; stroke-linecap: round; stroke-dasharray: 1; opacity: 0; }

.fullness { display: flex; align-items: center; gap: 0.6rem; }

output {
  min-width: 6.6em;
  font-size: 0.85rem;
  font-variant-numeric: tabular-nums;
  text-align: end;
}

.slots { display: flex; flex: 1; gap: 2px; }
.slots i { flex: 1; height: 0.9rem; border-radius: 2px; background: rgb(0 0 0 / 0.13); }

@media (prefers-reduced-motion: no-preference) {
  .surface { transition: translate 0.4s; }
  .paint { transition: fill 0.5s; }
  .swirl { animation: stir 0.7s ease-out; }
}

@keyframes stir {
  from { opacity: 1; stroke-dashoffset: 1; stroke-width: 22; }
  60% { opacity: 0.6; }
}

/* The bucket makes way for what's beside it, but keeps its height, so that the cans stay put. */
@media (width < 56rem) {
  .stand {
    display: grid;
    grid-template-columns: 1fr minmax(0, 11.5rem) 1fr;
    align-items: center;
  }

  .bucket { grid-column: 2; height: calc(11.5rem * 216 / 300); }
}
