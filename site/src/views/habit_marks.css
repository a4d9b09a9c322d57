.habit { display: flex; align-items: center; gap: 0.5rem; min-height: 1.6rem; }
.marks { display: flex; gap: 3px; margin-inline-start: auto; }

i {
  display: grid;
  place-items: center;
  width: 1.25rem;
  height: 1.25rem;
  border: 1px solid rgb(128 128 128 / 0.4);
  border-radius: 50%;
}

i :global(svg) { width: 0.8rem; height: 0.8rem; stroke-width: 3; }
.clean { border-color: transparent; background: var(--border); color: var(--muted-foreground); }
.slip { border-color: transparent; background: #b8480f; color: white; }
