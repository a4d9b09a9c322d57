.habit { display: flex; align-items: center; gap: 0.5rem; }
.marks { display: flex; gap: 3px; margin-inline-start: auto; }

i {
  display: grid;
  place-items: center;
  width: 1.25rem;
  height: 1.25rem;
  border: 1px solid var(--border);
  border-radius: 50%;
}

i :global(svg) { width: 0.8rem; height: 0.8rem; stroke-width: 3; }
.clean { background: var(--border); color: var(--muted-foreground); }
.slip { border-color: transparent; background: #b8480f; color: white; }
