.bench {
  display: grid;
  gap: 1rem;
  padding: 1.25rem;
  border-radius: var(--radius);
  color: #161616;
  outline: none;
}

.cans { display: grid; grid-template-columns: repeat(5, 1fr); gap: 0.25rem; }

.can {
  position: relative;
  display: grid;
  justify-content: stretch;
  justify-items: center;
  gap: 0.2rem;
  padding: 0.4rem 0.2rem;
  border-radius: var(--radius);
  font-size: 0.9rem;
  font-weight: 600;
  touch-action: manipulation;
  user-select: none;
}

.can svg { width: 100%; max-width: 3.75rem; height: auto; transition: rotate 0.12s, translate 0.12s; }
.can:enabled:hover { background: rgb(255 255 255 / 0.2); }
.can:enabled:hover svg { translate: 0 -2px; }
.can:enabled:active svg { rotate: -10deg; }
.can:disabled { opacity: 0.55; }
.tin { fill: #c9c9c9; stroke: #6c6c6c; stroke-width: 1.2; }

.count {
  position: absolute;
  inset: 0 0 auto auto;
  min-width: 1.4rem;
  border-radius: 1rem;
  background: white;
  box-shadow: 0 1px 2px rgb(0 0 0 / 0.35);
  font-size: 0.8rem;
  line-height: 1.4rem;
  text-align: center;
}

.choices { display: flex; gap: 0.5rem; }
.choices button { min-height: 2.9rem; font-size: 1rem; }
.choices .primary { flex: 1; }

.key :global(kbd kbd) {
  border-color: currentcolor;
  background: none;
  box-shadow: none;
  color: inherit;
  opacity: 0.65;
}

.key :global(kbd) { color: inherit; }

@media (width < 56rem) {
  .bench { gap: 0.5rem; padding: 0.75rem; }
  .key { display: none; }
}
