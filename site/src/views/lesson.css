figure { display: grid; align-content: start; gap: 0.6rem; margin: 0; }
svg { width: 100%; border-radius: 6px; }
figcaption { margin: 0; color: var(--muted-foreground); font-size: 1rem; font-weight: normal; }
