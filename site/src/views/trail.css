figure { display: grid; gap: 0.3rem; margin: 0; }
figcaption { margin: 0; color: var(--muted-foreground); font-size: 0.85rem; }
svg { width: 100%; max-width: 28rem; }
rect { fill: var(--muted); }
text { fill: var(--muted-foreground); font-size: 12px; }
polyline { fill: none; stroke: var(--muted-foreground); stroke-width: 1.5; }
circle { stroke: var(--muted-foreground); }
