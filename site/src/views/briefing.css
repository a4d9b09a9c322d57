ol {
  display: grid;
  grid-template-columns: repeat(auto-fit, minmax(12rem, 1fr));
  gap: 0.75rem 1.5rem;
  padding: 0;
  list-style: none;
}

li { margin: 0; }
p { margin: 0; color: var(--muted-foreground); }
