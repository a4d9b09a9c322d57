dl { display: grid; grid-template-columns: 1fr; gap: 0.6rem; margin: 0; }
dl > div { display: flex; flex-wrap: wrap; justify-content: space-between; gap: 0.2rem 0.75rem; }
dt { color: inherit; font-weight: 600; }
dd { margin: 0; }
.amounts { color: var(--muted-foreground); }

.scoops { display: grid; grid-template-columns: repeat(24, 1fr); gap: 2px; width: 100%; }

.scoops i {
  height: 1.1rem;
  border-radius: 2px;
  outline: 1px solid rgb(128 128 128 / 0.5);
  outline-offset: -1px;
}
