.cards {
  display: grid;
  grid-template-columns: repeat(auto-fit, minmax(min(100%, 19rem), 1fr));
  gap: 1rem;
}

.fault { grid-template-rows: auto 1fr auto; font-weight: 600; }
.eye { gap: 0.5rem; }
h3 { display: flex; justify-content: space-between; font-size: 1rem; }
meter { width: 100%; }
