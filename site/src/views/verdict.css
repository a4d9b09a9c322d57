header { display: flex; flex-wrap: wrap; align-items: center; gap: 0.6rem 0.9rem; }
.headline { flex: 1 1 13rem; }
h3 { font-size: 1.2rem; }
.primary { min-height: 2.9rem; padding-inline: 1.5rem; font-size: 1rem; }

.gauges {
  display: grid;
  grid-template-columns: repeat(auto-fit, minmax(12.5rem, 1fr));
  gap: 0.9rem 1.75rem;
}

footer {
  display: flex;
  flex-wrap: wrap;
  align-items: center;
  gap: 0.3rem 0.75rem;
  min-height: 1.9rem;
  outline: none;
}

footer:empty { display: none; }
.give-up { display: flex; align-items: center; gap: 0.5rem; margin-inline-start: auto; }
.diagnosis { font-weight: 600; }

.brief { display: none; min-width: min-content; justify-items: start; gap: 0.4rem; }
.brief p { margin: 0; font-weight: 700; line-height: 1.25; }
.brief button { padding-inline: 0.5rem; white-space: nowrap; }

@media (width < 56rem) {
  .brief { display: grid; }
}

@media (width < 30rem) {
  header button { flex: 1; }
}
