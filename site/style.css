@import "stet/look";

/* The page itself is nearly colorless, so that only the paint and the wall sway the eye. */
@palette { color: #245dbc; gray: neutral; buttons: ink }

:root {
  --radius: 10px;
  --font-size: 15px;
  --font-heading: "Iowan Old Style", Charter, Georgia, serif;
}

html, body { background: light-dark(#f1f0ed, #1b1b1b); }

.page { max-width: 78rem; margin-inline: auto; padding: 0 1.5rem 1.5rem; outline: none; }

.masthead {
  display: flex;
  flex-wrap: wrap;
  align-items: center;
  justify-content: space-between;
  gap: 0.25rem 1.5rem;
  margin-bottom: 1rem;
  padding-block: 0.6rem;
  border-bottom: 1px solid var(--border);
}

.masthead h1 { display: flex; align-items: center; gap: 0.6rem; font-size: 1.3rem; }

/* The mark is a patch whose halves don't quite match. */
.masthead h1::before {
  content: "";
  width: 1.5rem;
  height: 1.5rem;
  border-radius: 50%;
  background: linear-gradient(90deg, #ec6828 50%, #f49a3c 50%);
}

@media (width < 56rem) {
  .page { padding-inline: 0.75rem; }
  .masthead { margin-bottom: 0.5rem; }
  .masthead h1 { font-size: 1.1rem; }
}
