@import "stet/look";
@import "./true_colors.css";

/* The page itself is nearly colorless, so that only the paint and the wall sway the eye. */
@palette { color: #245dbc; gray: neutral; buttons: ink }

:root {
  --radius: 10px;
  --font-size: 15px;
  --font-heading: "Iowan Old Style", Charter, Georgia, serif;
}

html, body { background: var(--muted); }

.page { max-width: 78rem; margin-inline: auto; padding: 0 1.5rem 1.5rem; outline: none; }

.masthead {
  display: flex;
  flex-wrap: wrap;
  align-items: center;
  justify-content: space-between;
  gap: 0.25rem 1.5rem;
  margin-bottom: 1rem;
  padding-top: 0.5rem;
  border-bottom: 1px solid var(--border);
}

.masthead [role=tablist] { border: 0; box-shadow: none; }
[role=tabpanel] { padding: 0; }

.masthead hgroup {
  flex: 1 1 15rem;
  display: flex;
  flex-flow: row wrap;
  align-items: center;
  gap: 0 1.5rem;
}

.masthead .turn { margin: 0; overflow-wrap: anywhere; }
.turn b { color: var(--foreground); }

.masthead h1 { display: flex; align-items: center; gap: 0.6rem; font-size: 1.3rem; }

/* The mark is a patch whose halves don't quite match. */
.masthead h1::before {
  content: "";
  width: 1.5rem;
  height: 1.5rem;
  border-radius: 50%;
  background: linear-gradient(90deg, #ec6828 50%, #f49a3c 50%);
}

.sheet {
  display: grid;
  grid-template-columns: minmax(0, 1fr);
  align-content: start;
  gap: 0.8rem;
  padding: 1rem 1.25rem;
  border: 1px solid var(--border);
  border-radius: var(--radius);
  background: var(--card);
}

.screen { display: grid; grid-template-columns: minmax(0, 1fr); gap: 1rem; }
.screen > * + hgroup { margin-top: 1rem; }

.sheet p { margin-block: 0; }
.sheet tr { --row-background: var(--card); }
.sheet td { white-space: normal; }

/* A name may be one long word. */
dialog, .toast { overflow-wrap: anywhere; }
dialog { text-align: start; }

h1, h2, h3 { margin: 0; }
h2 { font-family: var(--font-heading); font-size: 1.5rem; }

@media (width < 56rem) {
  .page { padding-inline: 0.75rem; }
  .masthead { margin-bottom: 0.5rem; }
  .masthead h1 { font-size: 1.1rem; }
  .masthead hgroup { column-gap: 0.75rem; }
  .masthead .turn { font-size: 0.85rem; line-height: 1.2; }
}
