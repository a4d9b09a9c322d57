@import "stet/look";

/* The page itself is nearly colorless, so that only the paint and the wall sway the eye. */
@palette { color: #245dbc; gray: neutral; buttons: ink }

:root {
  --radius: 10px;
  --font-size: 15px;
  --font-heading: "Iowan Old Style", Charter, Georgia, serif;
}

/* Paint has to keep its color in a browser that recolors pages. `only` turns down a forced dark
   mode, but Chromium ignores it on a device that's set to light. There it darkens pale backgrounds,
   lightens dark text, and takes an svg of up to 64px each way for an icon, which it recolors. */
:root { color-scheme: light dark only; }
.light { color-scheme: light only; }

/* A dab of its own `color`. No browser recolors a border's image. */
.swatch {
  border-image: linear-gradient(currentcolor, currentcolor) 0 fill;
  clip-path: inset(0 round 2px);
  forced-color-adjust: none;
}

/* Text that's right on the bench's gray. The bench is dark only when that's forced, and the text is
   then cut from a background, which stays dark. */
.ink {
  background: light-dark(transparent, currentcolor) text;
  -webkit-text-fill-color: light-dark(currentcolor, transparent);
}

html, body { background: var(--muted); }

.page { max-width: 78rem; margin-inline: auto; padding: 0 1.5rem 1.5rem; outline: none; }

.masthead {
  display: flex;
  flex-wrap: wrap;
  align-items: center;
  justify-content: space-between;
  gap: 0.25rem 1.5rem;
  margin-bottom: 1rem;
  padding-top: 0.5rem;
  border-bottom: 1px solid var(--border);
}

.masthead [role=tablist] { border: 0; box-shadow: none; }
[role=tabpanel] { padding: 0; }

.masthead hgroup {
  flex: 1 1 15rem;
  display: flex;
  flex-flow: row wrap;
  align-items: center;
  gap: 0 1.5rem;
}

.masthead .turn { margin: 0; overflow-wrap: anywhere; }
.turn b { color: var(--foreground); }

.masthead h1 { display: flex; align-items: center; gap: 0.6rem; font-size: 1.3rem; }

/* The mark is a patch whose halves don't quite match. */
.masthead h1::before {
  content: "";
  width: 1.5rem;
  height: 1.5rem;
  border-radius: 50%;
  background: linear-gradient(90deg, #ec6828 50%, #f49a3c 50%);
  forced-color-adjust: none;
}

.sheet {
  display: grid;
  grid-template-columns: minmax(0, 1fr);
  align-content: start;
  gap: 0.8rem;
  padding: 1rem 1.25rem;
  border: 1px solid var(--border);
  border-radius: var(--radius);
  background: var(--card);
}

.screen { display: grid; grid-template-columns: minmax(0, 1fr); gap: 1rem; }
.screen > * + hgroup { margin-top: 1rem; }

.sheet p { margin-block: 0; }
.sheet tr { --row-background: var(--card); }
.sheet td { white-space: normal; }

/* A name may be one long word. */
dialog, .toast { overflow-wrap: anywhere; }
dialog { text-align: start; }

h1, h2, h3 { margin: 0; }
h2 { font-family: var(--font-heading); font-size: 1.5rem; }

@media (width < 56rem) {
  .page { padding-inline: 0.75rem; }
  .masthead { margin-bottom: 0.5rem; }
  .masthead h1 { font-size: 1.1rem; }
  .masthead hgroup { column-gap: 0.75rem; }
  .masthead .turn { font-size: 0.85rem; line-height: 1.2; }
}
