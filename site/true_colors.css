/* Paint has to keep its color in a browser that recolors pages, and all that does so is here.

   To add paint, give it its color from the view, and draw it in one of these ways:
   - as a `swatch`, and never as a background;
   - in an svg that's always over 64px wide or high;
   - in a smaller svg that's `padded-tall` or `padded-wide`.

   To add text on the bench's gray, put it in a <p> or an <output>, or see the last rule.

   Then have test/true_colors.py visit it, since that compares the real pixels. */

/* High contrast replaces backgrounds and borders, except on these and what's in them. Put
   `own-colors` on anything that has to be seen with the paint, as the bench does. */
.own-colors, .swatch, .masthead h1::before { forced-color-adjust: none; }

/* `only` turns down a forced dark mode, but Chromium ignores it on a device that's set to light.
   There it darkens pale backgrounds, takes an svg of up to 64px each way for an icon and recolors
   it, and lightens dark text. The rest of this file gets round those three, in that order. */
:root { color-scheme: light dark only; }
.light { color-scheme: light only; }

/* A dab of its own `color`, or of a gradient that's set as its `border-image-source`. No browser
   recolors a border's image. Such an image ignores `border-radius`, so set `--corners`. */
.swatch {
  border-image: linear-gradient(currentcolor, currentcolor) 0 fill;
  clip-path: inset(0 round var(--corners, 2px));
}

/* Padding that takes no room, and carries a small svg past 64px. `padded-tall` does for one that's
   over 24px high, and `padded-wide` for one that's over 40px wide. It can still make its container
   scroll, so pad the way that has room. These take `--corners` too. */
.padded-tall, .padded-wide {
  box-sizing: content-box;
  clip-path: inset(0 round var(--corners, 0)) content-box;
}

.padded-tall { margin-block: -20px; padding-block: 20px; }
.padded-wide { margin-inline: -12px; padding-inline: 12px; }

/* The bench stays gray, so text that was lightened would be faint on it. Its color scheme reads as
   dark only when that's forced, and the text is then cut from a dark background, which is left
   alone. Text with a background of its own needs none of this. A button that lets the gray through
   needs its words in a <span> that's listed here. */
.bench :is(p, output, .can > span:not(.count), [aria-pressed=false] > span) {
  background: light-dark(transparent, currentcolor) text;
  -webkit-text-fill-color: light-dark(currentcolor, transparent);
}
