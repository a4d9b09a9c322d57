# Reviews

## 8 January 2027, at 13e2908

One small bug was found, and none in the small bucket.

### What was tried

All of it was on the built page, in Chromium.

- The ticket's seven cases, with case 7's save and file written by the page from before sizes.
- 300 rounds of random play, over all 30 walls, with 290 choices of size before a first scoop and more after one. The gauge, each bucket's size, the hints and the page's answers held. No click took 0.2 seconds, and that painter's file loaded back byte for byte.
- The same 130 rounds on the old page and the new, never choosing a size. The notes, hints and final saves were the same.
- Two tabs at once, a frozen tab, a tab on the old page, a killed browser, and storage that's full or blocked.
- Damaged saves and files, a file loaded twice, odd names, twelve painters, double taps, the keys, and phones and tablets.

### Bug: when storage is full, a damaged save is overwritten and not set aside

- **Input.** Match the sun. Cut the last 5 characters off the text saved under `progress`, and fill the rest of the site's local storage with another key. Reload, and press Y.
- **Right answer.** The damaged text is still in the browser. README.md says that the next move sets it aside under `progress.unread`, and it's the only copy of that painter's wall and logbook.
- **What it did.** `progress` holds a new painter with 1 yellow, and there's no `progress.unread`. The warning had said that the save would be replaced, but nothing says that no copy was kept. It takes two rare faults at once.

### For the owner to decide

Each of these was seen, and each may be what you want.

1. **Only the first painter whose move can't be saved is told.** With Painter 1 and Ben, fill the storage. Ben scoops, and presses OK on "Your changes couldn't be saved on this device." Switch to Painter 1, and match the sun. There's no warning, and after a reload the match is gone. Should each painter be told?
2. **Damage to a field's name loses that field with no warning, in a file too.** Play two rounds, and change `"log"` to `"lxg"` in the save or in the painter's file. It loads with an empty logbook. Damage to `"coats"` bares the wall, to `"added"` empties the bucket, and to `"size"` or `"choice"` makes that one big. You allowed a missing field that has a default, but README.md said that a file that's damaged in any part is refused. Should a file with an unknown field be refused?
3. **A tab that's still on the page from before sizes undoes the small bucket.** In a new tab, choose it and add 2 yellow. Add 1 yellow in the old tab. The new one reads "3 of 24 scoops", with the big bucket chosen and no notice.
4. **Trying the small bucket can replace a rescue for good.** Match the Harbor's six patches, carry on, and ask for a rescue from black, which is on the butterfly. Choose the small bucket, and it's on the pear. Choose the big one, and it stays on the pear.
5. **Damage warnings pile up.** Damage Ana's logbook and reload. Switch to Ben and back twice, without dismissing the warning. Three copies cover the cans on a phone. After her move has replaced the save, they still say that it will.
6. **Two names can look the same, and one can look blank.** "Ana" is accepted beside "Ana" with a zero-width space, and so is "A na" beside the same with two spaces. So is a zero-width space alone. Crew and its Remove buttons then give no way to tell them apart by name.
7. **Two limits that README.md gives are real.** Two tabs that each sent 5 scoops at the same instant kept 5 or 6 of the 10. A browser that was killed a second after a match lost it, and the choice of bucket too.

## 8 January 2027, a second review, at 10e4059

One bug was found, in the words for a miss. It isn't in the small bucket. The code hasn't changed since the first review, whose bug and questions stand.

### What was tried

It looked where the first review didn't, on the released page, in Chromium.

- What a miss is called, beside its hint. A separate model searched every mix of up to 14 scoops on the first three walls, and the cases below were then played on the page.
- 125 rounds of random play. The logbook's totals, the habits' marks, the averages in "Your eye" and the slips of 50 first calls agreed with that model. Each of the logbook's columns sorted both ways.
- The bucket's pixels, with the page's recipe for each of those 18 patches, on a desktop and a phone. Dark mode, forced dark mode, high contrast, and screens down to 320 pixels wide.
- Double taps on buttons that change the screen and leave a can or "It matches" under the finger. None made a move. A held Enter, keys with Ctrl or Alt, and coming back by Back after another tab has played.
- Remove and Rename dialogs left open while another tab removes a painter.
- Files that are reformatted, doubled, nested, empty, in other encodings or 30 MB long. A save given as a file, and a file as a save. Nineteen odd names saved to files, twelve full logbooks, and a round of 2,000 calls.

### Bug: a gray with no blue in it is called "too blue", when blue is all that it lacks

- **Input.** In a new browser, match the Harbor's first five patches with the page's recipes. On the gull, add 5 white and 1 black, call it, and ask for a hint.
- **Right answer.** Too dull and too light, and not too blue. The bucket is gray (#9b9ba0), the gull is blue (#709bac), and one scoop of blue makes a match. Saying how a mix is off is the drill's first job in SPEC.md, and miss.tests itself says that "a gray has no hue to miss".
- **What it did.** The headline is "Too dull, too light and too blue", and the hue gauge reads "Too blue · 2.0". Just below is "A match is 1 scoop away. Try blue." Once the round is over, the logbook repeats the headline, and Habits says "It was too blue in 1 of 6." A painter who believes that holds back the one paint that they need. No slip is charged for it.
- **More of the same.** On the sun, 1 white is "too yellow", and the hint is "Try yellow." On the whale, 5 white and 1 black is "too blue", and 8 white and 1 black is "too purple".

### For the owner to decide

Each of these was seen, and each may be what you want.

1. **A hue's name can point away from the fix in a colored mix too.** On the Rooftops' door, 8 white, 1 yellow and 5 blue is "Too light and too blue". The hint is "Try blue", and one more blue does match. That's true of the hue, but the painter hears the name of a can.
2. **On a phone, a miss's verdict can be out of sight.** At 390 by 664, 360 by 640 or 844 by 390, add 1 yellow and tap "It matches". The coat goes on and the button fades. The headline, the gauges and the hint are all below the screen's edge, and the page doesn't scroll to them.
3. **A browser that recolors pages recolors the paint.** With Chromium's forced dark mode, the black can holds white paint, the red and blue ones are pale, and white scoops are black in the bucket's gauge. With high contrast, that gauge's slots and the three gauges' scales vanish. The bench turns black too, while the gray card and the blame for the surround still go by its gray. The bucket and the wall keep their colors in both, and plain dark mode is right.
4. **The copy of a damaged save is easy to lose, and outlasts "Erase it all".** Cut the last 5 characters off `progress`, reload, and make a move, which sets 100 rounds aside under `progress.unread`. If the save is damaged again, the next move replaces that copy with the new, nearly empty one. Start over, though, leaves the copy in the browser. And "Save to file", while the first warning shows, writes a blank painter without saying so.
5. **A second tab can wipe out moves that couldn't be saved.** With two tabs on Ana, fill the storage, match the sun in one, and press OK on the warning. Free the storage, and add 1 white in the other. The first tab's match and logbook entry go, with no new warning. README.md says that everyone can paint until the tab is closed.
6. **A painter whose logbook was lost can't start over at once.** Damage only the logbook, with 4 patches painted. Start over is disabled until they finish a round or choose the small bucket.
7. **The page takes any `name` and `progress` on its site for its own.** If another page at the same address has saved "Jo" and "42" under them, this one warns of damage, and its first move overwrites both. Only "42" is set aside. That matters only if you host it beside other pages.
8. **A name that's allowed can be too long for a file.** With a name of 20 family emoji, "Save to file" wrote nothing on Linux, and the page said nothing. With 10 it worked.
