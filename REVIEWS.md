# Reviews

## 8 January 2027, at 13e2908

One small bug was found, and none in the small bucket.

### What was tried

All of it was on the built page, in Chromium.

- The ticket's seven cases, with case 7's save and file written by the page from before sizes.
- 300 rounds of random play, over all 30 walls, with 290 choices of size before a first scoop and more after one. The gauge, each bucket's size, the hints and the page's answers held. No click took 0.2 seconds, and that painter's file loaded back byte for byte.
- The same 130 rounds on the old page and the new, never choosing a size. The notes, hints and final saves were the same.
- Two tabs at once, a frozen tab, a tab on the old page, a killed browser, and storage that's full or blocked.
- Damaged saves and files, a file loaded twice, odd names, twelve painters, double taps, the keys, and phones and tablets.

### Bug: when storage is full, a damaged save is overwritten and not set aside

- **Input.** Match the sun. Cut the last 5 characters off the text saved under `progress`, and fill the rest of the site's local storage with another key. Reload, and press Y.
- **Right answer.** The damaged text is still in the browser. README.md says that the next move sets it aside under `progress.unread`, and it's the only copy of that painter's wall and logbook.
- **What it did.** `progress` holds a new painter with 1 yellow, and there's no `progress.unread`. The warning had said that the save would be replaced, but nothing says that no copy was kept. It takes two rare faults at once.

### For the owner to decide

Each of these was seen, and each may be what you want.

1. **Only the first painter whose move can't be saved is told.** With Painter 1 and Ben, fill the storage. Ben scoops, and presses OK on "Your changes couldn't be saved on this device." Switch to Painter 1, and match the sun. There's no warning, and after a reload the match is gone. Should each painter be told?
2. **Damage to a field's name loses that field with no warning, in a file too.** Play two rounds, and change `"log"` to `"lxg"` in the save or in the painter's file. It loads with an empty logbook. Damage to `"coats"` bares the wall, to `"added"` empties the bucket, and to `"size"` or `"choice"` makes that one big. You allowed a missing field that has a default, but README.md said that a file that's damaged in any part is refused. Should a file with an unknown field be refused?
3. **A tab that's still on the page from before sizes undoes the small bucket.** In a new tab, choose it and add 2 yellow. Add 1 yellow in the old tab. The new one reads "3 of 24 scoops", with the big bucket chosen and no notice.
4. **Trying the small bucket can replace a rescue for good.** Match the Harbor's six patches, carry on, and ask for a rescue from black, which is on the butterfly. Choose the small bucket, and it's on the pear. Choose the big one, and it stays on the pear.
5. **Damage warnings pile up.** Damage Ana's logbook and reload. Switch to Ben and back twice, without dismissing the warning. Three copies cover the cans on a phone. After her move has replaced the save, they still say that it will.
6. **Two names can look the same, and one can look blank.** "Ana" is accepted beside "Ana" with a zero-width space, and so is "A na" beside the same with two spaces. So is a zero-width space alone. Crew and its Remove buttons then give no way to tell them apart by name.
7. **Two limits that README.md gives are real.** Two tabs that each sent 5 scoops at the same instant kept 5 or 6 of the 10. A browser that was killed a second after a match lost it, and the choice of bucket too.
