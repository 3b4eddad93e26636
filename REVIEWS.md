# Reviews

## 2027-01-09, of 8c245ca

One bug was found, in saving. No figure or score was wrong.

### Bug: after one failed save, a tab can stop saving for good, and doesn't say so

**Input.** Two tabs of the built site, in Chromium, with storage that's full for a moment.

1. In tab A, open `?town=7`, bait Market and spring the traps.
2. Fill the site's localStorage with other keys. Go on to Tuesday, bait Town Hall and spring the traps. The page rightly says "Your changes couldn't be saved on this device." Dismiss that.
3. Remove those keys, so that there's room again.
4. In tab B, open `?town=8`, bait Market and spring the traps. That's saved. Tab B may now be closed.
5. In tab A, play Wednesday at Station, and file a report. Choose "Count another town", and play Monday there.
6. Open "Your counts" in tab A, and then load `?town=7` in it.

**The right answer.** What's played in step 5 is saved, or else the player is told that it isn't. The list has town 8. README.md says that "the browser saves each town's count", and that "the button and the list keep up with other tabs", and its limits don't name this case. Without step 4, everything is saved, Tuesday included.

**What it did.** Tab A saved nothing more, in either town, though there was room for a megabyte, and it gave no further notice. Its table of "Saved counts" had town 7 as reported, with 30 points, and the new town at 1 of 6 days, but no town 8. After the load, town 7 was back on Monday evening. Two days, the report and the new town's count were gone.

If tab B plays and reports town 7 in step 4, tab A doesn't hear of that either, and goes on trapping there.

### Known gaps, for the owner to decide

README.md gives the rule behind each of these. Each was tried, and could hurt a player.

- **One damaged entry hides the whole career.** With a band of "orange" in town 8's entry, town 7's sound week opened on Monday morning. The player is told, and the text is kept, but the page has no way to bring it back.
- **Two tabs that save at the same moment lose a day, with no notice.** One of the two days was lost in each of ten tries, though the tabs were in different towns. A script timed the clicks, and a person hardly could.
- **The spotters' range can close up to one wrong number.** It's raised to the number banded by now, so it looks surest when it's most out of date. In town 86291, which has 219 birds, the week below ends with "122 or 122 to 122". That happened in 11 of 30,000 drawn weeks.
  - Monday: bait Mill Lane, Market and Town Hall.
  - Tuesday: bait Old General and Station, and watch Market.
  - Wednesday: bait Mill Lane and School Gate, and watch Market.
  - Thursday: bait Quayside, Star Hill and Old General.
  - Friday: bait The Roxy, Town Hall, Market and Bakery Row.
  - Saturday: bait Quayside, Town Hall, Old General and Mill Lane.
- **A color can suggest fewer birds than have been banded, and the hint doesn't warn of it.** After the usual week in town 1330, green suggests 242 and blue 257, with 288 banded. Some color did so at the end of 64% of the drawn weeks, some of which were lopsided on purpose.
- **After a crash, the plain address opens on a town that was never played.** The counts did come back.

### What else was tried

- **Figures.** 140 drawn games, 30 of them from weeks with an empty day, were opened in the built site and compared with a separate model that was given just the ids of the birds caught and seen. The colors' rows, both estimates and their ranges, the regulars' tally and all three scores agreed, also for reports that end on the truth or miss it by one.
- **Fit.** The widest rows in 30,000 weeks, such as "114 of 408" and a total of 24253, fit at 14 widths from 320 to 950 px, with and without a desktop's scroll bar. Dark mode and a phone were looked at.
- **Input.** Odd numbers in the form and in `?town=`, a held Enter key, and Back and Forward during a parade.
- **Saves.** A save that's cut short, one with seven days, a career of 1,000 towns with spotters (it opens in about half a second), two kills of the browser in a row, a page brought back by Back after another tab had played, and a form left open while another tab played and reported.
- **A tab from before there were spotters,** built with today's Stet, didn't drop them as README.md says it does. Its save was refused, and it said so.
