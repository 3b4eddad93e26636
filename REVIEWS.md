# Reviews

The four bugs below have since been fixed, and a color's total is now raised to the number banded. The other gaps are among README.md's limits.

## 2027-01-09, of 8c245ca

One bug was found, in saving. No figure or score was wrong.

### Bug: after one failed save, a tab can stop saving for good, and doesn't say so

**Input.** Two tabs of the built site, in Chromium, with storage that's full for a moment.

1. In tab A, open `?town=7`, bait Market and spring the traps.
2. Fill the site's localStorage with other keys. Go on to Tuesday, bait Town Hall and spring the traps. The page rightly says "Your changes couldn't be saved on this device." Dismiss that.
3. Remove those keys, so that there's room again.
4. In tab B, open `?town=8`, bait Market and spring the traps. That's saved. Tab B may now be closed.
5. In tab A, play Wednesday at Station, and file a report. Choose "Count another town", and play Monday there.
6. Open "Your counts" in tab A, and then load `?town=7` in it.

**The right answer.** What's played in step 5 is saved, or else the player is told that it isn't. The list has town 8. README.md says that "the browser saves each town's count", and that "the button and the list keep up with other tabs", and its limits don't name this case. Without step 4, everything is saved, Tuesday included.

**What it did.** Tab A saved nothing more, in either town, though there was room for a megabyte, and it gave no further notice. Its table of "Saved counts" had town 7 as reported, with 30 points, and the new town at 1 of 6 days, but no town 8. After the load, town 7 was back on Monday evening. Two days, the report and the new town's count were gone.

If tab B plays and reports town 7 in step 4, tab A doesn't hear of that either, and goes on trapping there.

### Known gaps, for the owner to decide

README.md gives the rule behind each of these. Each was tried, and could hurt a player.

- **One damaged entry hides the whole career.** With a band of "orange" in town 8's entry, town 7's sound week opened on Monday morning. The player is told, and the text is kept, but the page has no way to bring it back.
- **Two tabs that save at the same moment lose a day, with no notice.** One of the two days was lost in each of ten tries, though the tabs were in different towns. A script timed the clicks, and a person hardly could.
- **The spotters' range can close up to one wrong number.** It's raised to the number banded by now, so it looks surest when it's most out of date. In town 86291, which has 219 birds, the week below ends with "122 or 122 to 122". That happened in 11 of 30,000 drawn weeks.
  - Monday: bait Mill Lane, Market and Town Hall.
  - Tuesday: bait Old General and Station, and watch Market.
  - Wednesday: bait Mill Lane and School Gate, and watch Market.
  - Thursday: bait Quayside, Star Hill and Old General.
  - Friday: bait The Roxy, Town Hall, Market and Bakery Row.
  - Saturday: bait Quayside, Town Hall, Old General and Mill Lane.
- **A color can suggest fewer birds than have been banded, and the hint doesn't warn of it.** After the usual week in town 1330, green suggests 242 and blue 257, with 288 banded. Some color did so at the end of 64% of the drawn weeks, some of which were lopsided on purpose.
- **After a crash, the plain address opens on a town that was never played.** The counts did come back.

### What else was tried

- **Figures.** 140 drawn games, 30 of them from weeks with an empty day, were opened in the built site and compared with a separate model that was given just the ids of the birds caught and seen. The colors' rows, both estimates and their ranges, the regulars' tally and all three scores agreed, also for reports that end on the truth or miss it by one.
- **Fit.** The widest rows in 30,000 weeks, such as "114 of 408" and a total of 24253, fit at 14 widths from 320 to 950 px, with and without a desktop's scroll bar. Dark mode and a phone were looked at.
- **Input.** Odd numbers in the form and in `?town=`, a held Enter key, and Back and Forward during a parade.
- **Saves.** A save that's cut short, one with seven days, a career of 1,000 towns with spotters (it opens in about half a second), two kills of the browser in a row, a page brought back by Back after another tab had played, and a form left open while another tab played and reported.
- **A tab from before there were spotters,** built with today's Stet, didn't drop them as README.md says it does. Its save was refused, and it said so.

## 2027-01-09, a second review, of 81db05c

This one looked at touch screens, the picture, the form's slider and the browser's settings, all in the built site in Chromium. It found three small bugs. None loses a save or gives a wrong figure. The code hasn't changed since the review above, so its bug is still open, and is worse than these.

### Bug: dragging the slider's top end replaces the number typed in "At least"

**Input.** In town 7, play the usual Monday and Tuesday, and choose "Report early".

1. Type 200 in "At least", and 250 in "At most".
2. Think again, and type 300 in "At least", a key at a time. The form rightly asks for the smaller number first.
3. Mend that by dragging the slider's upper thumb to 350, and file the report.

**The right answer.** The report is 300 to 350, for 814 points. The player typed 300, and then moved only the other end.

**What it did.** The drag changed "At least" to 30, which was only the first two keys of 300. The verdict was "You said 30 to 350", for 203 points. The form shows the 30 and the lower stake before it's filed, but a player who's watching the thumb can miss that, and a report is final.

### Bug: the town vanishes when the browser resets its graphics

**Input.** Start Chromium with GPU drawing (`--enable-gpu --use-angle=swiftshader --enable-unsafe-swiftshader --ignore-gpu-blocklist --enable-gpu-rasterization`), open `?town=7`, and send `Browser.crashGpuProcess` through the debugging pipe. That stands in for a graphics driver's reset. The browser wipes each canvas, and tells the page when it can be drawn on again.

**The right answer.** The town is painted again, since it's the board that the game is played on.

**What it did.** The birds came back, but the sky, buildings and paving didn't, so the signs stood on a blank card. It stayed so through the next day, and after "New town". Changing the window's width brought it back. The game could still be played.

### Bug: the "Spotters" tab is cut off on phones from 381 to 396 px wide

**Input.** With a touch screen emulated, at 384, 390 or 393 px, open `?town=7`, bait Market and spring the traps.

**The right answer.** All five of the notebook's tabs are whole. README.md says that from 320 px "every table, figure and control fits its card, with no sideways scrolling".

**What it did.** The row of tabs scrolls sideways, by 16 px at 381 and 7 px at 390. At 384 the last tab reads "Spotte". It fits at those widths with a mouse, and on a touch screen at 380 or 412.

### For the owner to decide

README.md gives the rule behind the first two.

- **A tab from before saves moved to `:unsent` loses its days, with no notice.** A tab of e5619a7, built with today's Stet, played Monday in town 7. A tab of today's page played in town 8, and then the old tab played Tuesday. After a reload, town 7 was back on Monday evening.
- **With larger text, the page doesn't fit.** README.md promises any window, but tests only its own fonts. With the browser's font size at 20 px, on a touch screen of 390 px, the ticket's case 4 has its "Suggests" figures and the "Spotters" tab out of sight until they're scrolled to. In a window of 320 px, the whole page scrolls sideways.
- **With forced colors, as in Windows' high contrast, the six bands are six black rings.** None is marked as chosen, though "Today's band" names it. The swatches go blank too.
- **The verdict never rests.** With 420 birds and no GPU, it kept a core busy for all of the three minutes that it was watched.
- **The circling birds can disagree with the spotters.** They mark where most birds roosted, and the page calls that "yesterday's busiest squares". Where two spotters watched one square that was then circled and one that wasn't, the second saw more birds in 152 of 4,955 drawn days. The worst was 55 against 36.

### What else was tried

- **The birds' cards.** In eight drawn weeks, every card of each evening and of the parade was read by the arrow keys, 5,862 in all. Each bird kept its name and bands, none came twice, and the cards added up to the day's catch, the regulars' tally and the parade's table by temper. 120 clicks and taps each chose the right bird.
- **The form.** After each of 500 drawn steps of typing, dragging and keys, by mouse and by touch, it could be filed just when its fields held a proper range, and the slider and the stake then agreed with them.
- **Fit.** Twelve scenes at 16 widths, with a mouse and with touch. Besides the tabs, the only fault was that the bottom row's evening signs lose 2 to 4 px of their lower edge on a phone. They can still be read.
- **The gossip.** Over 6,000 towns, the textbook averaged about 76% of the truth in greedy towns, 122% in wary ones, 80% in those that are both, and 99% in the rest, much as the gossip says.
- **Play.** Clicks and taps 80 ms apart, a parade that ends under each dialog, the challenge's link from an address with other parts, and 45 towns in one sitting, over which the page's memory hardly grew.
- **Storage** that the browser blocks, where the player is told and can finish, and site data that's cleared in mid-week.
