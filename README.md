# The Official Pigeon Count

The council wants to know how many pigeons it has, and they will not hold still. This is a small game about mark and recapture, drawn on a 2D canvas.

You have six days. Each morning, bait up to four of the town's twelve squares and pick a band color. Every bird that you catch gets a band and goes free. The textbook turns the banded share of your catches into an estimate, but hidden flocks and greedy regulars push it down, and wary birds push it up. Your notebook and the town's gossip hint at which you're facing, and spotters can give a second opinion. Then file a range, and watch every bird line up along a ruler, beside your answer and the textbook's. To see a bird's name and bands, point at it, tap it, or tab to the picture and use the arrow keys.

The browser saves each town's count, and the page opens on the town where you last set traps. The town's number then goes in the address, which leads back to that count. An address such as `?town=7` always gives the same birds, so a friend can try to beat your score. Several towns share each name, so the top of the page gives the number too.

In any window from 320 px wide, by touch as by mouse, every table, figure and control fits its card, with no sideways scrolling. That's at the usual size of text.

    stet run --watch                  # serves it at http://127.0.0.1:8080
    stet prove --thorough
    stet test --thorough --scripts    # needs Node 22.15 or later, Python 3.10 or later, and Chromium
    stet release                      # writes the site to site/dist

It's written in Stet, whose pages are experimental. This one has only been tried in Chromium.

## The colors' totals

The notebook's "Colors" tab has a row for each color that a bird wears. Its last column, "Suggests", is the textbook's method for that color alone: the birds that wear it, times the catches since it was last used, divided by those catches that wore it.

- It's worked out from the counts, and rounded to the nearest bird, with a half going up. It has no range, and goes by traps alone.
- It's a dash while the color has no share, and also while its share is "0 of" some catches, since there's then nothing to divide by.
- It isn't cut to 500.
- If it's below the number banded by now, in all colors, it's raised to that and given a star, as in "229*". One that's equal has no star. While any has a star, a line under the table says why, and gives each such color's own ratio.

## Spotters

Once some bird has a band, a spotter can take a trap's place for a day. Traps and spotters cover four squares at most, a square has only one or the other, and a day needs a trap. The council pays for six spotters in each town's week, and one is spent when the traps are sprung.

- The morning's card chooses whether a square gets a trap or a spotter, and each morning begins on traps. Choosing a square again picks up what's there, or swaps it if it's of the other kind.
- A spotter sees every bird that spends the day in the square, whatever its temper. A greedy bird that crosses the street to bait is at the bait. Being seen changes nothing about a bird, and an unbanded one has no name.
- The spotters' figure is each day's birds seen times the number that had bands that morning, added up, and divided by all the sightings of banded birds. There's none until a banded bird has been seen. Its rounding and range are the textbook's, and neither goes below the number banded by now.
- On Sunday their range gets a bar on the ruler, and the verdict says what it would have scored. The verdict also says when their range or the textbook's was cut to fit the form.
- The textbook, the notebook's other tabs, and the parade's table and findings go by traps alone.
- A save is set aside if it breaks any of these limits, or has a spotter out before any bird had a band.

## Your counts

Once anything is saved, "Your counts" says how many are unfinished, and lists each town that has a saved day or report.

- A count is unfinished until its report is filed. Those come first, with the most days first, and then the reported ones, with the most points first. A tie goes to the lower town number.
- While the parade on show is being counted, its row has just your range, and stands between those two groups. That goes for a parade that's watched again, too.
- Choosing a row opens that town as its address would, and Back returns to the one that you left. Nothing is saved.
- The button and the list keep up with other tabs, and with a count that comes back after a crash. The page never changes town by itself.
- "New town" and "Count another town" pick a town that has no row and isn't on show. If the one on show is the last without a row, they stay there, and if every town has a row, they pick any.

## When a save fails

- Each day or report that can't be saved brings a notice, even if the last was dismissed. The tab keeps it, the game goes on, and "Your counts" still keeps up with other tabs.
- The tab's next day or report saves all that it has kept, beside all that other tabs have saved, if there's room by then. That takes the notice away.
- If another tab has saved a different day or a report in the same town, its count stands, and both tabs show it. If it has only saved the very same days, this tab's later ones are kept.
- A tab can miss another's save, as when it's frozen. If what it then plays is refused in favor of the saved count, a notice says so.

## Limits

- After a crash, the site's plain address may open on another town. The count that you were playing turns up in "Your counts" a moment later.
- A tab that still has the page from before there were spotters drops them from every count when it next saves. The catches are kept, and so is the earlier text, under "pigeon-count.replaced", if there's room.
- A tab with an older page still, from before saves moved to `:unsent`, loses what it plays once today's page has saved, with no notice.
- Reading a save replays the first day or so of each count that used a spotter, to see that a bird had a band. That takes about 0.15 s for 1,000 such towns.
- All the towns are one saved value. So if two tabs save within a few milliseconds, one change is lost, and one damaged entry sets the whole career aside.
- A reload drops what couldn't be saved, traps and spotters that haven't gone out, and a range that hasn't been filed. Leaving a town drops that range too, and its traps and spotters stay only until you begin a morning in another.
- A tab knows only of its own parade. Its list gives another tab's result as soon as that report is filed.
- With larger text, the page may not fit a phone. At a font size of 20 px, the "Suggests" figures and the "Spotters" tab may have to be scrolled to.
- With forced colors, as in Windows' high contrast, the six bands look the same, and only their names tell them apart.
- The verdict is animated for as long as it's on show. With many birds and no GPU, that keeps a core of the processor busy.
- The spotters' range is raised to the number banded by now, so once in a while it closes up to one number, which looks sure and may be wrong.
- Circling birds go by where flocks roosted, so a spotter can see more birds in a square that isn't then circled.
- The "Days" tab keeps each evening's textbook figure as it was, so an early one can be below the number banded since.

## The rules, and what's proved

Except where it says "only tested", the middle column is proved for every town, every choice and every save that can be read. The proofs cover the game's rules, and not the page or the browser's storage, as "Where the proofs stop" explains. The files are in site/src/rules, apart from verdict.stet and the art/ folder, which are in site/src.

| Rule | What's proved | Where |
|-|-|-|
| The population stays fixed. | It's between 120 and 420, and depends on the town's number alone. Playing a day changes nothing about a bird but its bands. | town.stet, census.stet |
| Each bird keeps its bands. | A bird always wears the band of each day that caught it, in order, and no other. Every catch on record is of a real bird, in a square that was baited, with just the bands that it arrived in. "Birds banded" is the number that really wear a band. | census.stet, town.stet, textbook.stet |
| No bird is caught twice in one day. | No day's record can hold the same bird twice. | catches.stet |
| The textbook uses only the player's catches, and needs a recapture. | It depends on just how many birds were caught each day, and how many of those had bands. It gives a number exactly when some bird has been caught on two days. Its guess is Schnabel's ratio, or the number banded if that's more, and its range holds the guess and never goes below the number banded. | textbook.stet, census.stet |
| Watching never disturbs a bird. | Two games in one town with the same traps and colors have the same birds, flocks and catches, wherever their spotters stood. So the textbook's figures and the colors' totals are the same too. | town.stet, history.stet, clues.stet |
| A spotter sees each bird in the square, once. | A bird is seen exactly when it spends the day in a watched square, and is noted with the bands that it wears. No day's record can hold a bird that's seen twice, or both seen and caught. Where a bird spends its day is only tested. | town.stet, catches.stet, census.stet |
| The spotters' figure uses only what was caught and seen. | It depends on just how many birds were banded and seen each day, and how many of those that were seen had bands. It's a number exactly when a banded bird has been seen. Its guess is the ratio given under "Spotters", or the number banded if that's more, and its range holds the guess and never goes below the number banded. | spotters.stet |
| No count uses more than six spotters. | No saved count has a seventh spotter, or one that went out before a bird had a band. Both limits are checked whenever a day is added or a save is read, and a day is refused for its spotters only if it would break one. | archive.stet, census.stet |
| Narrow ranges score more only when they contain the truth. | Of two games in one town, the narrower report gets more points exactly when it contains the truth. A miss scores 0, and a hit from 1 to 1,000. The form's stake, the verdict's points, the textbook's and the spotters' points, and the career's scores all follow the formula under "Choices that the brief left open". Cutting a range to fit the form never changes whether it's right. | scoring.stet, census.stet, archive.stet |
| The textbook and the spotters are scored on their own ranges. | Each has points exactly when it has a figure. They're what its own range earns once it's cut to the form, or 0 if that range misses. The verdict's sentence about each ends with those points, or says that it gave no number. The guess and the range that the sentence quotes are only tested. | census.stet, verdict.stet |
| A count ends. | A seventh day can't be played or added to a save. After the report, there's no more trapping, and the report can't be changed. | census.stet, archive.stet |
| A save keeps the game. | A day is added to the save exactly when it's the next of the six, no report has been filed, and its spotters are allowed. The first report is always added. Adding either never loses or rewrites an earlier day, or touches another town's count. | archive.stet |
| Recovering from a failed save loses nothing that's saved. | Joining a tab's own counts to the saved ones never loses or rewrites a saved day or report. A town gets the tab's count exactly when that goes on from the saved one, and otherwise keeps just the saved one. Reading the newest save, writing it back and telling the player are only tested. | archive.stet |
| A saved game replays as it was played. | It has the saved report and the saved days, up to six, with the catches that those choices gave. Adding a day or a report changes no earlier day, and the birds still wear their earlier bands. | archive.stet, history.stet |
| Every count is in the list, once. | The rows are just the towns that have a saved day or report, in the order given under "Your counts". Each has its own town's number of days, or its reported range. | archive.stet, listing.stet |
| The list keeps the answer until the verdict. | A row gives the number of birds and the points exactly when its town has a report and its parade isn't being counted. They match the verdict, and the order of the rows gives nothing away. Which parade is being counted is only tested. | archive.stet, listing.stet |
| A new town is one that you haven't played. | While any town is unplayed, an unplayed one is picked. It's the one on show only if no other is left. | archive.stet |
| A color's share goes with its wearers. | "Caught since" counts just the catches after the color was last used, and those of them that wore it. No bird got the color in that time. The percentage is only tested. | clues.stet |
| A color's total is the textbook's method for that color, and is never below the number banded. | Its ratio is "Worn by" times the catches since, divided by those that wore the color, to the nearest bird, with a half going up. The total is that, or the number banded if that's more, and just then it's marked as raised, with its ratio. There's no total exactly when none of them wore it. "Worn by" counts the catches that were given the color and didn't have it yet. That this matches the town's own birds is only tested, and so are gathering each color's figures into the table's rows, and drawing the star and its line. | clues.stet |
| Every bird is in the parade. | The figures to be painted are the town's birds, once each, in their own bands. The ruler reaches both the truth and the top of the player's range. | roll_call.stet, art/formation.stet, art/parade.stet |

### Where the proofs stop

- They say nothing of what the page draws, or of what it hands to the rules.
- "The save" above is the tab's own copy of your counts. Only springing the traps and filing a report can write to storage, which the compiler checks. What they write, and that it's kept, is only tested, and a save can be lost: see "Limits".
- Adding a day or a report, joining a tab's counts to the saved ones, replaying a save, listing the counts, picking a new town and scoring the player's report are proved never to crash. Nothing else is, so the proofs about the textbook, the spotters' figure and the colors' totals suppose that their sums don't overflow.
- A replay is proved to agree with today's simulation. That the simulation hasn't changed since a game was saved is only tested, in a town of each of the eight characters.
- That a day has a trap, covers at most four squares and has nothing else in a spotter's square, and that a report is in order and within 1 to 500, is checked at run time when a save is read. A save that fails is set aside, and the player is told.

## What's only tested

- How the birds behave: that they're caught at all, how flocks wander, and that greedy birds, wary birds and unmoved traps mislead the textbook in the way that the page says. The same goes for what misleads the spotters. That holds on average, and not in every town.
- The ends of both 95% ranges, the notebook's regulars and its list of watches, the birds in the cages and those that are seen, the parade's order and its table, the ranks, the gossip, and writing a save as JSON and reading it back.
- Everything on the page. Page tests compare the tables, the verdict and points on the canvas with figures that were worked out separately. They play town 7, and also greedy, wary and restless towns, towns of 120 and of 420 birds, and weeks whose textbook range passes 500. Others try posting and refusing spotters, mistakes in the form, drawn steps of typing and sliding, two tabs, a tab that missed a report, a career of 1,000 towns, full or damaged storage, the keyboard and a phone.
- All of "When a save fails", but for how counts are joined. Two tabs take drawn turns as storage fills and empties, and are compared with a plain model.
- The words of "Your counts", its figure for unfinished counts, that it keeps up, and that a row opens its town and saves nothing. Drawn careers are compared with a plain model.
- That everything fits its card, in each scene at thirteen widths from 320 to 1,280 px, in the fonts that the tests' Chromium has. The main scenes are also tried with an emulated touch screen, and the notebook's tabs at every width up to 450 px.
- That a double click doesn't file a report or skip an evening. Stet drops most such clicks by itself, which hides the page's own guards from a page test, so test/second_click.py tries those in the built site.
- That a count outlasts a browser that's killed, that the plain address then leads back to it, that a tab recovers after the browser's real storage has been full, that every canvas is painted again after the browser resets its graphics, and that the buttons' words can be read. The other scripts in test/ try those.

## Choices that the brief left open

- The textbook uses Schnabel's estimator, with Ricker's 95% limits. The ratio can come out below the number of birds already banded, and is then raised to that.
- A range includes both ends, and lies within 1 to 500. If it's right, it earns p + p³ / 500², rounded down, where p is 500 less its width. The textbook's and the spotters' ranges are cut to the same form before they're scored.
- Wary birds can't hide from a spotter, but bait draws banded greedy birds out of the squares beside it. So in a greedy town the spotters tend to read about 15% high, and "How to play" warns of that.
- The "Spotters" tab is there from the first evening. A range that's all beyond the ruler is shown as a stub at the picture's edge.
- A report can be filed on any evening.
- The notebook counts a color's share from the last day that used it, so that the total it suggests is a fair estimate.
- Only your choices are saved, and a game is replayed from them. So a change to the simulation would change the games that people have saved, and the figures in the page tests. Whether a save can be read depends on the simulation too, so after a change to that code or its claims, `stet check` may ask you to vouch for the saved types again.
- Saves go in Stet's `:unsent` area, which brings them back a moment after the page opens if the browser has crashed. One that's in `:local` is read until there's one there, and is never changed.
- Moving a thumb of the report's slider changes only its own field. While the fields don't hold a proper range, the other thumb stays where it was.
- In the report's form, Enter files only from the "At most" field or the button.

## The code

site/src/rules has the game, with no vars or views. site/src/art lays out and paints the picture. The files beside them are the views, session.stet holds the state that they share, and saving.stet keeps the counts in the browser.

The tables, including the list of counts, and the tabs, slider, dialogs and toasts are Stet's own parts. The card about a bird doesn't use widgets/tooltips, which needs an element to point at, because a bird is only paint on the canvas. Nor does it use widgets/floating, which would keep it in the window after a phone has scrolled away from the bird. Its keys come from widgets/list_keys.
