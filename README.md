# The Official Pigeon Count

The council wants to know how many pigeons it has, and they will not hold still. This is a small web game about mark and recapture, which is how ecologists count animals that they can't all see.

You band the birds that you catch, and let them go. The share of banded birds in later catches hints at the total, and a textbook works that out for you. But hidden flocks and greedy regulars push its estimate down, and wary birds push it up. You have six days to judge how far it's off, and then you give the council a range.

## Run it and play

The game is written in Stet, and is drawn on a 2D canvas. Stet's pages are experimental, and this one has only been tried in Chromium.

    stet run --watch                  # serves it at http://127.0.0.1:8080
    stet prove --thorough
    stet test --thorough --scripts    # needs Node 22.15 or later, Python 3.10 or later, and Chromium
    stet release                      # writes the site to site/dist

Here is a short game. Run the first command, and open http://127.0.0.1:8080/?town=7.

1. On Monday, choose Town Hall, Old General, Market and Church Yard, keep the red band, and choose "Spring the traps". You catch 51 pigeons.
2. Go on to Tuesday. Choose Town Hall, Old General, Bakery Row and Bandstand, pick the blue band, and spring the traps. You catch 62, and 13 of them have bands, so the textbook says 243, or 142 to 416.
3. Choose "Report early", and file 300 to 350. Every bird lines up along a ruler, beside your answer and the textbook's. There are 330 pigeons, and you earn 814 points.
4. Choose "Challenge a friend", which copies a link to this town.

In a longer game, your notebook and the town's gossip hint at what's fooling the textbook, and spotters can give a second opinion. To see a bird's name and bands, point at it, tap it, or tab to the picture and use the arrow keys.

## What's proved

These hold for every town, every choice and every save that can be read. The files that they name are in site/src, or its folders rules and art.

- **The birds are real.** The population depends on the town's number alone, and a day changes nothing about a bird but its bands. A bird wears the band of each day that caught it, in order, and no other. Each catch and sighting is of a real bird, in a square that had a trap or a spotter, with the bands that it arrived in, and no day has the same bird twice. "Birds banded" is the number that really wear a band. (town.stet, census.stet, catches.stet)
- **Watching disturbs nothing.** Two games with the same traps and colors have the same birds, flocks and catches, the same figure from the textbook and the same colors' totals, wherever their spotters stood. A bird is seen exactly when it spends the day in a watched square. (watching.stet, town.stet)
- **Neither estimate peeks.** Each depends only on how many birds were banded each day, how many it met, and how many of those had bands. It gives a number just when its rule says so, its guess follows that rule, and its range holds the guess and never goes below the number banded. (estimates.stet, census.stet)
- **A color's total follows its rule.** So does the choice to raise it. "Worn by" counts the catches that were given the color and didn't have it yet. "Caught since" has just the catches after the color was last used, and no bird got the color in that time. (clues.stet)
- **A narrower range wins only when it's right.** Of two games in one town, the narrower report gets more points exactly when it contains the truth. The form's stake, the verdict's points and the career's scores all follow the formula. The textbook and the spotters each get the points of their own range, and the verdict's sentence ends with those, or says that there was no number. Cutting a range to fit the form never changes whether it's right. (scoring.stet, census.stet, career.stet, verdict.stet)
- **A count ends.** A seventh day can't be played or added to a save. After the report there's no more trapping, and the report can't be changed. (census.stet, archive.stet)
- **A save keeps the game.** A day is added exactly when it's the next one, no report has been filed and its spotters are allowed, and the first report is always added. Neither loses or rewrites an earlier day, or touches another town's count. A saved game replays with the catches that its choices gave, and never with too many spotters, or one that went out too soon. Those two limits are checked whenever a day is added or a save is read. (archive.stet, spotter_limits.stet, history.stet)
- **Recovering from a failed save loses nothing that's saved.** A town gets the tab's count exactly when that goes on from the saved one. A day or a report counts as refused exactly when the game doesn't then have it. (settling.stet)
- **"Your counts" has every count once, in order.** Each row agrees with its game, and neither a row nor its place gives away an answer whose parade is being counted. A new town is an unplayed one while there is any, and is the one on show only if no other is left. (listing.stet, new_town.stet)
- **Every bird is in the parade,** once, in its own bands. The ruler reaches both the truth and the top of your range. (roll_call.stet, formation.stet, parade.stet)

The proofs stop in these places.

- They say nothing of what the page draws, of what it hands to the rules, or of the browser's storage. "A save" above is the tab's own copy of your counts. The compiler does check that only springing the traps and filing a report can write to storage.
- Adding a day or a report, joining a tab's counts to the saved ones, replaying a save, listing the counts, picking a new town and scoring your report are proved never to crash. Nothing else is, so the proofs about the estimates and the colors' totals suppose that their sums don't overflow.
- The limits on one day's squares and on a report's range are checked at run time, when a save is read.

## What's only tested

- **How the birds behave** is only tested: where they spend a day, that they're caught at all, how flocks wander, and that the textbook and the spotters are misled in the ways that the page says. That holds on average, and not in every town.
- **Some figures** are only tested. They are the ends of both 95% ranges, the guess and the range that the verdict quotes, a color's percentage, that "Worn by" matches the town's own birds, the gathering of the colors' rows, the regulars, the list of watches, the parade's order and its table, the ranks and the gossip.
- **Everything on the page** is only tested, including the birds in the picture, the colors' stars and which parade is being counted. Tests compare the tables, the verdict and points on the canvas with figures that were worked out separately, in greedy, wary and restless towns of 120 to 420 birds. Others play the game above, and try spotters, mistakes in the form, drawn steps of typing and sliding, double clicks, the keyboard and a phone. Drawn careers check "Your counts" against a plain model.
- **Storing a save** is only tested: writing it as JSON, reading the newest one back, refusing a move that follows from other days than the saved ones, and each notice. Two tabs take drawn turns as storage fills and empties, and are compared with a plain model. Other tests try damaged saves and a career of 1,000 towns.
- **That old saves replay as they did** is tested in a town of each of the eight characters. The proofs only say that a replay agrees with today's simulation.
- **That everything fits** is tested in each scene at thirteen widths from 320 to 1,280 px, in the fonts that the tests' Chromium has. The main scenes are also tried with an emulated touch screen, and the notebook's tabs at every width up to 450 px.
- **The built site** is tried by the scripts in test/. They kill the browser, fill its real storage, reset its graphics, measure the contrast of each button, and get past Stet's own handling of double clicks to try the page's.

## The rules

### The week

- A town has from 120 to 420 pigeons. Its number alone decides its birds, so an address such as `?town=7` always gives the same ones. Several towns share each name, so the top of the page gives the number too.
- Each of the six mornings, you bait some of the town's twelve squares and pick a band color. Every bird that you catch gets that band, keeps its old ones and goes free. No bird is caught twice in one day.
- Traps and spotters cover four squares at most, a square has only one or the other, and a day needs a trap.
- Once some bird has a band, a spotter can take a trap's place for a day. The council pays for six in each town's week, and one is spent when the traps are sprung.
- The morning's card chooses whether a square gets a trap or a spotter, and each morning begins on traps. Choosing a square again picks up what's there, or swaps it if it's of the other kind.
- A spotter sees every bird that spends the day in the square, whatever its temper. Being seen changes nothing about a bird, and an unbanded one has no name.
- A banded greedy bird will cross the street to bait, and is then at the bait and out of a spotter's sight. So in a greedy town the spotters tend to read about 15% high, and "How to play" warns of that.

### The estimates

- The textbook and the spotters both use Schnabel's estimator, with Ricker's 95% limits. It takes each day's birds times the number that had bands that morning, adds those up, and divides by all the times that a banded bird was met. The textbook goes by the birds that were caught, and the spotters by those that were seen.
- The notebook's "Colors" tab has a row for each color that a bird wears, and "Suggests" is the same method for that color alone. That's the birds that wear it, times the catches since it was last used, divided by those catches that wore it. Counting from its last use keeps the total fair. It has no range, and isn't cut to 500.
- Each of these figures is worked out from the counts, and is rounded to the nearest bird, with a half going up.
- There's no figure while there's nothing to divide by. The textbook needs a recapture, and the spotters need to see a banded bird. A color has a dash while it has no share, or its share is "0 of" some catches.
- A figure or an end of a range that's below the number banded by now, in all colors, is raised to that. A color's total then gets a star, as in "229*", though not if it was equal. While any has a star, a line under the table says why, and gives each such color's own ratio.
- The notebook's "Spotters" tab is there from the first evening. Its other tabs, and the parade's table and findings, go by traps alone.

### The report

- You can file one report, on any evening. Its range includes both ends, and lies within 1 to 500.
- A range that's right earns p + p³ / 500², rounded down, where p is 500 less its width. That's from 1 to 1,000 points, and a miss earns 0.
- Moving a thumb of the form's slider changes only its own field. While the fields don't hold a proper range, the other thumb stays where it was.
- Enter files the report only from the "At most" field or the button. A double click neither files a report nor skips an evening.
- On Sunday, the textbook's range and the spotters' each get a bar on the ruler, and the verdict says what each would have scored. They're cut to fit the form before they're scored, and the verdict says when one was. A range that's all beyond the ruler is shown as a stub at the picture's edge.

### Your counts

- The browser saves each town's count, and the page opens on the town where you last set traps. That town's number then goes in the address, which leads back to its count.
- Once anything is saved, "Your counts" says how many are unfinished, and lists each town that has a saved day or report.
- A count is unfinished until its report is filed. Those come first, with the most days first, and then the reported ones, with the most points first. A tie goes to the lower town number.
- While the parade on show is being counted, even if it's being watched again, its row has just your range, and stands between those two groups.
- Choosing a row opens that town as its address would, and saves nothing. Back returns to the town that you left.
- The button and the list keep up with other tabs, even after a failed save, and with a count that comes back after a crash. The page never changes town by itself.
- "New town" and "Count another town" pick a town that has no row and isn't on show. If the one on show is the last without a row, they stay there, and if every town has a row, they pick any.

### Saving

- Only your choices are saved, and a game is replayed from them.
- Saves go in Stet's `:unsent` area, which brings them back a moment after the page opens if the browser has crashed. An older save in `:local` is read until there's one there, and is never changed.
- A save that can't be read, or that breaks a limit above on a day, a spotter or a report, is set aside, and you're told.
- Each day or report that can't be saved brings a notice, even if the last was dismissed. The tab keeps it, and the game goes on.
- The tab's next day or report saves all that it has kept, beside all that other tabs have saved, if there's room by then. That takes the notice away.
- If another tab has saved a different day or a report in the same town, its count stands, and both tabs show it. If it has only saved the very same days, this tab's later ones are kept.
- A tab can miss another's save, as when it's frozen. If what it then plays is refused in favor of the saved count, a notice says so.

### The page

- In any window from 320 px wide, by touch as by mouse, every table, figure and control fits its card, with no sideways scrolling.
- Every canvas is painted again after the browser resets its graphics.

## Limits

- All the towns are one saved value. So if two tabs save within a few milliseconds, one change is lost, and one damaged entry sets the whole career aside.
- If a tab finds a damaged save while its own saves are failing, and then saves over it, it may give no notice of later damage until it's reloaded.
- A reload drops what couldn't be saved, traps and spotters that haven't gone out, and a range that hasn't been filed. Leaving a town drops that range too, and its traps and spotters stay only until you begin a morning in another.
- After a crash, the site's plain address may open on another town. The count that you were playing turns up in "Your counts" a moment later.
- A tab that was left open with the page from before there were spotters can't save once any count has used one. Its save is refused, with a notice, and the spotters are kept. But if that old page is loaded after today's, as after a rollback, its next save drops them from every count. The catches are kept, and so is the earlier text, under "pigeon-count.replaced", if there's room.
- A tab with an older page still, from before saves moved to `:unsent`, loses what it plays once today's page has saved, with no notice.
- Reading a save replays the first day or so of each count that used a spotter, to see that a bird had a band. That takes about 0.15 s for 1,000 such towns.
- A tab knows only of its own parade. Its list gives another tab's result as soon as that report is filed.
- Since the spotters' range is raised, once in a while it closes up to one number, which looks sure and may be wrong.
- The "Days" tab keeps each evening's textbook figure as it was, so an early one can be below the number banded since.
- Circling birds go by where flocks roosted, so a spotter can see more birds in a square that isn't then circled.
- With larger text than usual, the page may not fit a phone. At a font size of 20 px, the "Suggests" figures and the "Spotters" tab may have to be scrolled to.
- With forced colors, as in Windows' high contrast, the six bands look the same, and only their names tell them apart.
- The verdict is animated for as long as it's on show. With many birds and no GPU, that keeps a core of the processor busy.

## The code

site/src/rules has the game, with no vars or views, and site/src/art lays out and paints the picture. The files beside them are the views and the state that they share. address.stet has the town on show, session.stet its game, draft.stet the morning's choices, and timeline.stet the scene. saving.stet saves each move in save_slot.stet, and rules/settling.stet decides whose count stands. The tests share their helpers in playing.tests, stored.tests and rules/samples.tests.

A change to the simulation would change the games that people have saved, and the figures in the page tests. Whether a save can be read depends on the simulation too, so after a change to that code or its claims, `stet check` may ask you to vouch for the saved types again.

The tables, including the list of counts, and the tabs, slider, dialogs and toasts are Stet's own parts. The card about a bird doesn't use widgets/tooltips, which needs an element to point at, because a bird is only paint on the canvas. Nor does it use widgets/floating, which would keep it in the window after a phone has scrolled away from the bird. Its keys come from widgets/list_keys.
