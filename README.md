# The Official Pigeon Count

The council wants to know how many pigeons it has, and they will not hold still. This is a small game about mark and recapture, drawn on a 2D canvas.

You have six days. Each morning, bait up to four of the town's twelve squares and pick a band color. Every bird that you catch gets a band and goes free. The textbook turns the banded share of your catches into an estimate, but hidden flocks and greedy regulars push it down, and wary birds push it up. Your notebook and the town's gossip hint at which you're facing. Then file a range, and watch every bird line up along a ruler, beside your answer and the textbook's. Point at a bird, or tap it, to see its name and bands.

The browser saves each town's count. An address such as `?town=7` always gives the same birds, so a friend can try to beat your score.

    stet run --watch                  # serves it at http://127.0.0.1:8080
    stet prove --thorough
    stet test --thorough --scripts    # needs Node 22.15 or later, and Chromium
    stet release                      # writes the site to site/dist

It's written in Stet, whose pages are experimental. This one has only been tried in Chromium.

## The rules, and what's proved

These are proved of the code in site/src/rules, for every town and every choice.

| Rule | What's proved | Where |
|-|-|-|
| The population stays fixed. | It's between 120 and 420, and depends on the town's number alone. | town.stet |
| Each bird keeps its bands. | A bird always wears the band of each day that caught it, in order, and no other. A catch records just the bands that the bird arrived with, in a square that was baited. | census.stet, town.stet |
| No bird is caught twice in one day. | No day's record can hold the same bird twice. | catches.stet |
| The estimator uses only the player's catches, and needs a recapture. | It's a function of the days' records and nothing else. It gives no number exactly when no bird in them arrived with a band. Neither its guess nor its range is below the number of first catches. | textbook.stet |
| Narrow ranges score more only when they contain the truth. | A narrower range beats a wider one exactly when it contains the truth. A miss scores 0, and a hit from 1 to 1,000. | scoring.stet |
| A count ends. | There's no seventh day, no trapping after the report, and no changing a report. | census.stet, archive.stet |
| Every bird is in the parade. | The line-up has each bird exactly once. | roll_call.stet |

The proofs don't rule out a panic.

## What's only tested

- How the birds behave: that they're caught at all, how flocks wander, and that greedy birds, wary birds and unmoved traps mislead the textbook in the way that the page says. That holds on average, and not in every town.
- The textbook's sums and its 95% range, the notebook's figures, the gossip, and reading a saved game back.
- Everything on the page, including that it hands the rules the right catches and shows their answers. Page tests play town 7, and compare the tables, the verdict and points on the canvas with figures that were worked out separately. Others try mistakes in the form, two tabs, full or damaged storage, the keyboard and a phone.

## Choices that the brief left open

- The textbook uses Schnabel's estimator, with Ricker's 95% limits. The ratio can come out below the number of birds already banded, and is then raised to that.
- A range includes both ends, and lies within 1 to 500. If it's right, it earns p + p³ / 500², rounded down, where p is 500 less its width. The textbook's range is cut to the same form before it's scored.
- A report can be filed on any evening.
- Only your choices are saved, and a game is replayed from them. So a change to the simulation would change the games that people have saved, and the figures in the page tests.

## The code

site/src/rules has the game, with no vars or views. site/src/art lays out and paints the picture. The files beside them are the views, and session.stet holds the state that they share.

The tables, tabs, slider, dialog and toasts are Stet's own parts. The card about a bird doesn't use widgets/tooltips, which needs an element to point at, because a bird is only paint on the canvas. That card needs a pointer or a finger, but the game can be played without it.
