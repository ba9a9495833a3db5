# The Ice Breakup Pool

Every spring, neighbors guess the minute when their river's ice will go out, and the closest guess wins. This page draws each guess as a floe that covers the minutes when it would win.

    stet run --watch    # serves it at http://127.0.0.1:8080
    stet test           # runs the tests, some of them in Chromium
    stet prove          # proves the claims
    stet release        # writes the site to site/dist

It's written in Stet, whose pages are experimental, and it has only been tried in Chromium.

## Using it

A first visit shows a made-up pool. **Start your own**, then add the guesses and paste in past breakup dates.

- **Size by time** gives each floe its share of the season. **Size by history** swells the likely ones and shrinks the rest.
- Drag the clock, or **Run the thaw**, and beaten floes drift downstream. **It broke!** names the winner.
- **Find the best open guess** shows a newcomer where to stand. A click on the river tries any other minute.
- The pool is kept in your browser. **Share** copies a link that holds the pool as it is then, so later changes need a new link.

## Its rules

| Rule | Proved, for every pool | Only tested |
|-|-|-|
| Every minute belongs to its nearest guess, and exact ties are shared. | A person's minutes are exactly those of the season at which no rival is closer. The whole number behind their chance is the sum of those that are still open, each by its weight and split equally in a tie. | Listing a person's rivals, turning that sum into a percentage, and that the chances add up to 100%. |
| A floe leaves only when its owner can no longer win. | A floe is afloat exactly when its owner would win or tie at some open minute. Nobody is ruled out who could win if the ice outlasted the season. | Which minutes the clock and a recorded breakup leave open. |
| The suggested guess is an unclaimed minute with the highest chance under the displayed estimate. | It's open, nobody has guessed it, and no other such minute would do better under the estimate that it's given. There's a suggestion whenever there's such a minute. | That it's given the displayed estimate, and that no minute before the clock would do better. |

It's also proved that the guesses and the clock stay within the season, and that a refused guess or season changes nothing. The proofs about chances, floes and the suggestion cover calls that return, and don't rule out a panic.

The chances and the suggestion are also compared with a slow model, on generated pools. The historical estimate, the reading of dates, the picture, the table, the forms, saving and sharing are only tested. The look and the drifting were checked by eye.

## Choices where the brief is silent

- **The season** is the days that the organizer sets, 184 at most. The chances assume that the ice goes out within it. If it doesn't, lengthen the season and then record the breakup.
- **The clock** says that the ice has held through every earlier minute. Its own minute is still open. It moves only when someone moves it, and can be wound back.
- **Minutes** are as a clock on the bank shows them, with no time zones or daylight saving.
- **Guesses** need different names, but may share a minute, which splits the floe. There can be 300. A tie among more than 16 people is rounded down, by less than 1/720,720 of a minute each.
- **History** puts a bell curve on each past date, whose width is the blur, and spreads 2% of the chance evenly. There's one breakup for each calendar year, and one with no time counts as noon.
- **The best guess** is often one minute from someone else's. Among equal chances, it's the likelier minute, and then the one farthest from its neighbors.
- **A floe's area** shows its chance only roughly, since cracks and chipped corners take some, and a tiny floe is drawn large enough to see. In a crowd, some flags lose their names until you zoom in.

## The code

In site/src, rules/ has the rules and their claims, state/ has the vars, river/ draws the picture, and panels/ has the controls.

It uses Stet's look, data_table, dialog, toasts, tooltips, icons and undo. It leaves out extra/zoomable, which would enlarge the names along with the ice. Here zooming stretches only time, so that crowded names come apart.
