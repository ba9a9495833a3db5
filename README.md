# The Ice Breakup Pool

Every spring, neighbors guess the minute when their river's ice will go out, and the closest guess wins. This page draws each guess as a floe that covers the minutes when it would win.

    stet run --watch    # serves it at http://127.0.0.1:8080
    stet test           # runs the tests, some of them in Chromium
    stet prove          # proves the claims
    stet release        # writes the site to site/dist

It's written in Stet, whose pages are experimental, and it has only been tried in Chromium.

## Using it

A first visit shows a made-up pool. **Start your own**, then add the guesses and paste in past breakup dates.

- **Paste a list** enters a whole sign-up sheet at once, and is offered wherever the form for a guess is.
- **Size by time** gives each floe its share of the season. **Size by history** swells the likely ones and shrinks the rest.
- **Still holding** is your report from the bank: a minute until which the ice has really held. Report again to correct it, or **Withdraw the report**.
- The clock only looks. Drag it, or **Run the thaw**, and beaten floes drift downstream. **Back to the report** returns it.
- **Close entries** leaves the guesses open only to renaming, until **Reopen entries**.
- **It broke!** announces the winners over the river and forbids every change to the guesses. **It was a false alarm** takes that back, and leaves the report and the closing as they were.
- **Find the best open guess** shows a newcomer where to stand. A click on the river tries any other minute.
- The pool is kept in your browser. **Share** copies a link that holds the pool as it is then, so later changes need a new link. It opens at the breakup, or else the report, or else the season's start.
- **A guess that's added from a link never reaches the organizer.** It stays in that neighbor's browser, and the page doesn't say so. They have to tell the organizer, who enters it.
- The last pool that **New pool** or a link replaced is kept too, and **Bring back** swaps it with the current one. Only one is kept, so you're told before another would drop it. To tell copies apart, a dialog gives the number of guesses in each pool that it opens, replaces or drops, and calls the dropped one the one kept earlier. The example is kept only while it holds a guess or a past breakup that isn't one of its made-up ones. A link holds only the current pool.
- **Undo** takes back any number of changes, including a new pool, an opened link or a swap, with what was kept before it, until you leave the page or another tab changes the pool.

## Pasting a list

- **Each line** that isn't blank has a name, a date and a time, as in "Di, April 6, 3:20 pm". The name ends at the line's first tab, or if it has none, at its first comma.
- **Dates and times** are written as for past breakups, but the time is required, and a missing year is the one that puts the day in the season. In both places, "3 pm" and "15:20:00" are times, and other seconds are refused.
- **A new name** adds a guess. One that's in the pool moves that guess, which keeps its spelling and color, or leaves it unchanged if the minute is the same. Anyone who isn't listed stays as they are. The page then empties the box and counts the three kinds, and one Undo takes back the whole list.
- **A list is taken whole or not at all,** and the order of its lines never changes whether it's taken, or who has which minute. It's refused for an unreadable line, a minute outside the season, a name that's blank, over 40 characters or listed twice, or a pool that would pass 300 guesses. The text then stays in the box, and the page gives the reason, with the line if one is at fault.
- **After a report,** a list is one change. It can't move anyone who was out before it, or add or move a guess to before the report, and whoever was out has to be out still once all of it is entered. So one line may move the guess that kept someone out, if another takes its place. A line that changes nothing is fine, even for someone who's out.

## Following the real thaw

- **The report** is a minute of the season. It replaces the last one, even with an earlier minute, and moves the clock there. It can't change while a breakup is recorded. A breakup before it is refused, and so is a season that would leave it outside.
- **The clock** never changes the report, who's out, or whether entries are closed. With no breakup, its heading is "The ice has held until" at the report, "If the ice holds until" after it, and "Looking back to" before it, where no new guess is offered. With no report, the season's first minute stands in for one in those headings.
- **A newcomer's advice** follows the clock, as the suggestion does. While the heading is "If the ice holds until", the form states that condition with the clock's minute, and the label on the river ends in "if the ice holds". The form then also gives the chosen minute's chance *as things stand*, which is its chance under the displayed estimate with the clock at the report, or with no report at the season's start. **Return the clock** takes it there.
- **A guess is out** if it's downstream with the clock at the report. It can then be renamed, but not moved or removed, and a move or removal that would bring it back is refused. So it stays out, unless the report is corrected or withdrawn, or Undo, a link or another pool replaces the whole. A guess can be added or moved only to the report's minute or later.
- **The report and the closing** can be undone, and are saved, shared and kept with their pool. A new pool has neither. Nor do older pools and links, which open with their clock where it was.
- **The standings** list those afloat by guess, and then the rest, latest guess first, until you sort by a column. With the clock at the breakup, they go by miss and then by guess, and equal misses share a place, as in 1, 1, 3.

## Its rules

The *open* minutes are those at which the ice could still go out. They run from the clock to the season's end, and once the clock reaches a recorded breakup, that's the only one.

| Rule | What's proved |
|-|-|
| Every minute belongs to its nearest guess, and exact ties are shared. | A person's minutes are exactly those of the season at which nobody is closer, and those who tie get equal shares. Their chance is their share of the open minutes, each counted by how likely the estimate makes it. Once anyone has guessed, the chances add up to 100%, before they're rounded for display. |
| A floe leaves only when its owner can no longer win. | A floe is afloat, with a chance above zero, exactly when its owner would win or tie at some open minute. A pool with a guess always has one afloat. The clock never sends away someone who could win if the ice outlasted the season. |
| The suggested guess is an unclaimed minute with the highest chance under the displayed estimate. | It's open, nobody has guessed it, and it can win. No unclaimed minute would do better, even one before the clock or outside the season. There's a suggestion whenever an unclaimed minute could win. A newcomer's chance is the one that they'd get by joining. |

The shares in a tie of more than 16 people are rounded down a little. The chances and the suggestion go by those shares, and the total is then only proved to be over 99.95% and at most 100%.

These are proved too:

- **A new guess** is accepted exactly when its name is neither blank nor taken, its minute is in the season and not before the report, the pool has room, entries are open, and no breakup is recorded.
- **Adding, changing or removing one guess** leaves the rest of the pool as it was, and a refusal changes nothing. An out-of-date copy of a guess can't be used to change or remove it.
- **A chance as things stand** is the one that the standings give the newcomer once they've joined and the clock is back at the report, wherever it was before.
- **A list** is taken whole or not at all. It's taken exactly when entries are open, no breakup is recorded, and it meets the rules under "Pasting a list" for names, the season, the 300 guesses and the report.
- **Once a list is taken,** everyone on it has the minute on their line. Old guesses keep their spellings and colors, those who aren't listed keep their minutes, and nothing else is added or changed.
- **The order of a list's lines** never changes whether it's taken, or who has which minute.
- **A guess is out** exactly when someone else is closer to every minute from the report on. With the clock at the report, those are just the floes that are downstream, unless the ice went out at that very minute.
- **A guess that's out** keeps its minute and stays out, unless the report is withdrawn or set earlier. The report stops a single move or removal only if the guess is out, would go before the report, or would bring another back.
- **While entries are closed,** no guess is added, moved or removed. While a breakup is recorded, none is renamed either, and the report can't change, wherever the clock is.
- **Moving the clock** changes nothing else. A breakup or a false alarm never changes the report, who's out, or whether entries are closed.
- **The guesses and past years** are never changed by a breakup or a new season. Entering or removing a past year changes only that year.
- **The next departure** names just the floes that would leave then, and nobody leaves sooner. If there's none, nobody leaves. In a replay, it's never after the breakup and never names a winner, and if the breakup is given as next, nobody leaves before it.
- **The standings** list everyone once, in the order given under "Following the real thaw". A miss is the distance from the guess to the breakup. A place is one more than the number of people who were closer, so first place goes to just those whom nobody beat.
- **Every pool is valid.** No two of its names match, none is blank, and no year has two past breakups. Its guesses, clock, report and breakup are in the season, and the breakup is never before the report.
- **A pool that's replaced or swapped** is kept whole, unless it's the example and every guess and past breakup in it is made up. A replacement drops the one that was kept before only if that's the one you were warned of.
- **Numbering an older pool's namesakes** keeps every guess at its minute and in its color, and leaves no name blank and no two that match.
- **The code in rules/** never panics, given an estimate of the pool's own season. Working out the standings and the suggestion always ends.

**What those proofs don't promise.**

- They're about guesses, not people. Until the breakup, any guess can be renamed, so someone who's out can come back under another name, or be given another's guess. Look-alikes that aren't listed under "Names" count as different people, as do a Latin and a Cyrillic e, or ' and `.
- Undo, a link, New pool and Bring back put a whole pool in place of yours. So they can bring back a guess that was out, or change the guesses after the closing or the breakup.

**Checked at run time.** A pool that's read from a link or from the browser's storage is refused whole unless it's valid. That an estimate is of the pool's season is checked on every call.

**Only tested.** The proofs cover rules/, state/shelf.stet and state/stored.stet, and the rest is left to tests:

- That the page gives the rules the current pool, the displayed estimate and the breakup's minute, and shows what they answer. One test compares the page with the rules after each of a series of generated steps.
- Reading names, dates and times from what you type or paste, and choosing a missing year. The proofs about a list begin once its lines have been read.
- A list's three counts, and the reason, the line and the names that a refusal gives.
- The historical estimate's shape, which is compared with a slow model, as the chances and the suggestion also are. So the limit of a tenth of a point is only tested, on drawn seasons and records, by a bound that covers any guesses and any clock. All that's proved of it is that it makes no minute of the season impossible.
- That every pool which used to open still does, and which of its names get which numbers.
- Which spellings count as one name, and which of several equally good minutes is suggested.
- The clock's headings, that the form puts its "if" on every other chance, when the forms and the suggestion are offered, and the minute at which a link opens.
- Telling the example from a real pool, and its made-up guesses and breakups from yours, showing the warning before a kept pool is dropped, and carrying the record into a new pool, with its own warning.
- Writing percentages and sentences, the picture and its colors, the table, the announcement, the forms, Undo, saving, two tabs at once, and sharing. A panic in the page's own code isn't ruled out.

The look, the drifting and the confetti were checked by eye.

## Choices where the brief is silent

- **The season** is the days that the organizer sets, 184 at most. The chances assume that the ice goes out within it. If it doesn't, lengthen the season and then record the breakup.
- **The clock** shows how things stand if the ice holds through every earlier minute. Its own minute is still open, as the report's is. It moves only when someone moves it, and can be wound back. A replay's floes and chances don't look ahead, but its news gives no departure that's after the breakup. Undoing a change to the report puts the clock back where it was then.
- **Who's out** doesn't depend on the breakup. If the ice is said to go out at the report's very minute, a false alarm still refloats those who could win later. With no report, nobody is out. A trial minute before the report gets no chance, since it can't be taken.
- **Entries** can't be closed or reopened while a breakup is recorded.
- **The announcement** shows while the clock is at the breakup, and the page scrolls to it. If dozens tie for a place, their names scroll inside it.
- **A link to your own pool,** as Share would copy it now, only moves the clock. One to the kept pool brings that back, and drops nothing.
- **Minutes** are as a clock on the bank shows them, with no time zones or daylight saving.
- **Names** match if they differ only in case, in the spaces at their ends, in the length or kind of a run of spaces, in ’ or ‘ for ', in whether an accent was typed apart from its letter, or in zero-width characters. Those are the ones that Unicode calls default ignorable, such as joiners, soft hyphens and direction marks, apart from the Hangul fillers. A name with nothing but spaces and zero-width characters is blank. Other look-alikes stay different.
- **An older pool or link** whose names now match, or are now blank, opens with every guess. The namesake that joined first keeps its name, and the others get a number, as in "Old Gus (2)". A blank name becomes "Unnamed (1)". A name is cut if its number would take it past 40 characters.
- **Guesses** need names that don't match, but may share a minute, which splits the floe. There can be 300. One can be added during the thaw until entries are closed, but not while a breakup is recorded, even in a replay. The breakup itself can still be corrected. A tie among more than 16 people is rounded down, by less than 1/720,720 of a minute each.
- **In a list,** a name's 40 characters are Unicode code points, not counting spaces around it. Lines are numbered as in the box, blank ones included, and a line that can't be read is reported before any other fault. New guesses get their colors in the order of their lines. The box keeps its text while it isn't offered, until the page is reloaded, and the counts go when you type there or the guesses change.
- **History** puts a bell curve on each past date, whose width is the blur. The whole bells get equal parts of 98%, and 2% is spread evenly over the season. What lies outside the season is then dropped, and the rest is scaled to 100%. So the pull of a breakup outside the season fades with its distance, and one that's more than five blurs away doesn't count. One with no time counts as noon. Before it's rounded for display, every chance by history is within a tenth of a point of this rule, wherever the clock is.
- **The record** has one breakup for each calendar year, so a river that broke in both January and December of a year can keep only one of them. When keeping the record would replace an entry with this pool's own breakup, New pool names both first.
- **The best guess** is often one minute from someone else's. Among equal chances, it's the likelier minute, and then the one farthest from its neighbors.
- **Tabs** share one pool. A change in one, even to the clock, stops a running thaw in the others and empties their Undo. A dialog refuses to save a guess or settings that another tab has changed since it opened. If another tab changes which pool a replacement would drop, you're asked again.
- **The example** is labeled as made up while it has its river's name, and either one of its guesses or a record that's all made up. The label doesn't say whether it's kept: a made-up guess that you've moved or renamed is yours, while a removal, the clock, a report or a breakup doesn't make it worth keeping. The pool that follows it is for the coming spring.
- **A link that breaks a rule** is reported as damaged, and isn't mended, apart from those older names. Its past breakups also have to be newest first, as the page writes them. If such a pool is already saved, the page says that it can't be read, and at the next save keeps its text in the browser's storage as `pool.unread`. The kept pool is still offered then, and a kept pool that breaks a rule just isn't offered.
- **A floe's area** shows its chance only roughly, since cracks and chipped corners take some, and a tiny floe, or a thin strip of a shared one, is drawn large enough to see. By time, the ice fills at least a third of the river's breadth. By history, a floe swells or shrinks as its chance does, but it can't outgrow the river, so its area may understate a large change: it can only about double. In a crowd, some flags lose their names until you zoom in. Flags that have gone leave their room to those afloat.

## Limits

- **A link is only a copy.** Nothing that's done in it, by anyone, changes the organizer's pool.
- **A time with no am or pm** is read on a 24-hour clock, without asking, so "3:20" is in the morning.
- **A list gives counts, and not names.** A line with someone's old name, after a rename, adds a second guess. So does "1. Bo", "- Bo" or a Bo in quotation marks.
- **Renaming is free** until a breakup is recorded, even after a report or the closing, so two people's names can be swapped.
- **Renaming the example's river** takes its label away, but leaves its made-up guesses and record, which then count as real.
- **"It broke!" proposes the clock's minute,** and not the present. It takes any minute of the season from the report on, even one that's still to come.
- **A dialog doesn't notice that another tab has swapped the pool.** "It broke!" or "Still holding" is then recorded on the pool that's current when you save it.
- **A past breakup goes without a warning** when another is entered for its calendar year. A double click on its Remove button removes the next one too, and each takes its own Undo.
- **Daylight saving doesn't count,** so a miss that spans a change of the clocks is an hour off the time that really passed. That can decide who wins.
- **A winner's flag may not be readable.** On a phone the announcement can cover it, and when six or more share a minute, some flags stay blank at any zoom. The announcement and the standings still name every winner.

## The code

In site/src, rules/ has the rules and their claims, state/ has the vars and the rules for keeping and reading pools, river/ draws the picture, and panels/ has the controls.

It uses Stet's look, data_table, dialog, toasts, tooltips, icons and undo. It leaves out extra/zoomable, which would enlarge the names along with the ice. Here zooming stretches only time, so that crowded names come apart.
