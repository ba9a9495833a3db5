# The Ice Breakup Pool

Every spring, neighbors guess the minute when their river's ice will go out, and the closest guess wins. This page is for the organizer of such a pool. It draws each guess as a floe that covers the minutes when it would win, and gives everyone's chances as the thaw goes on.

To start it, run this in the project's folder, and open http://127.0.0.1:8080.

    stet run --watch

The pool is kept in your browser, and neighbors see it through a link that's only a copy. **A guess that's added from a link never reaches the organizer.** It stays in that neighbor's browser, and the page doesn't say so. They have to tell you their guess, and you enter it.

The page is written in Stet, whose pages are experimental, and it has only been tried in Chromium.

## Running a pool

1. A first visit shows a made-up example. Press **Start your own**, name the river "Creek", and make its days April 1 to April 10, 2027. Then press **Start the pool**.
2. Put your sign-up sheet in the box under **Paste a list**, and press **Enter these guesses**. By time, Ada has 20.0%, Bo has 30.0% and Cy has 50.0%.

   ```
   Ada, Apr 2, 12 am
   Bo, Apr 4, 12 am
   Cy, Apr 8, 12 am
   ```

3. Under **Add past breakups**, type "April 4, 2020" and press **Add to the record**. Leave the blur at 3 days. By history, they have 21.6%, 44.0% and 34.4%.
4. Press **Find the best open guess** to show a newcomer where to stand. By time, it's Apr 8, 12:01 am, with 30.0%. You needn't add it.
5. Press **Size by history** to swell the likely floes and shrink the rest. Press **Share** to copy a link for your neighbors.
6. Suppose that the ice is still there on April 4, 2027, at 6:00 am. Press **Still holding**, enter that minute, and press **Save the report**. Ada's floe goes downstream. Bo has 25.9% by time and 42.9% by history, and Cy has 74.1% and 57.1%.
7. The ice goes out on April 5 at 12:00 pm. Press **It broke!**, enter that minute, and press **Name the winner**. Bo wins, off by 1d 12h. Cy is second, off by 2d 12h, and Ada is third, off by 3d 12h.

## What is proved, and what is only tested

### Proved

The page has three main rules. They speak of the *open* minutes, at which the ice could still go out. Those run from the page's clock to the season's end, and once the clock reaches a recorded breakup, that's the only one.

- **Every minute belongs to its nearest guess, and exact ties are shared.** A person's minutes are exactly those of the season at which nobody is closer, and those who tie get equal shares. Their chance is their share of the open minutes, each counted by how likely the estimate makes it. Once anyone has guessed, the chances add up to 100%, before they're rounded for display.
- **A floe leaves only when its owner can no longer win.** It's afloat, with a chance above zero, exactly when its owner would win or tie at some open minute. A pool with a guess always has one afloat. The clock never sends away someone who could win if the ice outlasted the season.
- **The suggested guess is an unclaimed minute with the highest chance under the displayed estimate.** It's open, and it can win. No unclaimed minute would do better, even one before the clock or outside the season. There's a suggestion whenever an unclaimed minute could win.

In a tie of more than 16 people, each share is rounded down, by less than 1/720,720 of a minute. The chances and the suggestion go by those shares, and the total is then only proved to be over 99.95% and at most 100%.

Every pool is proved to be valid. No two of its names match, none is blank, and no year has two past breakups. Its guesses, clock, report and breakup are in the season, and the breakup is never before the report. The code in rules/ never panics, given an estimate of the pool's own season, and working out the standings and the suggestion always ends.

The proofs also cover which guesses and lists are taken, who's out, the places, and which pool is kept. Those rules are listed by subject below, where an item is proved as far as its mark, **(proved)**.

The proofs are about guesses, and not people, so they don't stop someone from coming back under another name. They're also about changes to one pool. Undo, a link, New pool and Bring back put a whole pool in place of yours, so they can bring back a guess that was out, or change the guesses after the closing or the breakup.

### Checked as the page runs

A pool that's read from a link or from the browser's storage is refused whole unless it's valid. That an estimate is of the pool's season is checked on every call.

### Only tested

The proofs cover rules/, state/shelf.stet and state/stored.stet. Whatever isn't marked below is at most tested, and so is the following.

- The page gives the rules the current pool, the displayed estimate and the breakup's minute, and shows what they answer. One test compares the page with the rules after each of a series of generated steps.
- What you type or paste is read rightly, and the right spellings count as one name. The proofs about a list begin once its lines have been read.
- A refusal gives the right reason, line and names.
- The historical estimate has the right shape. It's compared with a slow model, as the chances and the suggestion also are. Its limit of a tenth of a point is tested on drawn seasons and records, by a bound that covers any guesses and any clock. All that's proved of it is that it makes no minute of the season impossible.
- The page tells the example from a real pool, and made-up entries from yours. It shows its warning before it drops a kept pool.
- The sentences, percentages, picture, table and forms are right, as are Undo, saving, sharing and two tabs at once. A panic in the page's own code isn't ruled out.

The look, the drifting and the confetti were checked by eye.

## The rules and limits

### The season and its minutes

- The season is the days that the organizer sets, 184 at most. The chances assume that the ice goes out within it. If it doesn't, lengthen the season in **Settings**, and then record the breakup.
- A new season has to hold every guess, the report and the breakup, and never changes the guesses or the past breakups. **(proved)**
- Minutes are as a clock on the bank shows them, with no time zones or daylight saving. So a miss that spans a change of the clocks is an hour off the time that really passed, which can decide who wins.
- In a list or a past breakup, "3 pm" and "15:20:00" are times, and seconds other than 00 are refused. A time with no am or pm is read on a 24-hour clock, without asking, so "3:20" is in the morning.

### Names

- Two names match if they differ only in case, in the spaces at their ends, in the length or kind of a run of spaces, in ’ or ‘ for ', in whether an accent was typed apart from its letter, or in zero-width characters. Those are the ones that Unicode calls default ignorable, such as joiners, soft hyphens and direction marks, apart from the Hangul fillers. Other look-alikes are different people, such as a Latin and a Cyrillic e, or ' and `.
- A name with nothing but spaces and zero-width characters is blank.
- The forms and lists take names of up to 40 characters. A list counts Unicode code points, without the spaces around the name.
- Any guess can be renamed until a breakup is recorded, even after a report or the closing. So two people's names can be swapped, and someone who's out can be given another's guess, or guess again.
- In an older pool or link, some names may now match or be blank. Numbering them keeps every guess at its minute and in its color, and leaves no name blank and no two that match. **(proved)** Every pool that used to open still does. The namesake who joined first keeps the name, and the others get a number, as in "Old Gus (2)". A blank name becomes "Unnamed (1)", and a name is cut if its number would take it past 40 characters.

### Guesses

- A new guess is accepted exactly when its name is neither blank nor taken, its minute is in the season and not before the report, the pool has fewer than 300 guesses, entries are open, and no breakup is recorded. **(proved)** So one can be added during the thaw, and people may share a minute, which splits the floe.
- Adding, changing or removing one guess leaves the rest of the pool as it was, and a refusal changes nothing. An out-of-date copy of a guess can't be used to change or remove it. **(proved)**
- From **Close entries** until **Reopen entries**, a guess can be renamed, but none is added, moved or removed. **(proved)**

### Lists

- **Paste a list** is offered wherever the form for a guess is. The box keeps its text while it isn't offered, until the page is reloaded.
- Each line that isn't blank has a name, a date and a time, as in "Di, April 6, 3:20 pm". The name ends at the line's first tab, or if it has none, at its first comma. The date and time are written as for past breakups, but the time is required, and a missing year is the one that puts the day in the season.
- A new name adds a guess. One that's in the pool moves that guess, which keeps its spelling and color, or leaves it unchanged if the minute is the same. Anyone who isn't listed stays as they are, and nothing else changes. **(proved)** New guesses get their colors in the order of their lines.
- A list is taken whole or not at all, and the order of its lines never changes whether it's taken, or who has which minute. It's taken exactly when entries are open, no breakup is recorded, every minute is in the season, no name is blank, too long or listed twice, the pool won't pass 300 guesses, and it meets the next rule. **(proved)**
- After a report, a list counts as one change. It can't move anyone who was out before it, or add or move a guess to before the report, and whoever was out has to be out still once all of it is entered. So one line may move the guess that kept someone out, if another takes its place. A line that changes nothing is fine, even for someone who's out. **(proved)**
- When a list is refused, its text stays in the box, and the page gives the reason, with the line if one is at fault. Lines are numbered as in the box, blank ones included. A line that can't be read refuses the list too, and is reported before any other fault.
- When a list is taken, the page empties the box, and one Undo takes back all of it. The page counts the guesses that were added, moved and unchanged, until you type in the box or the guesses change.
- Those counts don't name anyone, so a second guess is easy to miss. A line with someone's old name, after a rename, adds one. So does "1. Bo", "- Bo" or a Bo in quotation marks.

### The clock

- Moving the clock changes nothing else, such as the report or who's out. **(proved)**
- The clock shows how things stand if the ice holds through every earlier minute. Its own minute is still open. It moves only when someone moves it, and can be wound back. Drag it, or press **Run the thaw**, and beaten floes drift downstream. **Back to the report** returns it.
- With no breakup, its heading is "The ice has held until" at the report, "If the ice holds until" after it, and "Looking back to" before it, where no new guess is offered. With no report, the season's first minute stands in for one in those headings.
- The next departure names just the floes that would leave then, and nobody leaves sooner. If there's none, nobody leaves. In a replay, it's never after the breakup and never names a winner, and if the breakup is given as next, nobody leaves before it. **(proved)** A replay's floes and chances don't look ahead.
- The standings list everyone once. Those afloat come first, by their guesses, and then the rest, latest guess first. **(proved)** You can sort them by a column instead.

### The report, and who's out

- The report, which **Still holding** records, is a minute of the season until which the ice has really held. That minute itself is still open. A report replaces the last one, even with an earlier minute, and moves the clock there. **Withdraw the report** leaves none. **(proved)**
- A guess is out exactly when someone else is closer to every minute from the report on, and with no report, nobody is out. With the clock at the report, those are just the floes that are downstream, unless the ice went out at that very minute. **(proved)** If it did, a false alarm still refloats those who could win later.
- A guess that's out keeps its minute and stays out, unless the report is withdrawn or set earlier. The report stops a single move or removal just if the guess is out, would go before the report, or would bring another back. **(proved)**
- The report and the closing can be undone, and are saved, shared and kept with their pool. Undoing a change to the report puts the clock back where it was then. A new pool has neither, and nor do older pools and links.

### The breakup and the winners

- **It broke!** takes any minute of the season from the report on, and can correct a breakup that's already recorded. **(proved)** It proposes the clock's minute, and not the present, and it even takes a minute that's still to come.
- While a breakup is recorded, no guess is added, moved, removed or renamed, the report can't change, and entries can't be closed or reopened. That holds wherever the clock is, so in a replay too. **(proved)**
- **It was a false alarm** takes the breakup back. Neither it nor the breakup changes the guesses, the past breakups, the report, who's out, or the closing. **(proved)**
- At the breakup, the standings go by miss and then by guess. A miss is the distance from the guess to the breakup. A place is one more than the number of people who were closer, as in 1, 1, 3, so first place goes to just those whom nobody beat. **(proved)**
- The winners are announced over the river while the clock is at the breakup, and the page scrolls there. If dozens tie for a place, their names scroll inside the announcement. It orders tied winners by guess, while the result's card orders them as they joined.

### Past breakups, and chances by history

- **Size by time** gives each floe its share of the season. **Size by history** puts a bell curve on each past date, whose width is the blur. A breakup with no time counts as noon.
- The whole bells get equal parts of 98%, and 2% is spread evenly over the season. What lies outside the season is then dropped, and the rest is scaled to 100%. So the pull of a breakup outside the season fades with its distance, and one that's more than five blurs away doesn't count. Before it's rounded for display, every chance by history is within a tenth of a point of this rule, wherever the clock is.
- Entering or removing a past breakup changes only that year. **(proved)**
- The record has one breakup for each calendar year, so a river that broke in both January and December of a year can keep only one of them. Entering the second drops the first without a warning. A double click on a Remove button removes the next breakup too, and each takes its own Undo.
- **New pool** can keep the record and the blur, and then adds this pool's own breakup. If that would replace an entry, it names both first.

### Advice for a newcomer

- A newcomer's chance is the one that they'd get by joining. **(proved)** A click on the river tries any minute, but one before the report gets no chance, since it can't be taken.
- The best guess is often one minute from someone else's. Among equal chances, it's the likelier minute, and then the one farthest from its neighbors.
- The advice and the suggestion follow the clock. While its heading is "If the ice holds until", the form states that condition with the clock's minute, and the label on the river ends in "if the ice holds". The form then also gives the minute's chance *as things stand*, under the displayed estimate.
- A chance as things stand is the one that the standings give the newcomer once they've joined and the clock is back at the report, or with no report at the season's start. **(proved)** **Return the clock** takes it there.

### Links

- **Share** copies a link that holds the current pool as it is then, so later changes need a new link. Nothing that's done in that copy changes the organizer's pool.
- A link opens at the breakup, or else the report, or else the season's start. An older pool or link opens with its clock where it was.
- A link to your own pool, as Share would copy it now, only moves the clock. One to the kept pool brings that back, and drops nothing.
- A link that breaks a rule is reported as damaged, and isn't mended, apart from its older names. Its past breakups also have to be newest first, as the page writes them.

### The kept pool and the example

- When **New pool** or a link replaces your pool, it's kept whole, and **Bring back** swaps it with the current one. The one exception is the example, while every guess and past breakup in it is made up. Only one pool is kept, and a replacement drops the one that was kept before only if that's the one you were warned of. **(proved)**
- To tell copies apart, a dialog gives the number of guesses in each pool that it opens, replaces or drops, and calls the dropped one the one kept earlier.
- A made-up guess that you've moved or renamed counts as yours, so the example is then kept. A removal, the clock, a report or a breakup doesn't make it worth keeping. The pool that follows the example is for the coming spring.
- The example is labeled as made up while it has its river's name, and either one of its guesses or a record that's all made up. The label doesn't say whether it's kept. Renaming the river takes the label away, but leaves the made-up guesses and record, which then count as real.

### Undo, tabs and storage

- **Undo** takes back any number of changes, until you leave the page or another tab changes the pool. That includes a new pool, an opened link or a swap, with what was kept before it.
- Tabs share one pool. A change in one, even to the clock, stops a running thaw in the others and empties their Undo.
- A dialog refuses to save a guess or settings that another tab has changed since it opened. If another tab changes which pool a replacement would drop, you're asked again.
- "It broke!" and "Still holding" don't notice that another tab has swapped the pool. They're recorded on the pool that's current when you save them.
- If the saved pool breaks a rule, the page says that it can't be read, and at the next save keeps its text in the browser's storage as `pool.unread`. The kept pool is still offered then. A kept pool that breaks a rule just isn't offered.

### The picture

- A floe's area shows its chance only roughly. Cracks and chipped corners take some, and a tiny floe, or a thin strip of a shared one, is drawn large enough to see.
- By time, the ice fills at least a third of the river's breadth. By history, a floe swells or shrinks as its chance does. It can only about double before it fills the river, so its area may understate a large change.
- In a crowd, some flags lose their names until you zoom in. Flags that have gone leave their room to those afloat.
- A winner's flag may not be readable. On a phone the announcement can cover it, and when six or more share a minute, some flags stay blank at any zoom. The announcement and the standings still name every winner.

## The code

    stet test       # runs the tests, some of them in Chromium
    stet prove      # proves the claims
    stet release    # writes the site to site/dist

The program is in site/src, and each file's tests are beside it.

- rules/ has the rules and their claims. pool.stet says what's always true of a pool, and pool/ has a file for each way of changing one.
- readers/ turns what people type into minutes, guesses and past breakups.
- state/ has the vars, and the rules for keeping and reading pools.
- river/ draws the picture, and panels/ has the controls. words.stet and warnings.stet have the wording that they share.
- The page tests take their pools from creek.tests and their steps from helpers.tests, and worked_example.tests follows "Running a pool". The rules' tests have rules/samples.tests.

Keep spec functions and slow models apart from the code that they check, however alike they look.

The page uses Stet's look, data_table, dialog, toasts, tooltips, icons and undo. It leaves out extra/zoomable, which would enlarge the names along with the ice. Here zooming stretches only time, so that crowded names come apart.
