# Reviews

## 2027-01-08, of d0d48c1

**I found no bug.** The cases under "For the owner" follow the tickets and README.md, but could hurt someone.

### What I tried

All of it was on the built page, in Chromium.

- About 7,800 random steps against a separate model: lists, moves, removals, reports, closing, breakups and Undo, with many ties, and seasons over New Year and Feb 29. The guesses, counts, chances, places, who's out and 334 suggestions all agreed.
- About 40 odd lines in a list: spellings of dates and times, the season's edges, huge numbers, a header row, accents, emoji and markup. Past breakups in the years 0 and 9999.
- Replacing a pool and getting it back, an old link, a link during a running thaw, ten damaged links, two tabs, full storage, and sorting and paging the table across the finish.
- 300 guesses with 40-character names, over 184 days, with 334 past breakups. No step took over 1.5 s, even with everyone on one minute. A tie of 17 showed the right chances and places.

### For the owner

The worst is first. The creek is the tickets' pool for Apr 1 to 10, 2027, where Ada, Bo and Cy guess the midnights that begin Apr 2, 4 and 8.

1. **Should the example be kept once it holds real guesses?** On a first visit, I removed all nine made-up guesses and pasted 40 of my own. "Start your own" said only "This replaces the made-up example, which isn't kept", and after a reload the 40 were gone. "Bring back" gives no warning at all: from the creek, open a link to the example, paste 40 guesses, press "Bring back Creek" and reload, and they're gone too.
2. **Should names that look the same be one name?** With "Old Gus" in the creek in Ada's place, "Old  Gus, Apr 6, 12 am" (two spaces) gives "1 added", not "1 moved". The table then has two rows that both read "Old Gus", with 20.0% each. It also lets him back in after a report has put him out. A no-break space, or ’ for ' in "O'Neil", adds a second guess too, and a name that's just a zero-width space isn't refused as blank.
3. **Should a time with no am or pm be asked about?** "Di, Apr 6, 3:20" is taken as 3:20 am, and the page says only "1 added". On a handwritten sheet it may well mean the afternoon.
4. **Should a renamed example keep its made-up record?** Rename its river in Settings, and the "made-up" label goes. The chances by history are then said to be "judging by 24 past breakups", all of them invented.
5. **Should a dialog notice that its pool was swapped?** Open "It broke!" on the creek in one tab, press "Bring back" in another, and then "Name the winner" in the first. The breakup is recorded on the pool that was brought back, with no warning.
6. **Should renaming be free after a report?** With the creek reported at Apr 9, 12:00 am and entries closed, three renames swap Ada's and Cy's names, and the news is "Only Ada can win now." With entries open, renaming Ada after she's out lets her guess again.
7. **Should daylight saving count?** US clocks go forward on Mar 14, 2027. Ada guesses Mar 13, 11 pm, Bo guesses Mar 14, 7:30 am, and the ice goes out at 3:30 am. Bo wins, off by 4h against 4h 30m, though Ada was really off by 3h 30m.
8. **Must every winner's flag be readable?** At 390 by 800, the announcement hides Cy's flag in the last ticket's case 7. When six people share a minute, the sixth flag is blank at full zoom, and at the finish.

## 2027-01-08, of 7246177

A second review, which looked where the first didn't. **I found one small bug.**

### The bug

**Late in the thaw, a chance by history can be a point off, and show the wrong favorite.**

- **Input:** Start a pool for Mar 1 to Aug 25, 2027, where Bo guesses Apr 26, 12:00 am and Cy guesses May 20, 12:00 am. Enter one past breakup, April 26, 2026, and set the blur to 1. Report "Still holding" on Apr 28 at 6:45 pm.
- **The right answer:** By history, Bo has 49.4% and Cy 50.6%. That's what the rule in README.md and on the page gives: the whole bell gets 98%, 2% is spread evenly, and the minutes before the clock don't count. README.md doesn't say that the estimate is rough.
- **What the page did:** It gave Bo 50.5% and Cy 49.5%.

That's the worst that I saw. With a blur of 3 and a report of May 3, 12:00 am, Bo gets 55.6% for 55.2%. With a blur of 1, a season that ends on May 31 and a report of Apr 29, 12:00 am, he gets 60.9% for 60.7%. Who's out and who wins aren't affected.

### What I tried

All of it was on the built page, in Chromium.

- 260 random pools at three widths, with random records, blurs and clocks. I compared the chances by history with README.md's rule, worked out separately, and measured the floes. Each swelled or shrank as its chance did, wherever that changed by over 3% of itself, and its figure matched the table's.
- Typing dates key by key, dragging the clock past a breakup, clicking the river at each zoom, double clicks on eleven buttons, and sorting by five columns.
- "Now" and "Still holding" in four time zones, and seasons of one day, over New Year 1970 and in 9999.
- Share from one browser to another, several links in a row, the Back button, a frozen tab, blocked storage, and an unreadable pool beside a kept one.
- 35 lines of guesses and past breakups, many as spreadsheets and numbered lists write them.
- The finish at 320 by 568, 844 by 390 and 768 by 1024. A thaw of 300 guesses over 184 days, with the best guess showing, took its usual 30 s.

### For the owner

These follow the tickets and README.md, but could hurt someone. The worst is first, and the numbers go on from the first review's.

9. **Should the page say that a link is only a copy?** A neighbor opens the creek's link, presses "Find the best open guess", and adds Di. Di gets a floe and a row, and nothing says that the organizer will never see it. The organizer's pool still has three guesses.
10. **Should the warning tell two copies of one pool apart?** With 40 guesses in the creek, I opened an old link that had 10, and then one that had 20. The second said "It replaces the pool for Creek, which is kept so that you can bring it back. Only one replaced pool is kept, so Creek will be dropped", and gave the season, which all three share. After "Open it", only Undo had the 40, and a reload would end that.
11. **Should a newcomer be advised by a clock that's only looking?** Run the creek's thaw to its end and reload. The best open guess is then Apr 10, 11:59 pm, at "100% by time", and it can be added. It really has 15.0%, where Apr 8, 12:01 am has 30.0%. Of Apr 5, 12:00 pm, the form says "That minute can no longer win", though there's no report. Only the clock's heading says "If".
12. **Should "It broke!" propose the present, as "Still holding" does?** On Apr 7 at 2:00 pm, with the creek reported at Apr 4, 6:00 am, it proposes that old minute, and "Name the winner" gives Bo the win that's Cy's. After the thaw has been run, it proposes Apr 10, 11:59 pm, and takes it, though that's still to come.
13. **Should a list say whom it added?** Paste the creek's three guesses, rename Cy to Cyrus, and paste the same sheet again. It says "1 added", and Cyrus now splits his 50.0% with Cy. "1. Bo", "- Bo" and a CSV file's `"Bo"` each add a second Bo too.
14. **Should the page say when a past breakup goes?** With Jan 20, 2026 on record, entering "Dec 28, 2026" drops January without naming it, though New pool warns of that very case. A double click on "Remove 2026" removes 2025 too, and one Undo brings back only 2025.
