# Reviews

## 2027-01-08, of d0d48c1

**I found no bug.** The cases under "For the owner" follow the tickets and README.md, but could hurt someone.

### What I tried

All of it was on the built page, in Chromium.

- About 7,800 random steps against a separate model: lists, moves, removals, reports, closing, breakups and Undo, with many ties, and seasons over New Year and Feb 29. The guesses, counts, chances, places, who's out and 334 suggestions all agreed.
- About 40 odd lines in a list: spellings of dates and times, the season's edges, huge numbers, a header row, accents, emoji and markup. Past breakups in the years 0 and 9999.
- Replacing a pool and getting it back, an old link, a link during a running thaw, ten damaged links, two tabs, full storage, and sorting and paging the table across the finish.
- 300 guesses with 40-character names, over 184 days, with 334 past breakups. No step took over 1.5 s, even with everyone on one minute. A tie of 17 showed the right chances and places.

### For the owner

The worst is first. The creek is the tickets' pool for Apr 1 to 10, 2027, where Ada, Bo and Cy guess the midnights that begin Apr 2, 4 and 8.

1. **Should the example be kept once it holds real guesses?** On a first visit, I removed all nine made-up guesses and pasted 40 of my own. "Start your own" said only "This replaces the made-up example, which isn't kept", and after a reload the 40 were gone. "Bring back" gives no warning at all: from the creek, open a link to the example, paste 40 guesses, press "Bring back Creek" and reload, and they're gone too.
2. **Should names that look the same be one name?** With "Old Gus" in the creek in Ada's place, "Old  Gus, Apr 6, 12 am" (two spaces) gives "1 added", not "1 moved". The table then has two rows that both read "Old Gus", with 20.0% each. It also lets him back in after a report has put him out. A no-break space, or ’ for ' in "O'Neil", adds a second guess too, and a name that's just a zero-width space isn't refused as blank.
3. **Should a time with no am or pm be asked about?** "Di, Apr 6, 3:20" is taken as 3:20 am, and the page says only "1 added". On a handwritten sheet it may well mean the afternoon.
4. **Should a renamed example keep its made-up record?** Rename its river in Settings, and the "made-up" label goes. The chances by history are then said to be "judging by 24 past breakups", all of them invented.
5. **Should a dialog notice that its pool was swapped?** Open "It broke!" on the creek in one tab, press "Bring back" in another, and then "Name the winner" in the first. The breakup is recorded on the pool that was brought back, with no warning.
6. **Should renaming be free after a report?** With the creek reported at Apr 9, 12:00 am and entries closed, three renames swap Ada's and Cy's names, and the news is "Only Ada can win now." With entries open, renaming Ada after she's out lets her guess again.
7. **Should daylight saving count?** US clocks go forward on Mar 14, 2027. Ada guesses Mar 13, 11 pm, Bo guesses Mar 14, 7:30 am, and the ice goes out at 3:30 am. Bo wins, off by 4h against 4h 30m, though Ada was really off by 3h 30m.
8. **Must every winner's flag be readable?** At 390 by 800, the announcement hides Cy's flag in the last ticket's case 7. When six people share a minute, the sixth flag is blank at full zoom, and at the finish.
