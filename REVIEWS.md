# Reviews

## 2027-01-09, at 5449e54
**No bug found.** All of this was tried on the built server:
- About 380 random histories of 140 steps, against a separate model of README.md's rules. They mixed
  knocks, moved references, hidden markers, discards, replacements, walls, stages, levels, retiring
  and restarts. The figures agreed, except that an acceleration exactly between two hundredths may
  round either way.
- Years 0 and 9999, times a microsecond apart, a leap second, the largest heights, the longest names
  and line, CRLF, a line cut short, wrong tokens and roles, and 500 silent strangers.
- Two instruments and two engineers at once, through 12 kills and stops. No acknowledged round or
  discard was lost or doubled.
- Data files that were cut short, removed, corrupted, linked, shared or replaced while in use. The
  server refused to start, said `ERR down`, or answered as before.
- Data from the first build and from the one before alert levels, with discards after the upgrade.
- The largest site, 15,000 rounds of 100 markers, and both sides of `DISCARD`'s reach. The slowest
  request was the largest site's `REPORT`, at 12 s.

### For the owner to decide
These follow the written rules, but could hurt a user. The worst are first. The site is the one in
the tickets: R1 to R3 at 0, `BUILDING b settlement=25 rate=4 tilt=2` and `WALL north A@0 B@10`. Dn
is midnight on day n of 2026, and a point reads 0 unless the case says otherwise.

1. **A gap in the readings silences the forecast for a week.** With `days=14`, A and B read 0 on
   days 1 and 101, and then sink 3 mm a day. Day 107 is `safe`, with `settlement=18.00 trend=0.17
   due=41`, though the limit is under three days off. The first alert is on day 108, with `due=1`.
   The 100-day step counts in full. Should only its last part count?
2. **One mistaken `DISCARD` can erase real movement for good.** A reads 0 and -30 on days 1 and 2,
   which is `exceeded`. After `DISCARD A D1`, `STATUS` is `safe`, with `settlement=0.00`. It's the
   same for a new marker's first reading. Should a discard that clears a limit need confirming?
3. **A discard beside a neighbor's replacement can erase a tilt that both ends still show.** A reads
   0, -24 and -24 on days 1 to 3, and B is replaced at D3, so north is over its limit at
   `tilt=-2.40`. After `DISCARD A D2`, A still has `settlement=24.00` and B `0.00`, but north has
   `tilt=0.00`. README.md's warning doesn't say that the replacement may be another marker's.
4. **Movement while a marker is missing is never counted, and `STATUS` doesn't say so.** A is read
   on days 1 and 2, and replaced at D3. On day 30, B has sunk 24 mm. The round is `safe`, A has
   `settlement=0.00`, and north has `tilt=0.00`. Should such a span be flagged for a survey by hand?
5. **A mistaken `REPLACE` can't be seen until it has hidden something.** After days 1 and 2, neither
   `REPORT` nor `STATUS` shows `REPLACE A D5`. A then reads -30 on day 5, which is `safe`.
6. **References that sink together hide as much settlement.** If all three and both markers sink 30
   mm, the round is `safe`. Three of seven are enough, if a knock had marked R5 to R7 as `moved`
   and R6 and R7 are then hidden: with R1 to R3 and both markers down 6 mm, the round is `safe`,
   with `settlement=0.00`, and blames R4 and R5.
7. **One bad reading loses the whole round, and only the instrument is told.** A round with `A=-30`
   is refused if it also reads B twice, or has `B=0.005`. `STATUS` stays `safe` until it goes stale,
   and nothing shows the engineer that a round was refused.
8. **`REPORT` can miss a limit that was exceeded.** A has settled 15 mm, and the limit is lowered to
   10 while it's unread. The next round is `exceeded`, but `REPORT` has no `exceeded` line.
9. **A bump that's undone within a round moves every marker read meanwhile.** With A and B both 20
   mm up between references that agree, the round is `exceeded`. Each needs its own `DISCARD`.
