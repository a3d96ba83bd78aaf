# Reviews
The owner has settled all 18 gaps below. The rules have changed for 1, 10, 11 and 13, and for the
marker that's read twice in 7. The rest stand, and README.md has today's rules.

## 2027-01-09, at 5449e54
**No bug found.** All of this was tried on the built server:
- About 380 random histories of 140 steps, against a separate model of README.md's rules. They mixed
  knocks, moved references, hidden markers, discards, replacements, walls, stages, levels, retiring
  and restarts. The figures agreed, except that an acceleration exactly between two hundredths may
  round either way.
- Years 0 and 9999, times a microsecond apart, a leap second, the largest heights, the longest names
  and line, CRLF, a line cut short, wrong tokens and roles, and 500 silent strangers.
- Two instruments and two engineers at once, through 12 kills and stops. No acknowledged round or
  discard was lost or doubled.
- Data files that were cut short, removed, corrupted, linked, shared or replaced while in use. The
  server refused to start, said `ERR down`, or answered as before.
- Data from the first build and from the one before alert levels, with discards after the upgrade.
- The largest site, 15,000 rounds of 100 markers, and both sides of `DISCARD`'s reach. The slowest
  request was the largest site's `REPORT`, at 12 s.

### For the owner to decide
These follow the written rules, but could hurt a user. The worst are first. The site is the one in
the tickets: R1 to R3 at 0, `BUILDING b settlement=25 rate=4 tilt=2` and `WALL north A@0 B@10`. Dn
is midnight on day n of 2026, and a point reads 0 unless the case says otherwise.

1. **A gap in the readings silences the forecast for a week.** With `days=14`, A and B read 0 on
   days 1 and 101, and then sink 3 mm a day. Day 107 is `safe`, with `settlement=18.00 trend=0.17
   due=41`, though the limit is under three days off. The first alert is on day 108, with `due=1`.
   The 100-day step counts in full. Should only its last part count?
2. **One mistaken `DISCARD` can erase real movement for good.** A reads 0 and -30 on days 1 and 2,
   which is `exceeded`. After `DISCARD A D1`, `STATUS` is `safe`, with `settlement=0.00`. It's the
   same for a new marker's first reading. Should a discard that clears a limit need confirming?
3. **A discard beside a neighbor's replacement can erase a tilt that both ends still show.** A reads
   0, -24 and -24 on days 1 to 3, and B is replaced at D3, so north is over its limit at
   `tilt=-2.40`. After `DISCARD A D2`, A still has `settlement=24.00` and B `0.00`, but north has
   `tilt=0.00`. README.md's warning doesn't say that the replacement may be another marker's.
4. **Movement while a marker is missing is never counted, and `STATUS` doesn't say so.** A is read
   on days 1 and 2, and replaced at D3. On day 30, B has sunk 24 mm. The round is `safe`, A has
   `settlement=0.00`, and north has `tilt=0.00`. Should such a span be flagged for a survey by hand?
5. **A mistaken `REPLACE` can't be seen until it has hidden something.** After days 1 and 2, neither
   `REPORT` nor `STATUS` shows `REPLACE A D5`. A then reads -30 on day 5, which is `safe`.
6. **References that sink together hide as much settlement.** If all three and both markers sink 30
   mm, the round is `safe`. Three of seven are enough, if a knock had marked R5 to R7 as `moved`
   and R6 and R7 are then hidden: with R1 to R3 and both markers down 6 mm, the round is `safe`,
   with `settlement=0.00`, and blames R4 and R5.
7. **One bad reading loses the whole round, and only the instrument is told.** A round with `A=-30`
   is refused if it also reads B twice, or has `B=0.005`. `STATUS` stays `safe` until it goes stale,
   and nothing shows the engineer that a round was refused.
8. **`REPORT` can miss a limit that was exceeded.** A has settled 15 mm, and the limit is lowered to
   10 while it's unread. The next round is `exceeded`, but `REPORT` has no `exceeded` line.
9. **A bump that's undone within a round moves every marker read meanwhile.** With A and B both 20
   mm up between references that agree, the round is `exceeded`. Each needs its own `DISCARD`.

## 2027-01-09, at 3c8cb0c
**No bug found.** This review looked where the one above didn't, on the built server:
- Two histories of 14,000 uneven rounds, long enough to fill several of the store's files, and one
  with a 128 MB memory limit. They had names that begin alike, times on both sides of 1970, old
  discards, replacements, withdrawals and restarts. Every page of `HISTORY` and `ROUNDS`, past
  `SHOW`s, trends, and `REPORT`'s alarms, alerts and discards agreed with a separate model, which
  left out acceleration and `REPORT`'s peaks.
- Three years of a round a minute, with two neighbors read in turn. A new wall between them cost the
  next round 23 s, about as README.md says. The store ends a change at 60 s.
- Odd flags, tokens and data paths, other spellings of numbers and times, going stale in real time,
  both sides of the five minutes' lead, and each quota. A scenario test set the clock back.
- A backlog of 3,000 rounds sent at once and then again, a blank line among them, hanging up early,
  a byte at a time, clients that read late or never, and replies piped back in.
- Writes that fail and then work again, by a limit on file size. The round got `ERR down`, and
  counted once when it was resent.

**Not tried,** since every client here is local: signing in from a public address. Going by the
code, each of the engineer's sign-ins first counts as a wrong instrument token, so 30 quick ones may
lock out a token of under 16 bytes. README.md's tokens are longer.

### For the owner to decide
These are besides the nine above, and on the same site. The worst are first.

10. **Once a limit is exceeded, `STATUS` never says that the instrument has stopped.** A and B read
    -26 on day 30, and no more rounds come. Eleven months later it's `site exceeded`, and only the
    times show how old that is. Settlement seldom comes back, so one building can hide `stale` for
    the rest of the job. Should `stale` get a line of its own?
11. **New levels in another datum hide settlement, and nothing records them.** A and B read -24 on
    day 10. R1 to R3 are then each given the level 20. On day 20, A and B read -40, and the round is
    `safe`, with `settlement=20.00`. `REPORT` doesn't show that the levels changed.
12. **A marker that's added late loses the movement that was already sent.** C reads 0 and -30 on
    days 1 and 2, before `MARKER C b`. `STATUS` is `safe`, and doesn't mention ignored readings. C
    reads -30 on day 3, which is `safe`, with `settlement=0.00`.
13. **A building with no wall is `safe` at any tilt.** After `RETIRE north`, B sinks 24 mm by day 10
    and A holds. That's `safe`, with no warning. Should it be `incomplete`, as with no markers?
14. **Unusable rounds thin out a rate.** Days 2 to 6 are unusable, though they read A and B as 0. On
    day 7 both read -20, which is `safe`, with `rate=3.34`.
15. **`REPORT` has a stage's last rate, and not its fastest.** A reads 0, -3.9, -7.8, -7.8 and -7.8
    on days 1 to 5. With no alert level, the stage has `rate=0.00@A` and nothing else on its rate.
16. **Lengthening a wall joins two spans' alarms in `REPORT`.** B reads -24 from day 10. Then C is
    added at 20 m, and reads 0 on day 11 and -50 on day 30. One line for `north` has `tilt=2.40`,
    which was from A to B, and `worst=2.50`, which was from A to C.
17. **The tolerance isn't saved or shown.** With `--tolerance 0.2`, a round with `R3=0.9` is
    `unusable`. After a restart that forgets the flag, the same readings are `safe`.
18. **With a round every five minutes, a mistake is fixed for good after 35 days.** That's 10,000
    samples, so a wild first reading that's noticed later gets `ERR old` from both `DISCARD` and
    `REPLACE`, and keeps its false alarm.
