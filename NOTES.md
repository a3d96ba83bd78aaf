# Notes

## Open questions
None.

## Rules that must always hold
1. A bumped instrument never appears as every building moving, unless the bump is undone within
   one round.
2. While more than half of all the references hold and are read, the others never move a round's
   shift beyond the tolerance.
3. When too few references agree, the round is marked unusable, and is never reported as safe.
4. A replaced marker carries forward the settlement of the old one. Replacing it neither adds to a
   wall's tilt nor takes away from it. Its first reading changes neither `trend` nor `due`, and
   never clears a rate or tilt alarm.
5. The site is called `safe` or `alert` only if every marker was just measured, every building with
   two or more markers has a wall, and no limit is exceeded. It's `safe` only if nothing is on
   alert, too.
6. A round that was acknowledged is never lost, changed or counted twice.
7. Only the instrument sends rounds, and only the engineer reads them or changes the site.
8. A building that sinks evenly never shows a tilt, whichever markers are hidden, added late or
   replaced, once the replacements are reported.
9. One more marker on a wall never clears a rate or tilt alarm.
10. A withdrawn replacement leaves no trace in any figure.
11. Alert levels only ever turn `safe` into `alert`. They never change another verdict, a figure or
    an alarm.
12. A discarded reading has no part in any figure that's worked out afterwards, and discarding it
    changes no figure of another marker, nor of a span between two others.
13. Every change of a reference's level since the first round is in `REPORT`, once.
14. Reading a marker twice has the same effect on every figure and verdict as not reading it.

## Other rules
- Rule 2's "beyond the tolerance" is measured from the range of the holding references' readings. So
  if three that hold read 0, a fourth reads 1, and the only three trusted ones read 2, the round is
  usable with a shift of 2.
- A bump in the middle of a round is noticed once it's over twice the tolerance. The references on
  the losing side of it show as `moved` until the next usable round reads them. Two bumps that
  cancel out aren't noticed: the markers read between them count, and any reference read between
  them shows as `moved`.
- Of two middle votes the higher wins, which shows the buildings as lower.
- Rounds have to arrive in order of time. A resent one gets its first reply. One that differs from
  the round at its time, or is earlier than the latest, is refused.
- A round or a replacement more than five minutes ahead of the server's clock is refused.
- If the clock is set back so that the latest round is that far ahead, the round isn't recent, and
  `STATUS` has the `stale` line.
- A reading of an unknown or retired point is kept and counted as `ignored`, and is never used.
- A marker in use that's read twice isn't counted as `ignored`, and is `unread` even if only one of
  its readings came between the references. `READINGS` lists them all.
- A rate is the faster of two: since the last sample that's at least a day old, and since the first
  sample of the last 24 hours. A change in less than a day isn't scaled up to a day.
- The old marker's rate that a new one keeps may itself have been kept. So a marker that's replaced
  again before it has a day of samples goes on showing it.
- Acceleration compares two intervals of at least a day each. It's shown, and has no limit.
- A trusted reference that the instrument couldn't see counts against a round being usable.
- A replacement's first reading counts as a measurement, though it can show no movement.
- A limit stays exceeded, and an alert stands, while its marker is unread. Both are listed even
  after an unusable round.
- A round's verdict, alarms and alerts stay as they were first reported. `STATUS`, `SHOW`,
  `HISTORY`, `FORECAST` and the figures in `REPORT` follow later replacements, withdrawals,
  discards, limits and walls.
- A discard leaves its round as it was in `READINGS` and `ROUNDS`, and resending the round doesn't
  bring the sample back.
- A marker whose reading in the latest round is discarded is `unread` in `STATUS`, so by rule 5 the
  site isn't `safe` until a round measures it again.
- A repeated `DISCARD` is `OK` however old it has become. A time with no sample is `ERR missing`
  even if it's out of reach or in the future.
- One wall is enough for a building, even if some of its markers are on none. `STATUS` lists
  `unwalled building` just before that building's `unread` lines, whatever the verdict.
- A stage's `reference` lines come after its `discarded` lines, even for a building that was added
  later or is retired. An unusable round counts as a round for them. Retiring a reference isn't
  listed, and there's no quota on changes.
- `REPORT` lists alarms and alerts by name, so a marker's `due` comes first there, and last in
  `STATUS`.
- `STATUS` uses the levels in force at the latest round's time, so a stage that has begun since then
  doesn't count yet.
- An `ALERT` with four dashes still counts as that stage's levels, so it ends the earlier ones.
- A level may be at or above its limit, and then never gives an alert.
- `due` is rounded down before it's compared with 365 or with `days`.
- `ALERTS` and `FORECAST` of a retired building are `OK 0`, as `SHOW` is.
- References, buildings, markers, walls and stages share one set of names. A retired marker or
  building keeps its name and history, and comes back if it's added again. A wall has to be retired
  before its markers, and they before their building.
- A site holds 100 references, 100 buildings, 1,000 markers, 2,000 places on walls and 100 stages,
  counting retired markers and buildings. A span that's kept from an earlier layout takes a place. A
  marker can be replaced 1,000 times, and `REPLACE`, `UNREPLACE` and `DISCARD` can reach back 10,000
  samples, not counting discarded ones. A line has at most 128 KB, and a height is within 10 km of
  zero.
- A `WALL` is refused with `ERR full walls` if the spans that it keeps don't fit.
- A wrong token, a line that isn't a command, or a storage failure closes the connection.
