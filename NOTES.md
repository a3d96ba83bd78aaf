# Notes

## Open questions
None.

## Rules that must always hold
1. A bumped instrument never appears as every building moving, unless the bump is undone within
   one round.
2. While more than half of all the references hold and are read, the others never move a round's
   shift beyond the tolerance.
3. When too few references agree, the round is marked unusable, and is never reported as safe.
4. A replaced marker carries forward the settlement of the old one. Replacing it neither adds to a
   wall's tilt nor takes away from it. Its first reading changes neither `trend` nor `due`, and
   never clears a rate or tilt alarm.
5. The site is called `safe` or `alert` only if every marker was just measured, every building with
   two or more markers has a wall, and no limit is exceeded. It's `safe` only if nothing is on
   alert, too.
6. A round that was acknowledged is never lost, changed or counted twice.
7. Only the instrument sends rounds, and only the engineer reads them or changes the site.
8. A building that sinks evenly never shows a tilt, whichever markers are hidden, added late or
   replaced, once the replacements are reported.
9. One more marker on a wall never clears a rate or tilt alarm.
10. A withdrawn replacement leaves no trace in any figure.
11. Alert levels only ever turn `safe` into `alert`. They never change another verdict, a figure or
    an alarm.
12. A discarded reading has no part in any figure that's worked out afterwards, and discarding it
    changes no figure of another marker, nor of a span between two others.
13. Every change of a reference's level since the first round is in `REPORT`, once.
14. Reading a marker twice has the same effect on every figure and verdict as not reading it.

## Other rules
Neither SPEC.md nor README.md gives these.

- Rule 2's "beyond the tolerance" is measured from the range of the holding references' readings. So
  if three that hold read 0, a fourth reads 1, and the only three trusted ones read 2, the round is
  usable with a shift of 2.
- Of two middle votes the higher wins, which shows the buildings as lower.
- A trusted reference that the instrument couldn't see counts against a round being usable.
- A bump in the middle of a round is noticed once it's over twice the tolerance. The references on
  the losing side of it, or read between two bumps that cancel out, show as `moved` until the next
  usable round reads them.
- A round or a replacement more than five minutes ahead of the server's clock is refused. If the
  clock is set back so that the latest round is that far ahead, that round isn't recent.
- A reading of an unknown or retired point is kept and counted as `ignored`, and is never used.
- A marker in use that's read twice isn't counted as `ignored`, and is `unread` even if only one of
  its readings came between the references.
- A replacement's first reading counts as a measurement, though it can show no movement.
- The old marker's rate that a new one keeps may itself have been kept. So a marker that's replaced
  again before it has a day of samples goes on showing it.
- A repeated `DISCARD` is `OK` however old it has become. A time with no sample is `ERR missing`
  even if it's out of reach or in the future.
- A limit stays exceeded, and an alert stands, while its marker is unread. Both are listed even
  after an unusable round.
- `STATUS` uses the alert levels in force at the latest round's time, so a stage that has begun
  since then doesn't count yet.
- An `ALERT` with four dashes still counts as that stage's levels, so it ends the earlier ones.
- An alert level may be at or above its limit, and then never gives an alert.
- `due` is rounded down before it's compared with 365 or with `days`.
- `STATUS` lists `unwalled building` just before that building's `unread` lines, whatever the
  verdict.
- `REPORT` lists alarms and alerts by name, so a marker's `due` comes first there, and last in
  `STATUS`.
- `REPORT` has the `reference` lines even for a building that was added later or is retired. An
  unusable round counts as a round for them. Retiring a reference isn't listed.
- `SHOW`, `ALERTS` and `FORECAST` of a retired building are `OK 0`.
- References, buildings, markers, walls and stages share one set of names. A retired marker or
  building keeps its name and history, and comes back if it's added again. A wall has to be retired
  before its markers, and they before their building.
- A wrong token, a line that isn't a command, or a storage failure closes the connection.
