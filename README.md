# Is Next Door Sinking
Digging for a tower can make the buildings beside it sink. This TCP server tells the site engineer
whether they're sinking, how fast, and whether they've begun to lean.

An automatic instrument sends it rounds of height readings. Some are of *references*, which are
marks that are meant to be fixed, and the rest are of *markers* on the neighboring buildings. The
instrument can be knocked and a reference can move, so the server first finds the references that
still agree. From those it works out each marker's settlement and rate, and each wall's tilt, and
compares them with the engineer's limits. It also warns before a limit is reached, by alert levels
for each stage of digging and by a forecast.

## Running it
Build the server, make a token for each of its two kinds of client, and start it:

    stet build
    export INSTRUMENT_TOKEN=$(openssl rand -hex 16) ENGINEER_TOKEN=$(openssl rand -hex 16)
    tmp/main --listen 127.0.0.1:7400 &

| Flag | Default | Sets |
|-|-|-|
| `--data DIR` | `data` | where the site's records are kept |
| `--tolerance MM` | `1` | how far a reference may be off and still agree |
| `--stale-after DURATION` | `2h` | how old the latest round may be for the site to be safe |

The tolerance isn't saved, so it has to be given at every start.

## An example
Run this in the same bash, once the server says that it's listening. The engineer first describes a
site with four references, and one building that has two markers 8 m apart on its north wall:

    talk() (exec 3<>/dev/tcp/127.0.0.1/7400; { echo "AUTH $1"; cat; } >&3; timeout 1 cat <&3)

    talk $ENGINEER_TOKEN <<END
    REFERENCE R1 1000
    REFERENCE R2 2000
    REFERENCE R3 3000
    REFERENCE R4 4000
    BUILDING chawl settlement=10 rate=2 tilt=2
    MARKER A chawl
    MARKER B chawl
    WALL north A@0 B@8
    STAGE first-cut 2027-01-01T06:00:00+05:30 3.5
    END

Each line is answered with `OK`. The instrument then sends two rounds. By the second, it has been
knocked by 20 mm, R4 has sunk by 6 mm and B has sunk by 4 mm:

    talk $INSTRUMENT_TOKEN <<END
    ROUND 2027-01-01T01:00:00Z R1=1000 R2=2000 A=500 B=700 R3=3000 R4=4000
    ROUND 2027-01-02T01:00:00Z R1=980 R2=1980 A=480 B=676 R3=2980 R4=3974
    END

    OK instrument
    OK safe shift=0.00 moved=- exceeded=0 unread=0 ignored=0
    OK exceeded shift=-20.00 moved=R4 exceeded=1 unread=0 ignored=0

`STATUS` is what the engineer reads most. It gives the verdict on the site, and then the reasons:

    echo STATUS | talk $ENGINEER_TOKEN

    OK engineer
    OK 4
    site exceeded round=2027-01-02T01:00:00.000Z stage=first-cut
    stale last=2027-01-02T01:00:00.000Z
    exceeded chawl B rate=4.00 limit=2.00 at=2027-01-02T01:00:00.000Z
    moved R4 settlement=6.00

B sank 4 mm in a day, and its limit is 2. R4 no longer agrees with the other references. The `stale`
line is there because this example's latest round is more than two hours old.

`SHOW` gives one building's figures, in which the knock has moved nothing:

    echo "SHOW chawl" | talk $ENGINEER_TOKEN

    OK engineer
    OK 3
    marker A settlement=0.00 rate=0.00 acceleration=- at=2027-01-02T01:00:00.000Z
    marker B settlement=4.00 rate=4.00 acceleration=- at=2027-01-02T01:00:00.000Z
    wall north differential=4.00 tilt=0.50 ratio=1:2000 at=2027-01-02T01:00:00.000Z

B has sunk 4 mm more than A, so the wall tilts by 0.5 mm per meter. `ratio` is that same tilt as a
slope, without its sign, so `1:2000` is 1 mm in 2,000 mm. It's `0` if there's no tilt.

`REPORT` sets a building's largest figures beside each stage of digging:

    echo "REPORT chawl" | talk $ENGINEER_TOKEN

    OK engineer
    OK 3
    stage first-cut from=2027-01-01T00:30:00.000Z depth=3.50 rounds=2 unusable=0
      settlement=4.00@B change=4.00@B rate=4.00@B acceleration=- tilt=0.50@north
      exceeded chawl B rate=4.00 limit=2.00 at=2027-01-02T01:00:00.000Z last=2027-01-02T01:00:00.000Z worst=4.00@2027-01-02T01:00:00.000Z

`settlement` counts from a marker's first reading, and `change` is the settlement during that stage
alone. They're equal here because there's only one stage. The name after each `@` is the marker or
wall that has the largest figure.

## The protocol
A request is one line of words, and a connection begins with `AUTH token`. The reply is `OK …` or
`ERR reason about`, and src/rejection.stet explains the reasons. A read is answered with `OK n` and
then n lines. A write is on disk before it's acknowledged. After `ERR down` or no reply, connect and
send it again, which is safe for any request.

Heights are millimeters, and distances and depths are meters, each with up to two decimals. Times
are RFC 3339. A name has up to 32 letters, digits, `-`, `_` and `.`, and begins with a letter or a
digit. Settlement is positive downward. Rate is mm a day, acceleration is mm a day per day, and tilt
is mm per meter, so 2 is 1:500. A figure that isn't known is `-`.

The word "level" has three uses. A reference's level is its surveyed height. A marker's level is its
height in the references' datum, as one round found it. An alert level is the threshold at which a
figure goes on alert. The code calls these `surveyed_height`, `elevation` and `threshold`.

The instrument sends only `ROUND time point=height …`, with the readings in the order that it took
them. It should read the references both before and after the markers. The engineer sends the rest.

| Command | What it does |
|-|-|
| `REFERENCE name level` | Adds a reference, or gives its new level after a survey |
| `BUILDING name settlement=mm rate=mm tilt=mm` | Adds a building, or changes its limits |
| `MARKER name building` | Adds a marker |
| `WALL name marker@meters marker@meters …` | Adds a wall or lays it out again, by how far along it its markers are |
| `STAGE name start depth` | Adds or corrects a stage of digging, before or after it starts |
| `ALERT building stage settlement=mm rate=mm tilt=mm days=n` | Gives a building's alert levels for a stage, in place of any that it had |
| `UNALERT building stage` | Removes them. The reply is `OK` even if there were none |
| `RETIRE name` | Stops using a reference, building, marker, wall or stage |
| `REPLACE marker time` | Says that readings from that time on are of a new marker |
| `UNREPLACE marker time` | Withdraws that replacement |
| `DISCARD marker time` | Sets aside one reading. **This can't be undone** |

| Read | What it gives |
|-|-|
| `STATUS` | The verdict now, and the reasons for it |
| `SHOW building [time]` | Every marker, and each wall's spans |
| `REPORT building` | What happened in each stage |
| `FORECAST building` | Each marker's `trend`, and the days until it's `due` to reach its settlement limit |
| `ALERTS building` | Its alert levels, in order of time |
| `HISTORY marker [before]`, `ROUNDS [before]` | The last 1,000 samples or rounds, each with its stage |
| `REFERENCES`, `STAGES`, `READINGS time` | Those lists, or a round as it was sent |

## The rules
NOTES.md has the rules that must always hold, and some finer points.

### References
All the references' levels are in one datum. With no survey, use the instrument's first readings,
and for a later reference, its reading minus that round's `shift`.

Each trusted reference's reading minus its level is a vote for how far the instrument has shifted,
and the median wins. A reference agrees if all its readings are within the tolerance of that. One
that doesn't is `moved`, and has no vote until it agrees again or is given a new level. Sending the
level that it already has changes nothing, so if a survey finds that it held, retire it and add it
again.

A round is `unusable` if fewer than three references agree, or if no more than half of the trusted
ones do. It's also `unusable` if as many of the others, trusted or not, agree with some other shift,
since the readings can't say which group sank. That stops a site where that many really sank alike,
too, and rounds stay `unusable` until the engineer settles it.

To settle it, find the groups with `READINGS time` and `REFERENCES`. In each, a reading minus its
level is about the same. Survey them against a benchmark far from the site, and give each one that
moved its new level, or retire it. If one that held is marked `moved`, retire it and add it again to
give it back its vote. Add new references if that leaves fewer than three.

### Rounds and markers
Rounds have to arrive in order of time. A resent round gets its first reply. One is refused whole if
it differs from the round at its time, is earlier than the latest, or has a badly written height.

A usable round gives a marker a *sample* if the marker was read between two trusted references that
agree, since otherwise a bump could have come between. A marker that gets no sample is `unread`. So
is one that's read more than once, even if its readings are equal, and the rest of the round counts
as usual.

A marker's settlement is zero at its first sample. If a marker was put on the wrong building, retire
it and add it under a new name.

A rate is the faster of two: since the last sample that's at least a day old, and since the first
sample of the last 24 hours. A change in less than a day isn't scaled up to a day. Acceleration
compares two intervals of at least a day each. It's shown, and has no limit.

### Walls
Tilt is checked only along walls, so a building with two or more markers needs one. One wall is
enough for a building, and walls of different buildings need different names.

A wall is checked from end to end and in each bay, and each of those spans compares its two markers
only at rounds that measured both. Their `differential` is zero at the first such round. From one to
the next, it changes by how much more the further marker sank, or stays as it was if either was
replaced in between. The span's `at` is the last such round, and with none its figures are all `-`.
Its tilt is the differential over its length, so it's positive if the further marker sank more.

Laying a wall out again keeps its spans. Two markers that were a bay or its ends stay a span for as
long as both are on that wall, so a marker that's added to a leaning bay doesn't clear its alarm.
Such a span is named and checked like a bay, at its markers' present distances. These are listed
after the bays, in order of their nearer marker and then their further one, and no pair is listed
twice. Retiring the wall forgets them.

### Replacing a marker
A new marker carries forward the old one's settlement. `REPLACE` may be sent late, and any readings
that have already arrived are then recalculated.

A new marker keeps the old one's rate for a day. At its first sample, and at each one less than 24
hours after that, the rate is the faster, up or down, of its own and the one shown for the old
marker's last sample. On a tie it's its own. Acceleration is `-` while the samples that it compares
span a replacement.

`UNREPLACE` withdraws the replacement at exactly that time, even of a retired marker. Every figure
is then as if it had never been sent. If there's none, as when this is sent twice, the reply is
`ERR missing time`.

### Discarding a reading
`DISCARD` is for a wild shot. It sets aside a marker's reading in the round at exactly that time,
even of a retired marker. It can't be undone, even by resending the round, so check the time in
`HISTORY` first. Sending it again is `OK`, and changes nothing. If the marker never had a sample
then, the reply is `ERR missing time`.

Every figure is then worked out from the marker's other readings, for past times too. `HISTORY` no
longer lists the sample, and the shot's alarms and alerts leave `STATUS` at once. If the shot was in
the latest round, its marker is `unread` until a round measures it again.

### The forecast
A marker's steps run from each of its samples to the next, leaving out those across a replacement.
`trend` is the settlement in the latest seven days of steps, or in all of them if they total less,
over that time. Of the oldest step, only as much counts as makes exactly seven days, with the same
share of its settlement. The trend is in mm a day, and is rounded once, away from zero, as a rate
is. `due` is the whole days from the last sample until settlement reaches the building's limit, up
or down, at that trend. Both are `-` if the steps total under 24 hours. `due` is also `-` if the
trend is zero, if settlement is already over the limit, or if it would be over 365. `FORECAST` needs
no alert levels.

### Alerts
A settlement, rate or tilt is on alert if it's over its alert level, up or down, but not over its
limit. A `due` is on alert if it's less than `days`, which is from 1 to 365. Any of the four may be
`-`, for none.

Alert levels are in force from their stage's start until the next stage for which the building has
some, and the stage `-` begins before all others. They survive another `BUILDING`, move with a
corrected `STAGE`, and are forgotten when their stage or building is retired. A round uses those in
force at its time, and its reply ends with `alerts=n` unless n is 0.

### The verdict
The verdict is the first of these that applies:

| Verdict | Means |
|-|-|
| `unusable` | The references don't agree well enough to measure anything |
| `exceeded` | A settlement, rate or tilt is over its limit, up or down |
| `stale` | There's no recent round (only in `STATUS`) |
| `incomplete` | The round missed a marker, a building has no markers, one with two or more in use has no wall, or there are no buildings |
| `alert` | Something is on alert |
| `safe` | None of those |

A round's verdict, alarms and alerts stay as they were first reported, and so do its readings. But
`STATUS`, `SHOW`, `HISTORY`, `FORECAST` and the figures in `REPORT` follow later replacements,
withdrawals, discards, limits and walls.

So `STATUS` judges the latest round again, by today's site, alert levels and stages. Below the
verdict it lists exceeded limits, alerts, `unmarked` and `unwalled` buildings, unread markers and
moved references. If the latest round isn't recent, its second line is `stale last=time`, with that
round's time, whatever the verdict. An exceeded limit therefore doesn't hide that the instrument
stopped.

### The report
For each stage, `REPORT` gives the largest figures at the stage's end, and then these lines:
- An `exceeded` or `alert` line is an alarm or an alert that rounds recorded during the stage. It
  has the first value, and ends with the `worst`. That's the largest, up or down, or the smallest
  `due`, and the earliest on a tie.
- `replaced marker at=time` is a replacement. They're in order of marker, and then in the order
  sent.
- `discarded marker at=time` is a discarded reading, in its round's stage. They're in order of
  marker and then time.
- `reference name level=mm was=mm after=time` is a reference that was added or given a new level
  once there was a round. Every building's report has these, in the order sent. The time is the
  latest round's when it was sent, and the line is in that round's stage. `was` is `-` for a
  reference that was added, or added again.

## Limits
### What the readings can't say
- If most of the references sink together, that looks like the others rising, and hides as much
  settlement. Of those that a round reads, more have to sink alike than hold. So check the
  references now and then against a benchmark far from the site.
- References' levels in another datum show as movement, or hide it. If every reference is given a
  level that's 20 mm higher, 40 mm of settlement shows as 20. The readings can't tell that from a
  true survey, which is why `REPORT` lists each change.
- If the instrument is bumped and comes back within one round, the markers that were read meanwhile
  seem to have moved.
- Readings that were sent before a marker was added are never used, so add it first.
- How far a missing marker sank isn't estimated. A new marker starts from the old one's last
  settlement.
- If a marker was replaced, any leaning between the last round that measured the old one with its
  neighbor and the first that measured the new one with it is never counted. If it was only hidden,
  the leaning shows once both are read together.
- So a differential can differ from the gap between the two markers' settlements, each of which
  counts from that marker's own readings. A wall's bays needn't add up to its end-to-end figure.

### What the figures can miss
- A marker that's on no wall has no tilt checked, and nothing says so if its building has a wall or
  no other marker. Its settlement and rate are still checked.
- Unusable rounds thin out a rate, since they give no samples. If a marker drops 20 mm in a day
  after five days of them, that's spread over six days, and its rate shows as 3.34.
- The forecast is a straight line, for settlement only, and so runs late when a marker speeds up.
- A mistaken `REPLACE` can't be seen until it has hidden something. `STATUS` never shows one, and
  `REPORT` lists it only once there's a round at or after its time. The marker's first sample from
  that time shows no movement, so a drop of 30 mm can be `safe`. `UNREPLACE` brings it back.
- Discarding a marker's first reading, or one just before or after a replacement, also loses any
  real movement between it and the same marker's nearest reading. A discard beside a neighbor's
  replacement can lose their span's leaning, too.
- `REPORT` lists only the alarms that rounds recorded, for figures that they measured. A limit that
  just stands from before, or that was lowered while its marker was unread, shows in the verdict and
  in `STATUS`.
- Lengthening a wall joins two spans' alarms in `REPORT`, since its ends always go by the wall's
  name. One line can then have its first value from the old ends, and its `worst` from the new.
- Data from an older build lacks the references' changes that it didn't record, and the walls'
  layouts that it overwrote.

### Size
One server watches one site with one instrument. Nothing is encrypted, so use a private network or a
tunnel.

A site holds 100 references, 100 buildings, 1,000 markers, 2,000 places on walls and 100 stages,
counting retired markers and buildings. A span that's kept from an earlier layout takes a place, and
a `WALL` is refused with `ERR full walls` if those don't fit. A marker can be replaced 1,000 times.
Changes of a reference's level have no quota. A line has at most 128 KB, and a height is within 10
km of zero.

`REPLACE`, `UNREPLACE` and `DISCARD` can reach back 10,000 of a marker's samples, not counting
discarded ones. Beyond that, the reply is `ERR old time`.

### Speed
Each round carries the spans' figures on from the one before. After a `WALL`, a late `REPLACE`, an
`UNREPLACE`, a `DISCARD` or an upgrade, the first round works out the spans that need it from their
history, as `SHOW` and `REPORT` do for past times. That's quick unless two neighbors were long read
in different rounds, which costs about 0.2 s a span for two years of hourly rounds. slow/years.py
times that case.

A read has no time limit. With hundreds of such spans, `STATUS`, `SHOW` or `REPORT` can take
minutes, and then gives its whole answer. With 870, `SHOW` has taken from two to four minutes.
Rounds and other requests go on meanwhile, sharing one core with it. Hanging up doesn't stop the
work, so wait for the reply instead of asking again. A shutdown ends the read within seconds, with
`ERR down`. Once a round has caught up, `STATUS` and `SHOW` for the present are quick again.

The rate and the steps' time before each replacement are saved too, and the first round after an
upgrade works those out. Until then, `FORECAST` takes about 0.2 s for a marker that was replaced
1,000 times. `REPORT` reads all of a building's recorded alarms and alerts, at about 0.25 s a
million.

## What's proved
The proofs cover which references count, each marker's settlement and forecast, each span's
differential, and when the site is called safe. Reading requests, writing replies and surviving
crashes are only tested. `stet prove` checks the proofs, and `stet test --scripts` runs the tests.

### Rounds
These are proved of each round, in src/survey.stet and src/rounds.stet:
- It's usable only if at least three references agree with its shift, including more than half of
  the trusted ones, and fewer of the rest agree with any one other shift. An unusable round measures
  no marker and changes no reference.
- Say that at least three references, including more than half of the trusted ones, held still to
  within the tolerance of each other. Then the round is usable, unless as many of the others agree
  with one shift. Its shift is within the range of the shifts that those references show, however
  far the instrument was bumped before the round and whatever the others did.
- Say that more than half of all the references, trusted or not, are read and show shifts within
  twice the tolerance of each other. Then the others can't pull the round's shift more than the
  tolerance outside that range.
- A marker gets a sample exactly when it was read just once, between trusted references that agree,
  and the sample's level is its height minus the shift.
- If the instrument is knocked once during the round, however hard, no level is out by more than the
  tolerance plus the error in the trusted references' readings. That's only as good as those
  references: one that has just moved counts as an error of that size.
- After a usable round, a reference that was read is trusted exactly when it agreed.
- A resent round gets its first result and changes nothing. Once past the check of the clock, a
  round is refused only if it differs from the one at its time, or is late.

### Saved data
These are proved to hold after every write, of any kind, by `State.rules` in src/state.stet:
- No round, reading, alarm or alert that was recorded has been changed or removed.
- A discarded reading stays discarded, and has no sample.
- Once there's a round, a reference that's added or given another level is recorded once, with both
  levels, under the latest round. That record is never changed or removed.
- Each marker's settlement starts at zero. From each sample to the next, it stays the same if the
  marker was replaced in between, and otherwise grows by exactly what it sank.
- The figures that are saved to keep rounds quick give the same differentials, trends and rate
  alarms as going through the whole history would.
- A new round is recorded as `safe` or `alert` exactly when it's usable, there are buildings, each
  has markers, each with two or more has a wall, it measured every marker, and no settlement, rate
  or tilt is over its limit. Of the two, it's `safe` exactly when nothing is on alert by the alert
  levels in force at its time (src/safety.stet).

### The engineer's commands
These are proved of the commands that are accepted, in src/site.stet and src/corrections.stet:
- A building loses a wall or a marker only when that one is retired by name.
- Two markers that were a span of a wall stay one, while both are on it.
- A marker has just the replacements that were reported and not withdrawn. Its settlements and its
  walls' differentials follow from those, so a withdrawn one leaves no trace in them.
- A `DISCARD` takes away just that sample, and every other keeps its level. Sent again, it changes
  nothing. No other command of the engineer's adds or removes a sample.
- Alert levels stay as they were last given, until they're removed or their building or stage is
  retired. `ALERT` and `UNALERT` change nothing else.
- A reference stays as the rounds found it, until it's given another level or retired.

### The figures
These are proved of the figures that rounds, `STATUS`, `SHOW`, `FORECAST` and `REPORT` work from:
- They leave out none of a building's spans or markers in use, and use each marker's latest sample.
- A span's differential follows the rule above, over every round that measured both its markers
  (src/leaning.stet). So it's zero if both sank equally, whichever rounds missed them, once the
  replacements are reported. When a new marker is first read with its neighbor, it's the same as it
  was before the replacement.
- A rate or a tilt is over a limit exactly when the movement behind it is, so rounding never
  matters. For a day from a new marker's first sample, its rate is also over any limit that the old
  marker's last one was, so that reading never clears the alarm (src/movement.stet).
- A marker's `trend` and `due` follow the rules above, over its whole history (src/steps.stet and
  src/forecast.stet). At a new marker's first sample, its settlement and trend are those of the old
  one's last, and so its `due` is too.
- A marker's settlement and trend, and whether its rate is over a limit, depend only on its own
  samples and replacements. A span's differential depends only on its two markers'
  (src/independence.stet). So a discarded reading has no part in these figures, and discarding
  doesn't change them for another marker, or for a span between two others. For acceleration, and
  the exact rate that's shown, that's only tested.
- Alerts only ever decide between `safe` and `alert`, and change no other verdict
  (src/verdict.stet).
- The verdict in `STATUS` is of the latest round. It's `safe` or `alert` on the same terms as a
  round, by today's site, if that round is also recent. It's `unusable` exactly when that round was.

### Access
It's proved that each request is run only for the role whose token was verified on its connection.
Only the instrument's role sends rounds, and only the engineer's reads or changes anything else.

### Where the proofs stop
- They're about the code that takes in a round, changes the site and works out the figures. That
  it's handed just what was sent, and that the reply says what it found, is only tested.
- They go by the limits, wall distances and stage times that are saved. That those are the ones the
  engineer last gave is only tested.
- They don't say that the engineer's commands are accepted. That a good one is, such as a `REPLACE`
  or a `DISCARD` within reach, is only tested.
- Most of them rely on the saved data being consistent. That's proved of a new site, and every write
  keeps it so, but nothing checks it of data from an older build.
- They don't rule out a panic or a slow answer, and they take the store and the comparing of tokens
  on trust.

## What's checked as it runs
The server checks these rules on every write, and saves nothing if one is broken. A round, its
readings, its alarms and its alerts are never changed or removed, and a new round is the latest. A
sample is added only with its round, which is usable, and keeps its level. It's removed only by a
discard, which is never undone. A marker keeps its building, and no write withdraws more than one of
its replacements. A round with no shift is recorded as `unusable`. One that's `safe` or `alert` has
a settlement within the limit for every marker, and a `safe` one counts no alerts.

## What's only tested
Everything else is only tested, including:
- Reading the flags and the tokens, the check of the clock, the site's quotas, and surviving
  crashes.
- That the shift is exactly the median vote, the signs of rate and tilt, and acceleration.
- That a marker that's read twice has no other effect on its round than one that isn't read.
- The names and order of spans, and when a wall forgets one.
- A round's counts and its `moved` list, and which alarms and alerts it records.
- All that `STATUS` lists below its verdict, including which limits are exceeded.
- That `FORECAST` is given the right limit, and the peaks, stages, worst values, discards and
  references' new levels in `REPORT`.

Tests describe a site and send it requests with the helpers in src/bench.tests. The main tests
are these:
- src/histories.tests compares the replies to rounds, `STATUS`, `SHOW`, `FORECAST`, `ALERTS`,
  `HISTORY`, `ROUNDS` and `REPORT` with a slow model of a whole site, on drawn histories. The
  model's figures and alarms take no account of alert levels. src/forecast.tests draws longer
  histories of one marker, and compares one that has gaps with one that's read daily.
- src/discards.tests compares a site that discards its wild shots with one that never took them.
- src/requests.tests compares settlement with a simulated site whose true heights are known, as
  references move and the instrument is knocked.
- src/main.tests runs the server through crashes, a bad disk and races, including between the
  changes of a round that's catching up.
- test/run.py runs the built server on the largest site.
- slow/years.py tries the read that takes minutes. The gate doesn't run it.
