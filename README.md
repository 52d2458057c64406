# Every Approach in the Lesson

`debrief` cuts a flight simulator's log into circuits and landing attempts. It calls each attempt a
full stop, a touch-and-go or a climb away, and shows where it left the school's own limits. An
attempt that's cut off, as by a reposition, is listed as unfinished.

    stet build
    tmp/main example/lesson.csv --airfield example/airfield.json --limits example/school.json

That prints [example/debrief.txt](example/debrief.txt), from a made-up lesson. Here is one attempt:

    Attempt 2 at 9:04, runway 24: climb away
      Complete circuit, left-hand: 4.9 nm in 3:43
      Legs: upwind 4:36, crosswind 5:25, downwind 5:50, base 7:09, final 7:36
      Lowest point: 135 ft, 32 m before the threshold, 1 m left
      Outside the limits:
        6:07 downwind height error 136 ft, above the limit of 100 ft for 22 s
          began at 1109 ft (downwind), 1073 m past the threshold, 1170 m left
        8:46 approach speed 83 kt, above the limit of 75 kt for 19 s
          began at 300 ft (final), 736 m before the threshold, 1 m right

The exit code is 0 for a debrief, whatever it finds, 1 for a mistake in a file, 2 for a wrong
option or a file that can't be read, and 3 if the output was lost.

## The log
A CSV file, or `-` for standard input. Write at least one row a second, and more to catch short
bounces. Without `--format`, it has these columns in any order, and others are ignored.

| Column | What it holds |
|-|-|
| `time_s` | Seconds since the lesson began. It may run on or stand still during a pause or a replay, and only inside one may it go backward. Sink rates and ground speeds are only as exact as the times, including those of a `pause` and its `resume`. |
| `latitude`, `longitude` | Degrees, to five places or more |
| `height_ft` | Height above the airfield |
| `speed_kt` | Airspeed, which reads 0 if the instructor has failed it |
| `on_ground` | `1` or `true` if any wheel touches, and otherwise `0` or `false` |
| `action` | Empty, or what the instructor did: `pause`, `resume`, `replay`, `replay_end` or `reposition`. Of a row with an action, only the time is read, so the rest may be empty. If a replay shows an earlier action again, that row should keep its time, and a `pause` or a `resume` has to. |

## A simulator's own export
Describe the simulator once, in a JSON file, and name that with `--format`:

    tmp/main example/export.csv --format example/format.json --airfield example/airfield.json --limits example/school.json

That prints [example/export.txt](example/export.txt). Its format, [example/format.json](example/format.json),
has every entry. Columns that a format doesn't name are ignored, even `action`, and spaces around
the log's names and values don't count.

| Entry | What it holds |
|-|-|
| `time`, `latitude`, `longitude`, `height`, `speed` | The name of each column. The speed is the airspeed. |
| `time_unit` | `s` or `ms` from any start, such as Unix time, or `clock`, as in `9:05:07` or `09:05:07.25` |
| `height_unit` | `ft` or `m` |
| `speed_unit` | `kt`, `mph`, `km/h` or `m/s` |
| `on_ground` | A list of flag columns. The wheels touch if any is on. |
| `separator` | Optional: `","`, which is the default, `";"`, `"\|"` or `"\t"` |
| `decimal_comma` | Optional: `true` if numbers and clock times have a comma for their point. A point is then refused. |
| `above_sea` | Optional: `true` if heights are above the sea. The airfield's `elevation_ft` is then required, and is subtracted. |
| `paused`, `replaying`, `slewing` | Optional: the name of a flag column |

A flag is on if it's `true`, in any case, or a number other than 0, and off if it's `false` or 0.
A row is live unless `paused`, `replaying` or `slewing` is on, and of a flagged row only those three
are read.

- The debrief's times count from the first live row, and one that's earlier than the last is refused.
  A clock time is on the day that puts it nearest the last live row's, the later on a tie, so a
  lesson may cross midnight.
- The step across flagged rows has no time and no distance, and its move is left out of the rates.
  It's never a gap in the log, but it's a jump if it couldn't have been flown in 1 s, by NOTES.md's
  rule for unmarked repositions.
- A slewing row is a marked reposition. If it's replaying too, the next live row settles it as
  [a reposition in a replay](#a-reposition-in-a-replay), using that 1 s, and the step is still one
  across flagged rows.
- If the last row is replaying, or else paused, the debrief says that the log ends there.

These rules have limits.
- A small unflagged move during a pause is taken as flown. It adds no distance and counts in no rate,
  but a lift of 150 ft goes toward a climb away.
- One elevation serves the whole airfield, so heights over a higher or lower runway are off by the
  difference.
- In an export with less than a row a second, a pause may be taken for a jump, as it is at 65 kt with
  a row every 5 s.
- If several rows share a time, as with a clock of whole seconds, the rates may be far too high or
  too low for a second after flagged rows, since the part seconds on each side count as one second.

## Damaged rows
A busy logger may write `NaN` for a reading, or cut a line short, and one such row refuses the log.
Add `--skip-damaged`, with or without `--format`, to leave those rows out and debrief the rest. The
exit code is then 0, and if any row was left out, the summary ends with one of these:

    Left out 1 damaged row, at line 79
    Left out 3 damaged rows, the first at line 12

- A row is damaged if it has more or fewer cells than the header, or if a value that's read is empty,
  unreadable or out of range. Other mistakes, such as a missing column, a time that goes backward or
  a misplaced quote, still refuse the log. So does a line that's cut short inside quotes.
- The flight goes on from the sample before to the one after, as when a logger misses rows. That step
  has its time and its distance, and one of over 10 s is a gap in the log.
- An export's times count from the first live row that's kept.
- What a damaged row still shows of the instructor's actions isn't ignored. A `reposition` cuts the
  flight, and an export's flags hold. A damaged `pause` or `replay` refuses the log if live samples
  follow it, since they may not have been flown, so mend that row by hand. A `resume` that a later
  replay shows doesn't change that. NOTES.md has the exact rules.
- If samples go uncounted after a damaged `resume` or `replay_end`, the summary says so:

      A resume or a replay_end may be missing, and nothing from 0:14 to 1:30 counts

These rules have limits.
- Nothing in a damaged row is judged, so a touchdown, a bounce or a reading outside a limit may be
  missed or placed late.
- An action or a flag that's lost altogether is as if it had never been logged. So a small reposition
  may be taken as flown, and so may a pause or a replay, unless its end or another flagged row shows it.
  That includes a row that's cut short before its action, so see [a missing resume](#a-missing-resume).
- The flying after a damaged `resume` or `replay_end` is pointed out, but isn't debriefed. The line may
  also be given when only paused or replayed samples followed, and no flying was lost.
- A `resume` in a replay, with no later time than the replay's start, may be a recorded one. So even if
  it's the instructor's, it doesn't end a damaged `pause`, and the log is refused. That also happens if
  the damaged `pause` is only a recorded one, but its replay shows no sample before the `resume`.
- A damaged `pause` in a replay is taken as recorded if that replay then shows a `resume` without its
  `pause`. That's wrong if the replay began among that pause's samples, and the instructor paused there.
- If a whole `pause` follows a damaged `pause` or `replay`, with no sample between, the time up to it is
  taken as live, which can add up to 10 s to one step.
- An export's short row is taken to have lost its last cells. If it lost earlier ones, another
  column's `1` or `true` may be read as a flag.

## The airfield
See [example/airfield.json](example/airfield.json). List each direction of a strip as its own
runway, with its threshold, its far end, its width, and its circuit's side and height.
`elevation_ft`, which may be negative or fractional, is only for a format with `above_sea`.

## The limits
See [example/school.json](example/school.json). Each limit has a `min`, a `max` or both, as whole
numbers. A reading right on a limit is within it, and a limit that's left out isn't checked.

| Limit | What's measured |
|-|-|
| `downwind_height_error_ft` | Height above the circuit's (negative if below), while abeam the runway on the circuit's downwind, after the climb-out |
| `approach_speed_kt`, `approach_sink_fpm`, `approach_offset_m` | Airspeed, rate of descent and distance from the centerline, from `stable_below_ft` (300 unless it's given) down to 50 ft |
| `threshold_height_ft` | Height over the threshold |
| `touchdown_distance_m` | How far past the threshold the wheels first touched |
| `touchdown_sink_fpm` | Rate of descent in the last second logged before that |
| `bounces` | How often the wheels touched again |

[NOTES.md](NOTES.md) says exactly what counts as an approach, a bounce and a circuit.

## Simple rules, and their limits
A log can't always show what happened or what the pilot meant, so the debrief follows simple rules.

### Climb-outs
After a takeoff or a climb away, the aircraft is climbing out until its track first differs by more
than 45° from the direction of the runway that it left: the one it took off from, or the climb
away's own. That's counted from the last wheel contact or the lowest point. The downwind height
isn't judged before that row, and is judged as usual from it on. Legs, sides and complete circuits
take no notice of a climb-out, so one from 24 may be listed as a downwind for 09.

If the aircraft levels off and flies its downwind without such a turn, that height isn't judged. If
it turns early, even for one row, the rest of its climb may be marked as a low downwind. So may a
climb from a runway that the airfield doesn't list, or one whose takeoff is before the log or a
reposition, or in the 2 s after.

### A sagging downwind
A low downwind may sink a little while it's in line with another runway. So after a takeoff or a climb
away, an approach that begins above half of its runway's circuit height needs a loss of 100 ft, and
exactly 100 ft is enough. At half that height or lower, and in a flight that begins in the air, 50 ft is.

A downwind that loses that much in line with a runway is still listed as a climb away, and its height
may go unmarked. And a real go-around from above half the height isn't an attempt if it had lost under
100 ft, so its two circuits are listed as one.

### A reposition in a replay
A `reposition` in a replay that isn't known as recorded is settled by the next live sample. If that's
no jump from the last one, by NOTES.md's rule for unmarked repositions, and its wheel contact is the
same, the flight goes on. That one step keeps its time and adds no distance. Otherwise, or if no live
sample follows, the flight is cut off by a reposition. One outside a replay always cuts it.

So a real move during a replay is missed if it's small enough to have been flown. It adds no
distance, but it counts in the ground speed, the track and the sink rate, and it may finish an
attempt or a circuit, as a lift of 250 ft between rows that are 2 s apart does. And a recorded one
with a new time still cuts the flight if the wheels touch or lift in that very step. The attempt may
then be unfinished, and the rest of a long bounce may be listed as another.

### A missing resume
With or without `--skip-damaged`, the summary says that a `resume` may be missing if a pause is begun
again, or if a replay ends it with a `resume` that's timed after the pause and before the replay's
start. If the log ends in that pause, it says that instead.

Otherwise a missing `resume` isn't noticed. That's so if the next `pause` is lost or damaged too, or if
a replay shows the `resume` with just the time of the pause, as when the clock stands still, or of the
replay's start. And if the instructor has paused again before a replay shows it, it ends that pause too,
so the log is refused at the real `resume`, or if there's none, the paused rows count.

### A repeated position
A busy logger may write its last position again. So a row with exactly the latitude and longitude of
the row before keeps that row's ground speed and track, if that speed was over 15 kt. This lasts for
2 s of flying time from the position's first row, exactly 2 s included, and after that it's a stop.
Sink rates, distances and jumps take the positions as they're logged.

These rules have limits.
- A longer repeat on the wheels is a full stop, and so is one in a log whose rows are over 2 s apart.
  A position that changes in its last digit isn't a repeat.
- A real halt from over 15 kt is seen up to 2 s late, and is missed if the flight is cut by then.
- The rows after a repeat are measured as usual. If the position catches up, that step may be a jump
  in a log of many rows a second. If it goes on from where it stuck, they may be slow enough for a stop.
- A touchdown in a repeat is placed where the position stuck.

### Whole seconds
Two samples that have the same time, a whole second, and no action between them, are tested for a jump
as if they were 1 s apart. The step still has its distance and no time. An export's seconds count from
its first live row.

So an unmarked reposition between two such rows is missed if it could have been flown in 1 s, as 180 ft
can, or 147 m at 65 kt. If the time that they share has a fraction, or there's an action between them,
a move of over 50 m or 30 ft is still a jump. And the rates are only as exact as the times: at just
over a row a second, the row after such a pair has twice the real sink rate, which may be marked.

### A failed airspeed
A full stop goes by the ground speed alone. But a stretch of flight that begins in the air with no
airspeed can't be told from slewing, so its first landing is left out, and the debrief warns of it.
In each stretch, it takes the rows with a ground speed over 15 kt, after the first 2 s and before the
aircraft is first flying or on its wheels. If the first and last are 10 s or more of flying time
apart, a line with their times follows the "Flew" line:

    The airspeed was too low for flight from 0:16 to 1:12, so an attempt may be missing

So a long slew gets the warning too, and a landing within about 12 s of a reposition gets none. The
airspeed is still printed and judged as it's logged, so a failed one is marked as below an approach
speed's limit. It also makes a smaller step count as a jump: one at over 157 kt of ground speed, with
a row a second, or 84 kt, with a row every 4 s.

### Orbits
If the aircraft leaves a downwind leg and is on downwind again within 3 minutes, all of it is one
downwind leg. It's listed once, with its first time, and its height is judged wherever it's abeam
the runway, in the turn too. Several orbits join in the same way, and each has its own 3 minutes.
- The time runs from the start of the leg that followed to the start of the new downwind. Exactly 3
  minutes is within it, and pauses and replays don't count.
- The aircraft has to stay at least 100 m to one side of the extended centerline for all that time,
  and no leg in between may be off the circuit.
- Any other turn, such as an orbit on final, is listed as the legs that it looks like.

The circuit's downwind is the last downwind leg that comes abeam the runway, that is, between its
two ends. The height is judged on that leg alone, so an overhead join isn't marked, and the
circuit's side is taken from it. If none comes abeam, the circuit is partial, and its side is that
of the last downwind leg.

These rules have limits. If a turn takes over 3 minutes, comes within 100 m of the centerline or
leaves the circuit, and the downwind after it comes abeam too, the height before the turn isn't
judged. And any other turn that meets the rules counts as an orbit, even in a join, so the heights
before it and in it are judged.

### Other limits
- A replay can't show an earlier replay's own `replay` and `replay_end` rows. Such a log is refused.
- If the clock stands still, and a replay shows the `pause` at which it stopped without its `resume`,
  that's a new pause. The flying until the next `resume` is lost, and the debrief says so. If it shows
  a `resume` with that time but not the `pause` after it, and a sample comes before the real `resume`,
  the log is refused.
- An action's time is taken as exact. If a logger gives it the time of its next row, at one row a
  second, 740 fpm can be marked as over 1,000 just after a pause.
- An unmarked reposition that's small enough to have been flown is taken as flown. So a lift of 250 ft
  on final, with 2 s of live time between the rows, is a climb away and then a second attempt.
- An approach doesn't go on through a gap in the log. With 11 s of rows missing on final, it's listed
  twice, first as unfinished.
- A go-around from above 80% of the circuit's height isn't an attempt. The two circuits are listed as
  one, and the first downwind isn't judged.
- A bounce that reaches 50 ft makes two landings.
- If a lesson starts in the air and is cut before any approach, the airfield's first runway is
  assumed, so a downwind for the other direction is listed as upwind.

## What's proved, and what's tested
The log is first cut into stretches of unbroken flight, and attempts are found in one stretch at a
time. A sample is a row of readings, and it's live if it's in no pause or replay. A step is the move
from one live sample to the next.

The proofs run from a row that has been read to the lines of the debrief, for runs that don't panic.
They take the geometry as given: distances, rates, courses, and being lined up or on final. They know
of a pause or a replay only from the rows that are kept. So if one of its actions is damaged or
missing, it isn't proved that paused rows stay out of the flight, or that flown ones stay in it.

The log
- A sample between a pause and its resume, or a replay and its end, is ignored, and that time is added
  to no step. An action that a replay only shows again, by the rule in NOTES.md, is ignored too.
- Every live sample is kept. Its step has the live time and the distance since the one before, but no
  time after a silence of over 10 s, no distance after a reposition, and neither across flagged rows.
  An orbit is timed by those steps alone.
- A position that's repeated for up to 2 s, at over 15 kt, keeps the ground speed and the track of the
  row before. That it's a stop after those 2 s is only tested.
- A marked reposition outside a replay ends the stretch, and the move to the next stretch has no time
  and no distance. No row of a replay adds to the flight or cuts it. A reposition there is ignored if
  it's only shown again, and otherwise [the next live sample settles it](#a-reposition-in-a-replay).
  Two samples in one whole second, with no action between them, are tested for a jump as if they were
  1 s apart. Spotting a jump is only tested.
- A row that has been read is refused exactly when it ends a pause or a replay that never began, or
  takes live time backward. But a `resume` needs no pause if it's before the first sample, if a replay
  only shows it again, or if it follows one that may have been replayed, with no live sample between.
- A pause or a replay that's begun again later, without having ended, is noted with the time that it
  may have hidden. So is a pause whose missing `resume` a replay shows, by the rule above, once the
  simulator is live again. The line in the debrief is only tested, and a lost end isn't always noticed.
- The lesson's time and distance are the sums of the steps that began or ended in the air.

An export
- A flagged row adds nothing to the flight. A slewing one ends the stretch, or if it's
  replaying too, is settled by the next live row. Telling which rows are flagged is only tested.
- The step across flagged rows is never a gap, and is tested for a jump as if it took 1 s. The row
  that ends it keeps the rates of the one before, or has none after a cut. Leaving its move out of
  the later rows' rates is only tested, and so is the line on how the log ends.
- The time starts at 0, and goes on by the exact difference between two live rows, wherever they
  start. It's refused exactly when it goes back, or past a billion seconds. A clock time is on the
  nearest day, the later on a tie. Reading and rounding times, and converting units, are only tested.

Damaged rows
- A row that's found to be damaged is never passed over in silence: it's counted, or it refuses the
  log. No other row is counted, and none is without `--skip-damaged`. Finding the damaged rows is only
  tested, and so is going on past them. Lines that an open quote takes in aren't seen as rows, so they
  may go uncounted.
- If the count isn't 0, the summary's last line gives it, and the line of the first such row.
- Once a damaged `pause` is found outside a replay, no row of a replay that's timed at or before that
  replay's start ends it.
- A row that's left out neither starts an export's time nor moves it on.
- After a damaged row's reposition, the next live sample begins a new stretch, or in a replay, settles
  it as usual. Finding the actions and flags that a damaged row shows is only tested, and so are
  refusing the log for a damaged pause or replay, and finding the samples that a damaged end hides.

Attempts
- Once the aircraft is flying, its next approach or wheel contact is always an attempt, and nothing
  else is. It's first taken to be flying after the stretch's first 2 s, once it has taken off or is
  in the air with both its airspeed and its ground speed over 15 kt.
- The rows that were passed over for a low airspeed are found just as the rule above says. Their
  warning in the debrief is only tested.
- An approach lasts until the wheels touch, the stretch ends, or it first meets the rule for a climb
  away. A climb away has no wheel contact.
- A landing is a full stop if the aircraft slowed to a ground speed of 15 kt on its wheels before its
  next takeoff, a touch-and-go if it took off without that, and otherwise unfinished.
- Between a landing and any later attempt in the stretch, the aircraft took off and climbed 50 ft. So
  bounces make one landing, and they're counted as NOTES.md says.
- Every attempt of every stretch has one paragraph in the debrief, in order, headed by its number
  and its outcome. The summary counts those attempts, and the complete circuits. Choosing an
  attempt's runway is only tested.

Legs and circuits
- Each row of a flight is on one leg. Before orbits are joined, a course that's held for 5 s is
  never lost, and a briefer one begins no leg but the first or the last.
- No two downwind legs have just an orbit between them, by the rules above, and nothing but an orbit
  is joined.
- A circuit is complete exactly when it runs from a takeoff or a climb away to a touchdown or a
  climb away, has the five legs in order and none off the circuit, and a downwind leg came abeam.
- A track that goes from a departure round four sides to an arrival, and ends its base before the
  runway's middle, has those five legs. On other tracks, telling upwind from final and crosswind
  from base is only tested.

Limits
- For each of the eight limits, an attempt is marked once for an end of it if a reading was past that
  end where the limit is judged, and otherwise not at all. Working out the height over the
  threshold, between two rows, is only tested.
- The downwind height isn't judged in a climb-out, and is judged as usual from the row that ends it.
  Choosing the runway that the aircraft left is only tested.
- A mark has the school's limit, the first place outside it, the worst reading and the total time
  outside. Each mark has a line in its attempt's paragraph, and "Left none of the limits" is written
  only for an attempt with no mark.

The rest is only tested: reading the files, passing on their rows and the count of damaged ones, the
geometry, the circuit's side, the summary's count of each outcome, the rest of each line's wording
and figures, and printing the lines.

The tests fly generated lessons with a pause, a replay or a reposition at any row, with actions among
a replay's recorded rows, at their old times or new ones, with a lost action, a silence or a failed
airspeed, with a repeated position or whole seconds for times, with orbits and detours, with another
strip to leave from, across the approach or in line with a sagging downwind, and with a side and a
circuit height for each runway. One circuit is exported with generated separators, units, elevations
and starting times, and has to get the same debrief each time. That circuit and the example lesson are
also damaged at generated samples, and have to get the debrief that deleting those rows gives, with
the count. Generated pauses and replays have any of their `pause`, `resume` and `replay_end` rows
damaged, and the log may end at any row. No test uses a real simulator's log.

Ten hours at 50 rows a second take one or two seconds and 165 to 245 MB. An export with a clock and
decimal commas takes about three seconds.
