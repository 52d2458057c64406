# Every Approach in the Lesson

`debrief` lets an instructor discuss each landing of a simulator lesson without searching an hour of
data. It cuts the simulator's log into circuits and landing attempts, and leaves out pauses, replays
and repositioning. It calls each attempt a full stop, a touch-and-go or a climb away, or unfinished if
it was cut off, and shows where it left the school's own limits.

## Running it
Build the program, and give it a log, the airfield and the school's limits:

    stet build
    tmp/main example/lesson.csv --airfield example/airfield.json --limits example/school.json

That prints the debrief of a made-up lesson:

    Debrief at Meadow Field
    3 attempts: 1 full stop, 1 touch-and-go, 1 climb away
    2 complete circuits
    Flew 12.4 nm in 10:13

    Attempt 1 at 4:29, runway 24: touch-and-go
      Complete circuit, left-hand: 5.0 nm in 4:03
      Legs: upwind 0:26, crosswind 1:15, downwind 1:40, base 2:58, final 3:25
      Touchdown: 236 m past the threshold, on the centerline, 55 kt, sinking 132 fpm
      Left none of the limits

    Attempt 2 at 9:04, runway 24: climb away
      Complete circuit, left-hand: 4.9 nm in 3:43
      Legs: upwind 4:36, crosswind 5:25, downwind 5:50, base 7:09, final 7:36
      Lowest point: 135 ft, 32 m before the threshold, 1 m left
      Outside the limits:
        6:07 downwind height error 136 ft, above the limit of 100 ft for 22 s
          began at 1109 ft (downwind), 1073 m past the threshold, 1170 m left
        8:46 approach speed 83 kt, above the limit of 75 kt for 19 s
          began at 300 ft (final), 736 m before the threshold, 1 m right

    Flight from 9:04, with no approach
      Partial circuit: 1.0 nm in 0:51
      Legs: upwind 9:04, crosswind 9:48
      Cut off at 9:55 by a reposition

    Attempt 3 at 11:45, runway 24: full stop
      Partial circuit: 1.5 nm in 1:27
      Legs: final 10:18
      Touchdown: 158 m past the threshold, 1 m right, 61 kt, sinking 420 fpm, 2 bounces
      Outside the limits:
        11:45 touchdown sink rate 420 fpm, above the limit of 300 fpm
        11:45 bounces 2, above the limit of 1

The exit code is 0 for a debrief, whatever it finds, 1 for a mistake in a file, 2 for a wrong
option or a file that can't be read, and 3 if the output was lost.

[NOTES.md](NOTES.md) has the exact rules, such as what counts as an approach, a bounce or a circuit.

### The log
The log is a CSV file, or `-` for standard input. Write at least one row a second, and more to catch
short bounces. It has these columns in any order, and others are ignored. One bad row refuses the whole
log, and the message gives its line.

| Column | What it holds |
|-|-|
| `time_s` | Seconds since the lesson began. It may run on or stand still during a pause or a replay, and only inside one may it go backward. |
| `latitude`, `longitude` | Degrees, to five places or more |
| `height_ft` | Height above the airfield |
| `speed_kt` | Airspeed, which reads 0 if the instructor has failed it |
| `on_ground` | `1` or `true` if any wheel touches, and otherwise `0` or `false` |
| `action` | Empty, or what the instructor did: `pause`, `resume`, `replay`, `replay_end` or `reposition`. Of a row with an action, only the time is read, so the rest may be empty. If a replay shows an earlier action again, that row should keep its time, and a `pause` or a `resume` has to. |

### The airfield
Start from [example/airfield.json](example/airfield.json). List each direction of a strip as its own
runway, with its threshold, its far end, its width, and its circuit's side and height.

### The school's limits
Start from [example/school.json](example/school.json). Each limit has a `min`, a `max` or both, as whole
numbers. A reading right on a limit is within it, and a limit that's left out isn't checked.

| Limit | What's measured |
|-|-|
| `downwind_height_error_ft` | Height above the circuit's (negative if below), while abeam the runway on the circuit's downwind, after the climb-out |
| `approach_speed_kt`, `approach_sink_fpm`, `approach_offset_m` | Airspeed, rate of descent and distance from the centerline, from `stable_below_ft` (300 unless it's given) down to 50 ft |
| `threshold_height_ft` | Height over the threshold |
| `touchdown_distance_m` | How far past the threshold the wheels first touched |
| `touchdown_sink_fpm` | Rate of descent in the last second logged before that |
| `bounces` | How often the wheels touched again |

### A simulator's own export
If your simulator writes other columns or units, describe them once in a JSON file, and name that with
`--format`:

    tmp/main example/export.csv --format example/format.json --airfield example/airfield.json --limits example/school.json

That prints [example/export.txt](example/export.txt). Its format, [example/format.json](example/format.json),
has every entry. Columns that a format doesn't name are ignored, even `action`.

| Entry | What it holds |
|-|-|
| `time`, `latitude`, `longitude`, `height`, `speed` | The name of each column. The speed is the airspeed. |
| `time_unit` | `s` or `ms` from any start, such as Unix time, or `clock`, as in `9:05:07` or `09:05:07.25` |
| `height_unit` | `ft` or `m` |
| `speed_unit` | `kt`, `mph`, `km/h` or `m/s` |
| `on_ground` | A list of flag columns. The wheels touch if any is on. |
| `separator` | Optional: `","`, which is the default, `";"`, `"\|"` or `"\t"` |
| `decimal_comma` | Optional: `true` if numbers and clock times have a comma for their point. A point is then refused. |
| `above_sea` | Optional: `true` if heights are above the sea. The airfield then needs an `elevation_ft`, which is subtracted, and may be negative or fractional. |
| `paused`, `replaying`, `slewing` | Optional: the name of a flag column |

A flag is on if it's `true`, in any case, or a number other than 0, and off if it's `false` or 0. A row
is flagged if `paused`, `replaying` or `slewing` is on, and then only those three are read.

### Damaged rows
A busy logger may write `NaN` for a reading, or cut a line short. Add `--skip-damaged`, with or without
`--format`, to leave those rows out and debrief the rest. The summary then ends with a line such as
"Left out 3 damaged rows, the first at line 12".

A row is damaged if it has more or fewer cells than the header, or if a value that's read is empty,
unreadable or out of range. Other mistakes, such as a missing column, a time that goes backward or a
misplaced quote, still refuse the log.

What a damaged row still shows of the instructor's actions isn't ignored. A damaged `pause` or `replay`
refuses the log if the rows after it would pass for flight, so mend that row by hand. After a damaged
`resume` or `replay_end`, the summary says which part of the lesson doesn't count.

## What's proved, and what's only tested
The proofs run from a row that has been read to the lines of the debrief, for runs that don't panic.
They take the geometry as given: distances, rates, courses, and being lined up or on final. They know
of a pause or a replay only from the rows that are kept. So if one of its actions is damaged or
missing, it isn't proved that paused rows stay out of the flight, or that flown ones stay in it.

A sample is a row of readings, and it's live if it's in no pause or replay. A step is the move from one
live sample to the next. A reposition cuts the flight into stretches, and no attempt spans two.

### The log
- Paused, replayed and flagged rows add no time and no distance, and every live sample is kept. No row
  of a replay cuts the flight, and an action that a replay only shows again is ignored. Telling which
  rows are flagged is only tested.
- The step across a marked reposition, or an export's slewing rows, has no distance. Outside a replay it
  ends the stretch, and inside one the next live sample settles it.
- Each step has the time and the distance that NOTES.md gives it, and is tested for a jump over the time
  given there. Spotting the jump itself is only tested.
- The lesson's time and distance are the sums of the steps that began or ended in the air. An orbit is
  timed by steps alone, too.
- A position that's briefly repeated keeps its ground speed and its track. That a longer repeat is a stop
  is only tested.
- The row after flagged rows keeps the rates of the one before them, or has none after a cut. Leaving
  their move out of the later rows' rates is only tested.
- A row that has been read is refused exactly when it ends a pause or a replay that never began, or takes
  live time backward, apart from the resumes that NOTES.md allows.
- A pause or a replay that's begun again without ending is noted, with the time that it may have hidden.
  So is a pause whose missing `resume` a replay shows. The warning in the debrief is only tested.
- An export's time starts at 0, and goes on by the exact difference between its live rows, even across
  midnight. It's refused exactly when it goes back, or past a billion seconds. Reading and rounding
  times, and converting units, are only tested.

### Damaged rows
- A row that's found to be damaged is either counted or refuses the log. No other row is counted, and
  none is without `--skip-damaged`. The summary's last line gives the count and the first one's line.
  Finding the damaged rows is only tested, and so is going on past them.
- A row that's left out neither starts an export's time nor moves it on.
- After a damaged reposition, the next live sample begins a new stretch, or in a replay, settles it as
  usual. Once a damaged `pause` is found outside a replay, no row of a replay that's timed at or before
  that replay's start ends it. Finding the actions and flags that a damaged row shows is only tested, and
  so are the refusal for a damaged start and the warning for a damaged end.

### Attempts
- Once the aircraft is flying, its next approach or wheel contact is always an attempt, and nothing
  else is. Any flying that was passed over before that, for its low airspeed, is found by the rule in
  NOTES.md. Its warning in the debrief is only tested.
- An approach lasts until the wheels touch, the stretch ends, or it first meets the rule for a climb
  away. A climb away has no wheel contact.
- A landing is a full stop if the aircraft slowed to taxi speed on its wheels before its next takeoff, a
  touch-and-go if it took off without that, and otherwise unfinished.
- Between a landing and any later attempt in the stretch, the aircraft took off again. So bounces make
  one landing, and they're counted as NOTES.md says.
- Every attempt has one paragraph in the debrief, in order, headed by its number and its outcome. The
  summary counts those attempts, and the complete circuits. Choosing an attempt's runway is only tested.

### Legs and circuits
- Each row of a flight is on one leg. Before orbits are joined, a course that's held for 5 s is never
  lost, and a briefer one begins no leg but the first or the last.
- Two downwind legs with just an orbit between them are always joined, and nothing else is.
- A circuit is complete exactly when it runs from a takeoff or a climb away to a touchdown or a
  climb away, has the five legs in order and none off the circuit, and a downwind leg came abeam.
- A track that goes from a departure round four sides to an arrival, and ends its base before the
  runway's middle, has those five legs. On other tracks, telling upwind from final and crosswind
  from base is only tested.

### Marks
- An attempt is marked once for an end of a limit if a reading was past that end where the limit is
  judged, and otherwise not at all. Working out the height over the threshold is only tested.
- The downwind height isn't judged in a climb-out, and is judged as usual from the row that ends it.
  Choosing the runway that the aircraft left is only tested.
- A mark is found with the school's limit, the first row outside it, the worst reading and the total time
  outside. Each mark has a line in its attempt's paragraph, and "Left none of the limits" is written
  only for an attempt with no mark.

### Everything else
The rest is only tested: reading the files, passing on their rows and the count of damaged ones, the
geometry, the circuit's side, the summary's count of each outcome, the line on how the log ends, the rest
of each line's wording and figures, and printing the lines.

The tests fly generated lessons whose outcomes are known, and interrupt them at any row with pauses,
replays, repositions and faults of the logger. A circuit has to get the same debrief in any export's
format, and a damaged log has to get the debrief that deleting its damaged samples gives, with their
count. No test uses a real simulator's log. To run all the checks, use `stet prove --thorough` and
`stet test --thorough --scripts`.

Ten hours at 50 rows a second take one or two seconds and 165 to 245 MB. An export with a clock and
decimal commas takes two or three seconds.

## Known limits
A log can't always show what happened or what the pilot meant, so the debrief follows simple rules.
These are the cases in which those rules can mislead.

### Approaches and landings
- A go-around from above 80% of the circuit's height isn't an attempt, and nor is one from above half of
  it that had lost under 100 ft. The two circuits are listed as one, and the first downwind isn't judged.
- A go-around is missed if the height keeps sagging after it. One that moves aside can be judged against
  a parallel strip.
- A low downwind that loses 100 ft in line with a runway, or 50 ft where that's enough for an approach, is
  listed as a climb away, and its height may go unmarked.
- A bounce that reaches 50 ft makes two landings.
- An approach doesn't go on through a gap in the log. With 11 s of rows missing on final, it's listed
  twice, first as unfinished.
- A mark with no time outside has no "began at" line. That happens if its only rows come just after an
  export's pause, or share their time with the row before.

### Circuits
- If the aircraft flies its downwind without first turning 45° from the runway that it left, that height
  isn't judged. If it turns early, even for one row, the rest of its climb may be marked as a low
  downwind. So may a climb from a runway that the airfield doesn't list, or one whose takeoff is before
  the log or a reposition, or in the 2 s after.
- A downwind departure is judged as the circuit's downwind.
- If a turn on downwind is too long or too wide to be an orbit, or comes too near the centerline, and the
  downwind after it comes abeam too, the height before the turn isn't judged. Any turn that does meet the
  rule counts as an orbit, even in a join, so the heights before it and in it are judged.
- If a lesson starts in the air and is cut before any approach, the airfield's first runway is
  assumed, so a downwind for the other direction is listed as upwind.

### Repositions
- An unmarked reposition that's small enough to have been flown is taken as flown. So a lift of 250 ft on
  final, between rows that are 2 s apart, is a climb away and then a second attempt. Between two rows in
  one whole second, 180 ft can be missed, or 147 m at 65 kt.
- A move that small is also missed if it's marked during a replay, or made during an export's pause. It
  adds no distance, but it may finish an attempt or a circuit. Except in an export, it counts in the ground
  speed, the track and the sink rate too.
- A slew after a marked `reposition` counts as flown, unless it's paused or flagged.
- A recorded `reposition` with a new time cuts the flight if the wheels touch or lift in that very step.
  The attempt may then be unfinished, and the rest of a long bounce may be listed as another.

### Pauses and replays
- An action or a flag that's lost altogether, as in a row that's cut short before it, is as if it had never
  been logged. So a pause or a replay may be taken as flown, unless its end or another flagged row shows it.
- A missing `resume` isn't noticed if the next `pause` is lost or damaged too, or if a replay shows the
  `resume` with just the time of the pause or of the replay's start. If the instructor has paused again
  before a replay shows it, it ends that pause too. The log is then refused at the real `resume`, or if
  there's none, the paused rows count.
- If the clock stands still, and a replay shows the `pause` at which it stopped without its `resume`,
  that's a new pause. The flying until the next `resume` is lost, and the debrief says so. If it shows
  a `resume` with that time but not the `pause` after it, and a sample comes before the real `resume`,
  the log is refused.
- A log is refused if a replay shows an earlier replay's own `replay` and `replay_end` rows.

### Times and readings
- Rates are only as exact as the times, including those of actions. If a logger gives an action the time
  of its next row, at one row a second, 740 fpm can be marked as over 1,000 just after a pause.
- Where rows share a time, as with a clock of whole seconds, the next row can have twice the real sink
  rate, which may be marked. For a second after flagged rows, the rates may be far too high or too low.
- A move of over 50 m or 30 ft between two rows that share a time is a jump, if that time has a fraction
  or there's an action between them.
- In an export with less than a row a second, a pause may be taken for a jump, as it is at 65 kt with
  a row every 5 s.
- A position that's repeated on the wheels for over 2 s is a full stop, and so is any repeat there if the
  rows are over 2 s apart. A real halt is seen up to 2 s late, and is missed if the flight is cut by then.
- A touchdown in a repeat is placed where the position stuck. If the position then catches up, that step
  may be a jump in a log of many rows a second. If it doesn't, the next rows may be slow enough for a stop.
- A stretch that begins in the air with no airspeed can't be told from slewing, so its first landing is left
  out, and the debrief warns that an attempt may be missing. A long slew gets that warning too, and a
  landing within about 12 s of a reposition gets none.
- A failed airspeed is printed and judged as it's logged, so it's marked as too slow. It also makes a
  smaller step a jump: one at over 157 kt with a row a second, or 84 kt with a row every 4 s.
- One elevation serves the whole airfield, so heights over a higher or lower runway are off by the
  difference.

### Damaged logs
- Nothing in a damaged row is judged, so a touchdown, a bounce or a reading outside a limit may be missed or
  placed late, and a bad touchdown may be cleared. A damaged row can also cause a false sink mark if rows
  share a time, or make a jump beside an export's pause.
- A line that's cut short in its last cell is believed, so a speed of `122` may be read as `12`.
- One line that's cut short inside quotes refuses the log, but two can hide the rows between them,
  uncounted, with or without `--skip-damaged`.
- With `--skip-damaged`, a bad first time in an export can have every good row called damaged.
- An export's short row is taken to have lost its last cells. If it lost earlier ones, another
  column's `1` or `true` may be read as a flag.
- The flying after a damaged `resume` or `replay_end` isn't debriefed. Its warning may also be given when
  no flying was lost.
- A damaged `pause` can refuse the log needlessly, if the instructor's `resume` comes in a replay with no
  later time than that replay's start, or if the `pause` is only a recorded one and its replay shows no
  sample before the `resume`.
- A damaged `pause` is wrongly taken as recorded if its replay began among an earlier pause's samples, and
  the instructor paused there.
- If a whole `pause` follows a damaged `pause` or `replay`, with no sample between, the time up to it is
  taken as live, which can add up to 10 s to one step.
