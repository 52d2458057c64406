# Notes

## Rules that must always hold
Where a log can't show what happened, they hold within the known limits that README.md gives.

1. Every approach appears in the debrief once, with the outcome that was really flown. Several bounces
   in one arrival count as one landing.
2. A stop is never made up. A touch-and-go isn't called one for what the airspeed reads, and nor is a
   position that's repeated for up to 2 s, at over 15 kt.
3. Repositioning the aircraft never adds distance or completes a maneuver. The step across a marked
   reposition has no distance, without exception.
4. Paused, replayed and flagged rows never count as flying, even after a damaged `pause`, whatever a
   replay shows. So they create no attempt, and their time doesn't go toward an orbit's 3 minutes. The
   move across flagged rows adds no distance, and counts in no sink rate or ground speed.
5. An attempt is marked for a limit if it left that limit, and never if it didn't. An orbit never hides
   a downwind's height. A climb-out is never marked for it, and the height after one is judged as usual.
6. A circuit is complete only if its downwind came abeam the runway.
7. The same flight gets the same debrief, whatever its columns, units and starting time.
8. A row is left out for its damage only with `--skip-damaged`, and is then counted in the debrief. The
   option changes nothing for a log with no damaged row.
9. Flying that's lost to a damaged `resume` or `replay_end` is never lost in silence, if the row still
   shows that action.

## Other rules
### Pauses, replays and repositions
- A log is refused if it has a `replay_end` or a `resume` with no start, since it may hide one. A
  `resume` before the first sample is allowed.
- A pause and a replay are independent, and the flight goes on only when both have ended. If the log
  ends inside one, the debrief says so.
- In a replay, a `pause`, `resume` or `reposition` that repeats the time and the action of a row
  outside any replay is part of the recording, and is ignored. Any other action may be the
  instructor's. So may a repeat whose time isn't before the flight stopped, since the clock may be
  standing still, unless it's a `resume` with no pause to end. Such a `pause` or `resume` is obeyed.
  If a repeat ends a pause, and another `resume` comes before any live sample, the pause lasted until
  that one.
- A `reposition` outside a replay always cuts the flight. One in a replay that isn't ignored is settled
  by the next live sample. If that's no jump from the last one, and its wheel contact is the same, the
  flight goes on, and that step keeps its time and adds no distance. Otherwise, or if no live sample
  follows, the flight is cut off by a reposition.
- The summary says that a `resume` or a `replay_end` may be missing if a pause or a replay is begun again
  before it has ended, at a later time than the flight stopped. If a replay ends a pause with a `resume`
  that's timed after the latest `pause` and before the replay's start, it says that nothing counts until
  the simulator is live again. If the log ends first, it says that instead.

### Steps and rates
- A step that can't have been flown is a jump, and is taken as a reposition. That's 50 m more than
  twice the airspeed plus 60 kt would cover, or 30 ft more than 9,000 fpm would.
- Two samples that have the same time, a whole second, and no action between them, are tested for a jump
  as if they were 1 s apart. The step still has its distance and no time. A damaged row's `reposition`
  counts as an action between them.
- More than 10 s without a sample isn't flying time. It's a pause if the aircraft stayed put, and
  otherwise it's a gap, which cuts the flight as a reposition does.
- Ground speed, track and sink rate are taken over the last second or more, from the first of any
  rows that share a time. They leave out a move across a silence, across a pause with no live time,
  or across flagged rows. The row that ends such a step keeps the rates of the one before.
- A row with exactly the latitude and longitude of the row before keeps that row's ground speed and
  track, if that speed was over 15 kt. This lasts for 2 s of flying time from the position's first row,
  exactly 2 s included, and after that it's a stop. Sink rates, distances and jumps take the positions
  as they're logged.
- No maneuver is recognized in the first 2 s of the log or after a cut, while the simulator settles.
  After that, an aircraft in the air is first flying once its airspeed and ground speed are both over
  15 kt.
- The warning of a low airspeed takes a stretch's rows with a ground speed over 15 kt, after those 2 s
  and before the aircraft is first flying or on its wheels. If the first and last are 10 s or more of
  flying time apart, a line with their times follows the "Flew" line.
- Times in the debrief are the log's own. Durations leave out pauses and replays, and the distance and
  time flown leave out the ground roll.

### A simulator's own export
- Spaces around the log's names and values don't count, even around a quoted cell, and nor do those
  around a name in the format. So two columns whose names differ only by such spaces are a repeated
  column. A format may name one column twice.
- Every flag that's read has to be valid, even if another has already settled the matter.
- Times count from the first live row that's kept, and so do whole seconds. One that's earlier than the
  last live row's is refused.
- A clock time has one or two digits of hours, up to 23, and two each of minutes and seconds, up to
  59. So `24:00:00` and a leap second are refused. It's on the day that puts it nearest the last live
  row's, the later on a tie, so a lesson may cross midnight.
- A time is read to the nanosecond, and may be up to 10^28 s either side of 0. It's compared with
  the last live row's as it's read, and only the time since the first live row is rounded, to a
  millisecond.
- The ranges are those of any log, once the values are converted: a million feet above or below the
  airfield, a million knots, and a billion seconds from the first live row.
- The step across flagged rows has no time. It's never a gap, but it's a jump if it couldn't have been
  flown in 1 s.
- A slewing row is a marked reposition, even if it's paused too. If it's replaying, the next live row
  settles it as any reposition in a replay, using that 1 s, and the step is still one across flagged rows.
- If the last row is replaying, or else paused, the debrief says that the log ends there. If it's only
  slewing, the debrief says nothing of how the log ends.

### Damaged rows, with `--skip-damaged`
- Damage includes an unknown action, a point for a decimal comma, and an export's time that's over a
  billion seconds from the first. A damaged row is counted even in a pause or a replay. The count has
  commas, as in `1,500`, and the line has none.
- The flight goes on from the sample before to the one after, as when a logger misses rows. That step
  has its time and its distance, and one of over 10 s is a gap.
- An export's time is read before its measurements, so one that goes backward refuses the log even if
  they're damaged. In the program's own log, such a row is left out.
- A row with a line break in a quoted cell is one row, numbered by its last line. A damaged one
  refuses the log if it may have taken in other rows: if it runs over several lines and its quotes
  are wrong, or such a cell has as many separators as the header.
- A damaged row shows an action if its `action` cell is that name or the start of it, in any case.
  With more or fewer cells than the header, it also does if any cell is the whole name. One that shows no
  action gets no warning of a missing end, even in a pause or a replay, since it may as well be a sample.
- One that shows a `reposition` still cuts the flight at the next live sample, as a jump or a gap if
  the step is one. In a replay, it's settled as any reposition there is.
- One that shows a `pause`, or a `replay` that isn't already on, refuses the log if a live sample comes
  before its `resume` or `replay_end`. Any other mistake in the log is reported first.
- A `resume` in a replay doesn't end such a pause unless it's timed after the replay's start. None does if
  a `replay_end` may have been lost, or if a replay began after live time had passed in that pause.
- But a damaged `pause` in a replay is taken as recorded, if it's the only one, and that replay shows
  samples and then a `resume` without the `pause` that was logged for it.
- One that shows a `resume` in a pause, or a `replay_end` in a replay, doesn't end it. If any sample
  comes before that hold ends or is begun again, the debrief says that nothing counts from when the
  flight stopped until the simulator is live again. A hold has one such line, so one that was begun
  again keeps that earlier end, unless such a sample came later.
- Once such an action has been lost, a replay may show a `pause` that's taken for a new one. The samples
  in that pause get the same line.
- An export's damaged row keeps the flags that can be read, unless it has too many cells. With too
  few, only `0`, `1`, `false` or `true` can be. If `replaying` can't, it's as in the row before.

### Attempts
- An approach begins when the aircraft is descending, has lost 50 ft, is no higher than 80% of the
  circuit's height, and tracks within 30° of a runway inside its funnel. That runs from 5 nm out to
  the runway's middle, and reaches 100 m beyond each edge, widening by 10° from the threshold. So
  breaking off on base isn't an attempt.
- After a takeoff or a climb away, it has to have lost 100 ft or more if it's above half of the circuit
  height of the runway that it's approaching. A loss is counted from the flight's highest point so far.
- A landing is any wheel contact after flight, with or without an approach, on or off a runway.
- An attempt's runway is one that it was lined up with, at its touchdown or last before its lowest
  point, or else the nearest. Of several, it's one that the wheels touched, and then the one with the
  least sum of the distance beside it and the drift across it in the last 10 s lined up. A takeoff's
  runway is chosen in the same way, at its last wheel contact.
- A landing lasts until the aircraft is 50 ft above its last wheel contact. Each new contact is a
  bounce, until the wheels have stayed down for 3 s. A bounce that's followed by a go-around is a
  touch-and-go, since the wheels touched.
- A full stop is a ground speed of 15 kt or less on the wheels, so a stop-and-go is one.
- A climb away is a gain of 200 ft from the approach's lowest point, or 20 s in which the aircraft is
  neither lined up with a runway nor getting any lower.

### Circuits
- A circuit is complete if it runs from a takeoff or a climb away through all five legs, in order, to
  a touchdown or a climb away, within 5 nm of the runway and with no cut, and a downwind leg comes
  abeam the runway. A leg of under 5 s joins the one before it, unless it's the first or the last.
- The circuit's downwind is the last downwind leg that comes abeam the runway, that is, between its two
  ends. One that passes the whole runway between two rows has come abeam, though there's no height to
  judge. The height is judged on that leg alone, so an overhead join isn't marked, and the circuit's side
  is taken from it. If none comes abeam, the side is that of the last downwind leg.
- If the aircraft leaves a downwind leg and is on downwind again within 3 minutes, that's an orbit, and
  all of it is one downwind leg. It's listed once, with its first time, and its height is judged wherever
  it's abeam the runway, in the turn too. Each of several orbits has its own 3 minutes.
- Those 3 minutes run from the start of the leg that followed to the start of the new downwind, and
  exactly 3 minutes is within them. The aircraft has to stay at least 100 m to one side of the extended
  centerline for all that time, and no leg in between may be off the circuit. Any other turn, such as an
  orbit on final, is listed as the legs that it looks like.
- After a takeoff or a climb away, the aircraft is climbing out until its track first differs by more
  than 45° from the direction of the runway that it left: the one it took off from, or the climb away's
  own. That's counted from the last wheel contact or the lowest point. Legs, sides and complete circuits
  take no notice of a climb-out, so one from 24 may be listed as a downwind for 09.
- The legs of a flight with no attempt are named for the runway that it took off from, or else the
  one last used, or else the airfield's first.
- A circuit on the wrong side and a touchdown off the runway are always pointed out.

### The school's limits
- Flight that leads to no attempt is listed with its legs, but isn't compared with the limits. An
  attempt is compared up to its touchdown or its lowest point, even if it's unfinished.
- The approach's speed, sink rate and offset are judged from where the approach begins. They're also
  judged on the base and final legs that end the flight, from its highest point before the approach.
- The height over the threshold is taken where the last final leg last crosses it, lined up. With no
  such crossing, as in a landing short, it isn't judged.
- Readings are rounded to whole units before they're compared. Each end of a limit is reported once
  for an attempt, with when it was first passed and the worst reading.
- Each row outside a limit adds the step that led to it to the time outside. If that total is more than
  0, the mark gives it, rounded up to a second, and the place where it began. The height over the
  threshold, the touchdown and the bounces have no such time.
