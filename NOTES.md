# Notes

## Open questions
- Should a damaged row in a pause or a replay get the warning of a missing end, even if it shows no
  action? It may be a `resume` that was cut short before its name, but it may as well be a sample. So
  today it's as if it had never been logged, and rule 18 doesn't cover it.

## Rules that must always hold
Where a log can't show what happened, they hold within the limits that README.md gives.

1. Every approach appears in the debrief once, with the outcome that was really flown.
2. Several bounces in one arrival count as one landing.
3. Repositioning the aircraft never adds distance or completes a maneuver. No limit lets a marked
   reposition add distance.
4. Paused time never counts as flying, and so never toward an orbit's 3 minutes.
5. A replay never creates another attempt.
6. An attempt is marked for a limit if it left that limit, and never if it didn't.
7. An orbit never hides a downwind that was flown outside the height limit.
8. A circuit is complete only if its downwind came abeam the runway.
9. A climb-out is never marked for its downwind height, and the height after it is judged as usual.
10. A touch-and-go is never called a full stop because of what the airspeed reads.
11. The same flight gets the same debrief, whatever its columns, units and starting time.
12. A flagged row never counts as flying, and a replayed one never creates an attempt.
13. The move across flagged rows never adds distance, or counts in a sink rate or ground speed.
14. No damaged row is left out without being counted in the debrief.
15. A log with no damaged row gets the same debrief with `--skip-damaged` as without it.
16. Without `--skip-damaged`, no row is left out for its damage.
17. A position that's repeated for up to 2 s, at over 15 kt, is never itself a stop.
18. Flying that's lost to a damaged `resume` or `replay_end` is never lost in silence.
19. Time after a damaged `pause` never counts as flying because of what a replay shows.

## Other rules
The log
- Pauses and replays have to be marked. A log is refused if its time goes backward while live, or if
  it has a `replay_end` or a `resume` with no start, since it may hide one. A `resume` before the
  first sample is allowed. One bad row refuses the whole log, and the message gives its line, unless
  it's damaged and `--skip-damaged` leaves it out.
- A pause and a replay are independent, and the flight goes on only when both have ended. If the log
  ends inside one, the debrief says so. It also does if one is begun again before it has ended, at a
  later time than the flight stopped, since its end may have been lost. If a replay ends a pause with a
  `resume` that's timed after the latest `pause` and before the replay's start, the debrief says that
  nothing counts until the simulator is live again.
- In a replay, a `pause`, `resume` or `reposition` that repeats the time and the action of a row
  outside any replay is part of the recording, and is ignored. Any other action may be the
  instructor's. So may a repeat whose time isn't before the flight stopped, since the clock may be
  standing still, unless it's a `resume` with no pause to end. Such a `pause` or `resume` is obeyed,
  and such a `reposition` is settled by the next live sample, as README.md says. If a repeat ends a
  pause, and another `resume` comes before any live sample, the pause lasted until that one.
- A step that can't have been flown is a reposition, even if it isn't marked. That's 50 m more than
  twice the airspeed plus 60 kt would cover, or 30 ft more than 9,000 fpm would. Two samples that
  share a whole second are tested as README.md says. A damaged row's `reposition` counts as an action
  between them.
- More than 10 s without a sample isn't flying time. It's a pause if the aircraft stayed put, and
  otherwise it cuts the flight as a reposition does.
- Ground speed, track and sink rate are taken over the last second or more, from the first of any
  rows that share a time. They leave out a move across a silence, across a pause with no live time,
  or across flagged rows. The row that ends such a step keeps the rates of the one before. A repeated
  position keeps its ground speed and track for 2 s, as README.md says.
- No maneuver is recognized in the first 2 s of the log or after a cut, while the simulator settles.
  After that, an aircraft in the air is first flying once its airspeed and ground speed are both over
  15 kt.
- Times in the debrief are the log's own, and an export's count from its first live row that's kept.
  Durations leave out pauses and replays, and the distance and time flown leave out the ground roll.

A simulator's own export
- Spaces don't count around a quoted cell either, or around a name in the format. So two columns
  whose names differ only by such spaces are a repeated column. A format may name one column twice.
- Every flag that's read has to be valid, even if another has already settled the matter.
- A clock time has one or two digits of hours, up to 23, and two each of minutes and seconds, up to
  59. So `24:00:00` and a leap second are refused.
- A time is read to the nanosecond, and may be up to 10^28 s either side of 0. It's compared with
  the last live row's as it's read, and only the time since the first live row is rounded, to a
  millisecond.
- The ranges are those of any log, once the values are converted: a million feet above or below the
  airfield, a million knots, and a billion seconds from the first live row.
- A slewing row that isn't replaying cuts the flight even if it's paused too. If the last row is only
  slewing, the debrief says nothing of how the log ends.

Damaged rows, with `--skip-damaged`
- A row is damaged if it would be refused for its number of cells, or for a value that's empty,
  unreadable or out of range. That includes an unknown action, a point for a decimal comma, and an
  export's time that's over a billion seconds from the first. It counts even in a pause or a replay.
- An export's time is read before its measurements, so one that goes backward refuses the log even if
  they're damaged. In the program's own log, such a row is left out.
- A row with a line break in a quoted cell is one row, numbered by its last line. A damaged one
  refuses the log if it may have taken in other rows: if it runs over several lines and its quotes
  are wrong, or such a cell has as many separators as the header.
- A damaged row shows an action if its `action` cell is that name or the start of it, in any case.
  With more or fewer cells than the header, it also does if any cell is the whole name.
- One that shows a `reposition` still cuts the flight at the next live sample, as a jump or a gap if
  the step is one. In a replay, it's settled as any reposition there is.
- One that shows a `pause`, or a `replay` that isn't already on, refuses the log if a live sample comes
  before its `resume` or `replay_end`. Any other mistake in the log is reported first.
- A `resume` in a replay doesn't end such a pause unless it's timed after the replay's start. None does if
  a `replay_end` may have been lost, or if a replay began after live time had passed in that pause.
- But a damaged `pause` in a replay is taken as recorded, if it's the only one, and that replay shows
  samples and then a `resume` without the `pause` that was logged for it.
- One that shows a `resume` in a pause, or a `replay_end` in a replay, doesn't end it. If any sample
  comes before that hold ends or is begun again, the debrief says that nothing counts from when the
  flight stopped until the simulator is live again. A hold has one such line, so one that was begun
  again keeps that earlier end, unless such a sample came later.
- Once such an action has been lost, a replay may show a `pause` that's taken for a new one. The samples
  in that pause get the same line.
- An export's damaged row keeps the flags that can be read, unless it has too many cells. With too
  few, only `0`, `1`, `false` or `true` can be. If `replaying` can't, it's as in the row before.
- The count has commas, as in `1,500`, and the line has none.

Attempts
- An approach begins when the aircraft is descending, has lost 50 ft, is no higher than 80% of the
  circuit's height, and tracks within 30° of a runway inside its funnel. That runs from 5 nm out to
  the runway's middle, and reaches 100 m beyond each edge, widening by 10° from the threshold. So
  breaking off on base isn't an attempt.
- After a takeoff or a climb away, it has to have lost 100 ft if it's above half of the circuit height
  of the runway that it's approaching. A loss is counted from the flight's highest point so far.
- A landing is any wheel contact after flight, with or without an approach, on or off a runway.
- An attempt's runway is one that it was lined up with, at its touchdown or last before its lowest
  point, or else the nearest. Of several, it's one that the wheels touched, and then the one with the
  least sum of the distance beside it and the drift across it in the last 10 s lined up.
- A takeoff's runway is chosen in the same way, at its last wheel contact.
- A landing lasts until the aircraft is 50 ft above its last wheel contact. Each new contact is a
  bounce, until the wheels have stayed down for 3 s.
- A bounce that's followed by a go-around is a touch-and-go, since the wheels touched.
- A full stop is a ground speed of 15 kt or less on the wheels, whatever the airspeed, so a
  stop-and-go is one.
- A climb away is a gain of 200 ft from the approach's lowest point, or 20 s in which the aircraft is
  neither lined up with a runway nor getting any lower.

Circuits and limits
- A circuit is complete if it runs from a takeoff or a climb away through all five legs, in order, to
  a touchdown or a climb away, within 5 nm of the runway and with no cut, and a downwind leg comes
  abeam the runway. A leg of under 5 s joins the one before it, unless it's the first or the last.
- A downwind leg that passes the whole runway between two rows has come abeam it, though there's no
  height to judge.
- Flight that leads to no attempt is listed with its legs, but isn't compared with the limits. An
  attempt is compared up to its touchdown or its lowest point, even if it's unfinished.
- The legs of a flight with no attempt are named for the runway that it took off from, or else the
  one last used, or else the airfield's first.
- The approach's speed, sink rate and offset are judged from where the approach begins. They're also
  judged on the base and final legs that end the flight, from its highest point before the approach.
- The height over the threshold is taken where the last final leg last crosses it, lined up. With no
  such crossing, as in a landing short, it isn't judged.
- Readings are rounded to whole units before they're compared. Each end of a limit is reported once
  for an attempt, with where it was first passed, the worst reading and the total time outside.
  Each row outside adds the step that led to it, and the total is rounded up to a second.
- A circuit on the wrong side and a touchdown off the runway are always pointed out.
