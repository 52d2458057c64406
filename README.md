# Every Approach in the Lesson

`debrief` cuts a flight simulator's log into circuits and landing attempts. It calls each attempt a
full stop, a touch-and-go or a climb away, and shows where it left the school's own limits. An
attempt that's cut off, as by a reposition, is listed as unfinished.

    stet build
    tmp/main example/lesson.csv --airfield example/airfield.json --limits example/school.json

That prints [example/debrief.txt](example/debrief.txt), from a made-up lesson. Here is one attempt:

    Attempt 2 at 9:04, runway 24: climb away
      Complete circuit, left-hand: 4.9 nm in 3:43
      Legs: upwind 4:36, crosswind 5:25, downwind 5:50, base 7:09, final 7:36
      Lowest point: 135 ft, 32 m before the threshold, 1 m left
      Outside the limits:
        6:07 downwind height error 136 ft, above the limit of 100 ft for 22 s
          began at 1109 ft (downwind), 1073 m past the threshold, 1170 m left
        8:46 approach speed 83 kt, above the limit of 75 kt for 19 s
          began at 300 ft (final), 736 m before the threshold, 1 m right

The exit code is 0 for a debrief, whatever it finds, 1 for a mistake in a file, 2 for a wrong
option or a file that can't be read, and 3 if the output was lost.

## The log
A CSV file, or `-` for standard input, with these columns in any order. Others are ignored. Write at
least one row a second, and more to catch short bounces.

| Column | What it holds |
|-|-|
| `time_s` | Seconds since the lesson began. It may run on or stand still during a pause or a replay, and only inside one may it go backward. |
| `latitude`, `longitude` | Degrees, to five places or more |
| `height_ft` | Height above the airfield |
| `speed_kt` | Airspeed |
| `on_ground` | `1` or `true` if any wheel touches, and otherwise `0` or `false` |
| `action` | Empty, or what the instructor did: `pause`, `resume`, `replay`, `replay_end` or `reposition`. Of a row with an action, only the time is read, so the rest may be empty. If a replay shows an earlier action again, that row has to keep its time. |

## The airfield
See [example/airfield.json](example/airfield.json). List each direction of a strip as its own
runway, with its threshold, its far end, its width, and its circuit's side and height.

## The limits
See [example/school.json](example/school.json). Each limit has a `min`, a `max` or both, as whole
numbers. A reading right on a limit is within it, and a limit that's left out isn't checked.

| Limit | What's measured |
|-|-|
| `downwind_height_error_ft` | Height above the circuit's (negative if below), while abeam the runway on the circuit's downwind |
| `approach_speed_kt`, `approach_sink_fpm`, `approach_offset_m` | Airspeed, rate of descent and distance from the centerline, from `stable_below_ft` (300 unless it's given) down to 50 ft |
| `threshold_height_ft` | Height over the threshold |
| `touchdown_distance_m` | How far past the threshold the wheels first touched |
| `touchdown_sink_fpm` | Rate of descent in the last second logged before that |
| `bounces` | How often the wheels touched again |

[NOTES.md](NOTES.md) says exactly what counts as an approach, a bounce and a circuit.

## Orbits
A track can't always show what the pilot meant, so the debrief follows simple rules.

If the aircraft leaves a downwind leg and is on downwind again within 3 minutes, all of it is one
downwind leg. It's listed once, with its first time, and its height is judged wherever it's abeam
the runway, in the turn too. Several orbits join in the same way, and each has its own 3 minutes.
- The time runs from the start of the leg that followed to the start of the new downwind. Exactly 3
  minutes is within it, and pauses and replays don't count.
- The aircraft has to stay at least 100 m to one side of the extended centerline for all that time,
  and no leg in between may be off the circuit.
- Any other turn, such as an orbit on final, is listed as the legs that it looks like.

The circuit's downwind is the last downwind leg that comes abeam the runway, that is, between its
two ends. The height is judged on that leg alone, so an overhead join isn't marked, and the
circuit's side is taken from it. If none comes abeam, the circuit is partial, and its side is that
of the last downwind leg.

These rules have limits. If a turn takes over 3 minutes, comes within 100 m of the centerline or
leaves the circuit, and the downwind after it comes abeam too, the height before the turn isn't
judged. And any other turn that meets the rules counts as an orbit, even in a join, so the heights
before it and in it are judged.

## What's proved, and what's tested
The log is first cut into stretches of unbroken flight, and attempts are found in one stretch at a
time. These are proved:
- A sample between a pause and its resume, or a replay and its end, leaves no trace in any stretch,
  and that time is added to no step of the flight.
- A marked reposition closes the stretch as it was, and the first point of a stretch carries no time
  and no distance.
- Between a landing and any later attempt in the stretch, the aircraft took off and climbed 50 ft. So
  bounces make one landing. Once the aircraft is flying, its next wheel contact is always a landing.
- A landing is a full stop if the aircraft was slow on the ground before its next takeoff, a
  touch-and-go if it took off without that, and otherwise unfinished. A climb away has no wheel contact.
- A series of readings breaches a limit exactly when one of them is past it, and the breach names
  the first such reading and the worst.
- Of the legs that are recognized, no two downwind legs have just an orbit between them, by the
  rules above. That nothing else is joined is only tested.
- An attempt is marked for its downwind height exactly when a row of the circuit's downwind is abeam
  the runway and outside the limit.
- A circuit is complete only if one of its downwind legs came abeam the runway. That a real circuit
  is counted is only tested.

The rest is only tested: reading the files, the geometry, spotting an unmarked reposition, what
counts as slow, when a stretch is first taken to be flying, recognizing approaches, climbs away and
legs, the circuit's side, counting bounces, taking the other readings, the totals and the wording.
The tests fly generated lessons with a pause, a replay or a reposition at any row, and with orbits
and detours. None uses a real simulator's log.

Ten hours at 50 rows a second take about a second and 175 MB.
