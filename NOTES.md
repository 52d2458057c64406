# Notes

## Open questions
- SPEC.md names no simulator and no file format. The log is a CSV of our own, and the airfield and
  the school's limits are JSON. A real simulator's export has to be converted.
- SPEC.md gives three outcomes, but an approach that's cut off by a reposition has none of them. It's
  listed as *unfinished*, so that the instructor can still discuss it. Should it be left out?
- A bounce that's followed by a go-around is a touch-and-go, since the wheels touched. Some schools
  would call it a climb away.

## Rules that must always hold
1. Every approach appears in the debrief once, with the outcome that was really flown.
2. Several bounces in one arrival count as one landing.
3. Repositioning the aircraft never adds distance or completes a maneuver.
4. Paused time never counts as flying.
5. A replay never creates another attempt.
6. An attempt is marked for a limit if it left that limit, and never if it didn't.
