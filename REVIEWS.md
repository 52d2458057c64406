# Reviews

## 2027-01-09, at 694b45e
Tried, through the built program:
- 300 generated lessons of four attempts, at 1 to 20 rows a second, with wind, noise and bounces,
  half of them with 3% of their rows damaged. Every outcome, runway and count was right.
- A turnback, high, low and early go-arounds, a doubled log, doubled rows, CR LF, a BOM, NUL bytes,
  padded quotes, and `NaN` or `inf` in a flag.
- Each row of both examples damaged in turn, and damaged actions beside pauses and replays.
- 4,000 randomly edited examples, with and without `--skip-damaged`. None panicked, and each that was
  accepted without the option got the same debrief with it.
- Eight logs of 1,800,000 rows, such as all damaged or all at one time. None took over 4 s.

The inputs below use these:

    L=example/lesson.csv
    d() { tmp/main - --airfield example/airfield.json --limits example/school.json "$@"; }

### Bugs
**1. The flying after a damaged `resume` can be lost with no warning.** Here the instructor replays
the second approach, which had a pause in it, and just the real `resume` is damaged:

    { sed -n 1,553p $L; echo 595.86,,,,,,replay; sed -n 471,510p $L
      echo 595.86,,,,,,replay_end; sed -n '554,$p' $L; } |
      sed '481s/resume/resu/' | d --skip-damaged

- Right: the undamaged log's debrief, with a climb away at 9:04 and 2 complete circuits, or else a
  line that nothing from 7:58 to 9:55 counts. README.md says "After a damaged `resume` or
  `replay_end`, the debrief says what it couldn't count", and it does say so without the replay.
- Got: exit 0, "Attempt 2 at 7:58, runway 24: unfinished", "Cut off at 7:58 by a reposition", and 1
  complete circuit. The climb away and its 83 kt mark are gone. The only hint is "Left out 1 damaged
  row". With line 481 deleted and no option, the loss is the same, and there's no hint at all.
- The same happens with no replay, if the next `pause` is damaged too:

      sed '481s/^[0-9.]*/NaN/;554s/^[0-9.]*/NaN/' $L | d --skip-damaged

**2. After a damaged `pause`, paused rows can count as flying.** Here the instructor pauses, replays
the approach that had an earlier pause in it, and ends the lesson while still paused:

    { sed -n 1,553p $L; echo NaN,,,,,,pause; echo 600,,,,,,replay; sed -n 470,490p $L
      echo 640,,,,,,replay_end; seq -f '%g,52.030307,-1.116524,767.6,75,0,' 641 760; } |
      d --skip-damaged

- Right: a refusal at line 554, as README.md and NOTES.md say of a damaged `pause` that live samples
  follow. It is refused if the replay shows no `pause` and `resume`. With 595.86 for the `NaN`, the
  debrief has "Flew 10.8 nm in 8:37". Paused time never counts as flying (SPEC.md, and rule 4).
- Got: exit 0, "Flew 10.8 nm in 10:42", and a downwind leg at 10:41 that was never flown. If such a
  pause comes in the landing roll, at 50 kt, an unfinished landing is called a full stop.

**3. Two lines that are cut short inside quotes can hide all the rows between them, uncounted.** This
is rare. Here the log has an ignored column of empty, quoted notes, and two lines lose their last
character:

    sed '1s/$/,note/;2,$s/$/,""/' $L | sed '200s/"$//;300s/"$//' | d --skip-damaged

- Right: a refusal, as README.md says of a line that's cut short inside quotes, and as either line
  gets alone. Or else all 3 attempts, with the 2 rows counted (rules 1 and 14).
- Got: exit 0, "2 attempts" and no "Left out" line. Lines 201 to 300 aren't read, so the touch-and-go
  at 4:29 is missing, and the first flight is cut off by a gap. It's the same without the option.

### For the owner to decide
These follow the rules or the limits in README.md and NOTES.md, but could hurt a user. All were seen
with `--skip-damaged`.

- **One damaged action can still lose the lesson.** With `NaN` for the time of the `pause` at line
  480, the log is refused, though no sample lies in that pause. The message is "line 481: resume
  without a pause", which isn't the damaged line. With `NaN` in the `resume` at line 556, the full
  stop after it is dropped, with a warning, though the row still says `resume`.
- **A bad first time in an export has every good row called damaged.** With Unix times, and `0` in the
  first row, the example export gets exit 0, "0 attempts" and "Left out 158 damaged rows, the first
  at line 3". The bad row is line 2.
- **A line that's cut short in its last cell is believed.** If an export's speed is its last column,
  and `122,2` km/h is cut to `12`, the approach is marked at 6 kt, and nothing is counted. README.md
  doesn't give this limit.
- **A damaged row can cause a false mark, if rows share a time.** A steady 700 fpm, at two rows a
  second with whole seconds for times, is marked as 1,050 fpm if the first row of a second is damaged.
- **A damaged touchdown can clear a bad landing.** With `NaN` for the height at line 646, the landing
  at 420 fpm with 2 bounces gets "Left none of the limits". Its paragraph doesn't mention the damage.
- **Damaged rows beside an export's pause can pass for a jump.** With `NaN` for the height in lines 37
  to 40 of the example export, one approach is listed twice, first as unfinished.
- **A replay whose `replay` and `replay_end` are both cut short is flown.** With lines 672 and 718 cut
  before their action, the replayed landing is a fourth attempt.
- **One line that's cut short inside quotes refuses the log,** so the option does little for an export
  that quotes every cell. The message names the line after it.

## 2027-01-09, at 0d07902
The review above looked mostly at damaged rows, and its three bugs are still open. This one looked at
the flying, the airfield and the other files. Tried, through the built program:
- 1,500 generated lessons of three tidy circuits, each debriefed with one strip and again with a
  crossing, a parallel or two more strips. They lay at any heading, from 33° S to 78° N and across the
  date line. Every outcome was right, and the extra strips changed nothing.
- 4,000 circuits with a wandering height, and a downwind at 700 to 1,100 ft. In 15, bug 4 appeared.
- A low pass, a balloon, circling to land, a practice engine failure, a downwind departure, a slew, and
  whole seconds for times at 1 to 2.5 rows a second.
- Limits with repeated, misspelled, null, fractional and huge entries, and names with control characters.
- Exports with tabs, padded quotes in damaged rows, and times with signs and exponents.
- CR alone, UTF-16, a folder, closed and full streams, and the debrief piped into the program.
- Nine hours of circuits at 50 rows a second, with 16 runways or 8,000 repositions. Each took under 2 s.

`L` and `d` are as above.

### Bugs
**4. A low downwind can become a climb away that was never flown, and lose its height mark.** Here the
first circuit levels at 800 ft and sags to 736 ft as it turns downwind, on the same track as before.
The airfield also has a runway 03, which the lesson never uses:

    low() { awk -F, -v OFS=, 'NR > 1 && NR < 275 {
      top = $1 < 100 ? 800 : $1 < 108 ? 800 - 8 * ($1 - 100) : 736; if ($4 > top) $4 = top } 1' $L; }
    two() { sed '/"runways"/a {"name": "03", "width_m": 30, "circuit_side": "left",\
      "circuit_height_ft": 1000, "threshold": {"latitude": 52.0362, "longitude": -1.104},\
      "end": {"latitude": 52.0432, "longitude": -1.0974}},' example/airfield.json; }
    low | tmp/main - --airfield <(two) --limits example/school.json

- Right: what `low | d` prints, with 3 attempts, 2 complete circuits, and "downwind height error
  -264 ft" for the touch-and-go. The aircraft made no approach to 03, and flew on level. NOTES.md's test
  for an approach is met, but rules 1 and 6 are broken, and README.md gives no such limit.
- Got: exit 0, 4 attempts and 1 complete circuit. The first is "runway 03: climb away", and both it
  and the touch-and-go have "Left none of the limits". The low downwind isn't marked anywhere.
- In the generated circuits, it happened with a strip that crossed at 30°, with a parallel one, and
  once with the other direction of the strip in use, on a downwind that was 530 m out.

**5. A brief mark can lack its place and its time outside.** This is minor. It happens if the only
rows outside a limit come just after an export's pause, or share their time with the row before:

    sed '46s/223,72;150,0/214,00;100,0/' example/export.csv | d --format example/format.json
    sed '256{p;s/,66,/,90,/}' $L | d

- Right: a line under the mark such as "began at 74 ft (final), 183 m before the threshold, 1 m
  right", which `sed '256s/,66,/,90,/' $L | d` prints. NOTES.md says that each is reported "with where
  it was first passed, the worst reading and the total time outside".
- Got: just "0:44 approach speed 54 kt, below the limit of 60 kt", and "4:15 approach speed 90 kt,
  above the limit of 75 kt".

### For the owner to decide
These follow the rules in README.md and NOTES.md, but could hurt a user.

- **One repeated position turns a touch-and-go into a full stop.** A busy logger may write its last
  position twice. At a row a second, that's a ground speed of 0, though the airspeed reads 48 kt:

      awk -F, -v OFS=, 'NR == 273 { $2 = a; $3 = b } { a = $2; b = $3 } 1' $L | d

- **With whole seconds for times, ordinary flight can pass for a jump.** If two rows share a second,
  any move of over 50 m between them cuts the flight. At 1.02 rows a second and 105 kt, a complete
  circuit became partial, and its downwind, 200 ft too high, wasn't marked.
- **A go-around that moves aside can be judged against a parallel runway.** An approach on 09's
  centerline moved left at 140 ft, toward a strip 200 m away, and sank 2 ft more. It was listed for
  that strip, and marked as 200 m off its centerline for 36 s.
- **A go-around is missed if the height keeps sagging.** One at 600 ft, followed by a whole circuit
  that lost 60 ft by the end of its downwind, gave just the later landing and no complete circuit.
- **A downwind departure is judged as the circuit's downwind.** A flight that climbed out along the
  downwind, went 10 nm away and came back straight in was marked as 533 ft too high, 18 minutes earlier.
- **A slew after a marked `reposition` counts as flown,** unless it's paused or an export flags it.
  90 s at 54 kt with no airspeed added 1.3 nm and 1:29 to "Flew". The warning says only that an
  attempt may be missing.
