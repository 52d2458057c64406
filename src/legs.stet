// Names the legs that were flown from a departure to an arrival, by the track over the ground.
import ./airfield { Runway, Side }
import ./point { Point }

// A shorter run is only a wobble or a part of a turn, and belongs to the leg before it.
const shortest_leg_ms = 5000

// An aircraft that's nearer the centerline than this is flying the runway's reverse.
const narrowest_downwind_m = 100.0

// An aircraft that's back on downwind within this long has only orbited.
const longest_orbit_ms = 180_000

pub table Leg | title: Str {
  upwind      | "upwind"
  crosswind   | "crosswind"
  downwind    | "downwind"
  base        | "base"
  final       | "final"
  other       | "off the circuit"
}

// `first` and `last` are indexes into the points that were given to `recognize`.
pub data Run { leg: Leg, first: Size, last: Size }

// Which way the aircraft is moving, compared with the runway.
type Course = along | across | against | other
data CourseRun { course: Course, first: Size, last: Size }

// `has_departed` says that the points begin with a takeoff or a climb away, and `arrives` that they
// end with a landing attempt.
pub fn recognize(runway: Runway, points: [Point], has_departed: Bool, arrives: Bool) -> List<Run> {
  spec named = named_legs(runway, points, has_departed, arrives)
  claim are_consecutive(result, points.size)

  // An orbit never splits a downwind leg in two.
  claim every i in 0..result.size {
    every j in i + 2..result.size { not is_split_by_orbit(runway, points, result, i, j) }
  }

  // Nothing but an orbit is joined: every other leg is still listed, and no leg is made up.
  claim every k in 0..named.size {
    is_in_orbit(runway, points, named, k) or is_listed(result, named[k])
  }

  claim every run in result { is_listed(named, run) }

  // Flying round the airfield gives the five legs, if the turn off downwind is at the near end.
  claim if has_departed
      and arrives
      and is_rectangle(runway, points, steady_courses(runway, points)) {
    result.size == 5 and begins_a_circuit(result)
  }

  join_orbits(runway, points, named_legs(runway, points, has_departed, arrives))
}

fn named_legs(runway: Runway, points: [Point], has_departed: Bool, arrives: Bool) -> List<Run> {
  spec steady = steady_courses(runway, points)
  claim are_consecutive(result, points.size)

  // Just flight against the runway's direction is downwind, and no leg is dropped.
  claim result.size == steady.size and every i in 0..steady.size {
    (result[i].first, result[i].last) == (steady[i].first, steady[i].last)
      and match steady[i].course {
        :along => result[i].leg is :upwind | :final
        :across => result[i].leg is :crosswind | :base
        :against => result[i].leg is :downwind
        :other => result[i].leg is :other
      }
  }

  claim if has_departed and arrives and is_rectangle(runway, points, steady) {
    result.size == 5 and begins_a_circuit(result)
  }

  var runs = List<Run>()
  for done, run in steady_courses(runway, points) {
    invariant runs.size == done

    is_arrival = arrives and run.last == points.size - 1
    is_departure = has_departed and run.first == 0
    ends_early = runway.locate(points[run.last]).ahead <= runway.length() / 2
    was_lined_up = points[run.first..=run.last].any(point => runway.is_lined_up(point))
    leg: Leg = match run.course {
      :along if is_arrival or (ends_early and was_lined_up and not is_departure) => :final
      :along => :upwind
      :across if ends_early and runs.last()?.leg != :upwind => :base
      :across => :crosswind
      :against => :downwind
      :other => :other
    }

    runs.push(Run { leg, first: run.first, last: run.last })
  }

  runs
}

fn join_orbits(runway: Runway, points: [Point], named: [Run]) -> List<Run> {
  proved require are_consecutive(named, points.size)
  claim are_consecutive(result, points.size)
  claim every i in 0..result.size {
    every j in i + 2..result.size { not is_split_by_orbit(runway, points, result, i, j) }
  }

  claim every k in 0..named.size {
    is_in_orbit(runway, points, named, k) or is_listed(result, named[k])
  }

  claim every run in result { is_listed(named, run) }
  claim if begins_a_circuit(named) { result == named }

  var runs = List<Run>()
  spec var tail = 0  // how many legs have followed the last downwind
  for done, run in named {
    invariant are_consecutive(runs, if done == 0 { 0 } else { named[done - 1].last + 1 })

    // The legs since the last downwind are still as they were named, since an orbit may yet take
    // them.
    invariant 0 <= tail <= runs.size <= done
    invariant every k in 1..=tail {
      runs[runs.size - k] == named[done - k] and named[done - k].leg is not :downwind
    }

    invariant tail == runs.size
      or (runs[runs.size - tail - 1].leg is :downwind and named[done - tail - 1].leg is :downwind)
    invariant every k in 0..done - tail {
      is_in_orbit(runway, points, named, k) or is_listed(runs[..runs.size - tail], named[k])
    }

    invariant every each in runs { is_listed(named, each) }
    invariant if begins_a_circuit(named) { runs == named[..done] }

    if run.leg is :downwind
        and runs.find_last_where(earlier => earlier.leg is :downwind) is some(before)
        and is_orbit(runway, points, runs[before + 1..], run.first) {
      prove before == runs.size - tail - 1
      prove is_split_by_orbit(runway, points, named, done - tail - 1, done)
      runs.truncate(before + 1)
      runs[before].last = run.last
    } else {
      runs.push(run)
    }

    spec tail = if run.leg is :downwind { 0 } else { tail + 1 }
  }

  runs
}

// Whether the legs that were flown between leaving downwind and being `back` on it are an orbit.
fn is_orbit(runway: Runway, points: [Point], between: [Run], back: Size) -> Bool {
  start = (between.first() else return false).first
  turn = points[start..=back]
  points[back].clock - points[start].clock <= longest_orbit_ms
    and between.all(run => run.leg is not :other)
    and (turn.all(point => runway.locate(point).left >= narrowest_downwind_m)
      or turn.all(point => runway.locate(point).left <= -narrowest_downwind_m))
}

fn course(runway: Runway, point: Point) -> Course {
  degrees = runway.degrees_left(point).abs()
  if runway.meters_away(point) > airfield.circuit_radius_m { return :other }
  if degrees <= 45 { return :along }
  if degrees < 135 { return :across }
  if runway.locate(point).left.abs() < narrowest_downwind_m { :other } else { :against }
}

fn steady_courses(runway: Runway, points: [Point]) -> List<CourseRun> {
  claim result.is_empty() == points.is_empty()
  claim every i in 0..result.size {
    result[i].first == (if i == 0 { 0 } else { result[i - 1].last + 1 })
      and result[i].first <= result[i].last < points.size
  }

  claim if result.last() is some(run) { run.last == points.size - 1 }

  // A course that's held for 5 s is never lost, and a briefer one never begins a leg.
  claim every run in result { is_steady(runway, points, run) }
  claim every i in 1..result.size { result[i].course != result[i - 1].course }

  courses = points.map(point => course(runway, point))
  var runs = List<CourseRun>(), first = 0
  for last, current in courses {
    invariant first == (runs.last().map(run => run.last + 1) else 0)
    invariant first <= last and (last < points.size or first == last)
    invariant last == points.size or every at in first..=last { courses[at] == courses[first] }
    invariant first == 0 or first == points.size or courses[first - 1] != courses[first]

    is_end = last == points.size - 1
    if not is_end and courses[last + 1] == current { continue }

    // The last run is kept, since a tight circuit may have only a moment on final.
    is_brief = not is_end and points[last + 1].clock - points[first].clock < shortest_leg_ms
    if runs.last() is some(before) and (is_brief or before.course == current) {
      runs[runs.size - 1].last = last
    } else {
      runs.push(CourseRun { course: current, first, last })
    }

    first = last + 1
  }

  runs
}

// Whether all five legs were flown in order, without leaving the circuit.
pub fn is_whole_circuit(runs: [Run]) -> Bool {
  claim result == is_five_legs(runs)

  order = [Leg.upwind, :crosswind, :downwind, :base, :final]
  var flown = 0
  for done, run in runs {
    invariant 0 <= flown <= 5
      and every count in 0..=5 { has_legs(runs, done, count) == (count <= flown) }

    if run.leg is :other { return false }
    if order.get(flown) == run.leg { flown += 1 }
  }

  flown == order.size
}

// The last downwind leg that comes abeam the runway. Its ends are looked at separately, since a
// sparse log may have no row between the ends of a short runway.
pub fn circuit_downwind(runway: Runway, points: [Point], runs: [Run]) -> Run? {
  runs.last_where(run => {
    flown = points[run.first..=run.last]
    run.leg is :downwind
      and flown.any(point => runway.locate(point).ahead >= 0)
      and flown.any(point => runway.locate(point).ahead <= runway.length())
  })
}

// The side of the runway on which the circuit's downwind lay, or else the last downwind leg.
pub fn side_flown(runway: Runway, points: [Point], runs: [Run]) -> Side? {
  downwind =
    try (circuit_downwind(runway, points, runs) else runs.last_where(run => run.leg is :downwind))
  middle = points[(downwind.first + downwind.last) / 2]
  if runway.locate(middle).left > 0 { :left } else { :right }
}

// The terms of the claims. They repeat the 3 minutes and the 100 m, so that a slip in a constant is
// caught.

// Whether each of this many points is on exactly one leg, and the legs are in order.
pub spec fn are_consecutive(runs: [Run], size: Int) -> Bool {
  (if runs.last() is some(run) { run.last + 1 == size } else { size == 0 })
    and every i in 0..runs.size {
      runs[i].first == (if i == 0 { 0 } else { runs[i - 1].last + 1 })
        and runs[i].first <= runs[i].last < size
    }
}

// Whether the run begins with its course, and no other course is held in it.
spec fn is_steady(runway: Runway, points: [Point], run: CourseRun) -> Bool {
  run.first <= run.last < points.size
    and run.course == course(runway, points[run.first])
    and (run.first == 0
      or any last in run.first..=run.last { is_held(runway, points, run.first, last) })
    and every first in run.first..=run.last {
      every last in first..points.size {
        if is_held(runway, points, first, last) {
          last <= run.last and course(runway, points[first]) == run.course
        }
      }
    }
}

// Whether one course began at `first` and ended at `last`, and lasted 5 s or to the end.
spec fn is_held(runway: Runway, points: [Point], first: Int, last: Int) -> Bool {
  if not (0 <= first <= last < points.size) { return false }
  held = course(runway, points[first])
  (every at in first..=last { course(runway, points[at]) == held })
    and (first == 0 or course(runway, points[first - 1]) != held)
    and (last + 1 == points.size
      or (course(runway, points[last + 1]) != held
        and points[last + 1].clock - points[first].clock >= 5000))
}

// Whether the track went round four sides, and crossed back before the runway's middle.
spec fn is_rectangle(runway: Runway, points: [Point], steady: [CourseRun]) -> Bool {
  [upwind, crosswind, downwind, base, final] = steady else return false
  (upwind.course, crosswind.course, downwind.course, base.course, final.course)
      is (:along, :across, :against, :across, :along)
    and base.last < points.size
    and runway.locate(points[base.last]).ahead <= runway.length() / 2
}

spec fn begins_a_circuit(runs: [Run]) -> Bool {
  order = [Leg.upwind, :crosswind, :downwind, :base, :final]
  every i in 0..runs.size { order.get(i) == runs[i].leg }
}

// Whether the five legs come in order, with any others in between except one off the circuit.
pub spec fn is_five_legs(runs: [Run]) -> Bool {
  runs.all(run => run.leg is not :other) and has_legs(runs, runs.size, 5)
}

// Whether a circuit's first `count` legs are found, in order, among the runs before `end`.
spec fn has_legs(runs: [Run], end: Int, count: Int) -> Bool {
  decreases count

  if count <= 0 { return true }
  order = [Leg.upwind, :crosswind, :downwind, :base, :final]
  any at in 0..min(end, runs.size) {
    order.get(count - 1) == runs[at].leg and has_legs(runs, at, count - 1)
  }
}

spec fn is_listed(runs: [Run], run: Run) -> Bool {
  runs.any(listed => listed.leg == run.leg and listed.first == run.first)
}

// Whether leg k is part of an orbit, or is the downwind that follows one.
spec fn is_in_orbit(runway: Runway, points: [Point], runs: [Run], k: Int) -> Bool {
  any i in 0..k {
    any j in max(k, i + 2)..runs.size { is_split_by_orbit(runway, points, runs, i, j) }
  }
}

// Whether legs i and j are downwind legs with nothing but an orbit between them.
spec fn is_split_by_orbit(runway: Runway, points: [Point], runs: [Run], i: Int, j: Int) -> Bool {
  if not (0 <= i < j < runs.size) { return false }
  (left, back) = (runs[i + 1].first, runs[j].first)
  runs[i].leg is :downwind
    and runs[j].leg is :downwind
    and (every k in i + 1..j { runs[k].leg is not (:downwind | :other) })
    and left <= back < points.size
    and points[back].clock - points[left].clock <= 180_000
    and ((every at in left..=back { runway.locate(points[at]).left >= 100 })
      or (every at in left..=back { runway.locate(points[at]).left <= -100 }))
}

// Whether this is a downwind leg that lies neither wholly before the runway nor wholly beyond it.
pub spec fn is_downwind_abeam(runway: Runway, points: [Point], run: Run) -> Bool {
  run.leg is :downwind
    and run.last < points.size
    and (any at in run.first..=run.last { runway.locate(points[at]).ahead >= 0 })
    and (any at in run.first..=run.last { runway.locate(points[at]).ahead <= runway.length() })
}
