// Gathers what's known of each circuit of a lesson: its runway, its legs and its attempt.
import ./airfield { Airfield, Runway }
import ./attempts { Circuit, Origin, Outcome }
import ./legs { Leg, Run }
import ./log { Millis }
import ./point { Point }
import ./trail { Cut, Stretch }

// A climb-out lasts until the track is further than this from the runway's direction.
const climb_out_degrees = 45.0

pub type Flight {
  pub readonly runway: Runway,
  pub readonly origin: Origin,
  pub readonly departed_from: Runway?,  // the runway of the takeoff or the climb away
  pub readonly path: [Point],           // from the departure to the arrival, or else to the cut
  pub readonly runs: List<Run>,
  pub readonly arrival: Arrival?,
  pub readonly cut: Cut,  // what ended the stretch that this flight is part of
  pub readonly cut_time: Millis,
}
  // The legs are those of this very path.
  claim @path.size > 0 and legs.are_consecutive(@runs, @path.size)
  claim @runs == legs.recognize(@runway, @path, @origin is not :mid_air, @arrival is not none)

  // Every takeoff and every climb away has a climb-out, and no other flight does.
  claim (@departed_from is none) == (@origin is :mid_air)

pub data Arrival {
  outcome: Outcome,
  approach: Size,  // where in the path the descent on final began
  bounces: Int,
}

pub fn flights(field: Airfield, stretches: [Stretch]) -> List<Flight> {
  // Every circuit of every stretch is listed once, in order, with its own path and outcome.
  claim identical(
    result.map(each => listed(each)),
    stretches.flat_map(stretch => flown_in(field, stretch)),
  )

  var found = List<Flight>()
  for done, stretch in stretches {
    // The flights so far are those of the stretches so far.
    invariant identical(
      found.map(each => listed(each)),
      stretches[..done].flat_map(each => flown_in(field, each)),
    )

    spec before = found.map(each => listed(each))
    for count, circuit in attempts.circuits(field, stretch.points) {
      invariant identical(
        found.map(each => listed(each)),
        before + flown_in(field, stretch)[..count],
      )

      last_used = found.last()?.runway else field.runways[0]
      found.push(flight(field, last_used, stretch, circuit))
    }
  }

  found
}

// The runway of the lift-off, the touchdown or the approach's lowest point that ends this track.
fn runway_used(field: Airfield, track: [Point]) -> Runway {
  if track[track.size - 1].sample.is_on_ground { return field.runway_at(track) }

  // The lowest point of a climb away may come after the aircraft has turned aside.
  aimed = track.find_last_where(point => field.is_lined_up(point))
    else panic("an approach begins lined up")
  field.runway_at(track[..=aimed])
}

fn flight(field: Airfield, take last_used: Runway, stretch: Stretch, circuit: Circuit) -> Flight {
  proved require attempts.is_in_order(stretch.points, circuit)
  claim identical(listed(result), flown(stretch, circuit))

  (origin, start) = (circuit.departure.origin, circuit.departure.start)
  final_point = stretch.points.size - 1
  path = stretch.points[start..=(circuit.attempt?.arrival else final_point)]
  arrival = circuit.attempt.map(attempt => Arrival {
    outcome: attempt.outcome,
    approach: attempt.approach - start,
    bounces: attempt.bounces,
  })

  departed_from: Runway? = if origin is :mid_air {
    none
  } else {
    runway_used(field, stretch.points[..=start])
  }

  runway = match circuit.attempt {
    some(attempt) => runway_used(field, stretch.points[..=attempt.arrival])
    none => departed_from else last_used
  }

  runs =
    legs.recognize(runway, path, has_departed: origin is not :mid_air, arrives: arrival is not none)
  Flight {
    runway,
    origin,
    departed_from,
    path,
    runs,
    arrival,
    cut: stretch.cut,
    cut_time: stretch.points[final_point].time,
  }
}

// The touchdown, or the lowest point of an attempt without one.
pub fn Flight.last_point(self) -> Point { @path[@path.size - 1] }

pub fn Flight.has_landed(self) -> Bool { @last_point().sample.is_on_ground }

// The rate just before the wheels touched, since the first point on the ground is already slowed.
pub fn Flight.touchdown_sink_fpm(self) -> Int { @path[@path.size - 2].sink_fpm }

// How many of the path's first points are the climb-out. A point that isn't moving has no track.
pub fn Flight.climb_out_size(self) -> Size {
  claim every at in 0..@path.size { (at < result) == is_climbing_out(self, at) }

  runway = @departed_from else return 0
  @path.find_where(point => {
    point.velocity.length() > 0 and runway.degrees_left(point).abs() > climb_out_degrees
  }) else @path.size
}

pub fn Flight.is_complete_circuit(self) -> Bool {
  // Turning through a circuit's headings somewhere else doesn't complete one.
  claim if result {
    @runs.any(run => legs.is_downwind_abeam(@runway, @path, run))
  }

  // Every circuit that was flown from a departure to an arrival counts, and no other flight does.
  claim result
    == (@origin is :takeoff | :climb_away
      and (@path[@path.size - 1].sample.is_on_ground or @arrival?.outcome == :climb_away)
      and legs.is_five_legs(@runs)
      and @runs.any(run => legs.is_downwind_abeam(@runway, @path, run)))

  has_arrived = @has_landed() or @arrival?.outcome == :climb_away
  @origin is not :mid_air
    and has_arrived
    and legs.is_whole_circuit(@runs)
    and legs.circuit_downwind(@runway, @path, @runs) is not none
}

pub fn Flight.leg_at(self, at: Size) -> Leg {
  (@runs.first_where(run => at <= run.last) else panic("the legs cover the path")).leg
}

// The terms of the claims.

// Whether the track has stayed within 45° of the runway that the flight left, up to this place.
pub spec fn is_climbing_out(flight: Flight, at: Int) -> Bool {
  runway = flight.departed_from else return false
  at < flight.path.size and not any earlier in 0..=at {
    flight.path[earlier].velocity.length() > 0
      and runway.degrees_left(flight.path[earlier]).abs() > 45
  }
}

// What a circuit and its flight have to agree on. The attempt is its outcome, the place in the path
// where its approach began, and its bounces.
pub spec data Account { origin: Origin, path: [Point], attempt: (Outcome, Int, Int)?, cut: Cut }

pub spec fn listed(flight: Flight) -> Account {
  attempt = flight.arrival.map(arrival => (arrival.outcome, Int(arrival.approach), arrival.bounces))
  Account { origin: flight.origin, path: flight.path, attempt, cut: flight.cut }
}

pub spec fn flown_in(field: Airfield, stretch: Stretch) -> [Account] {
  attempts.circuits(field, stretch.points).map(circuit => flown(stretch, circuit))
}

spec fn flown(stretch: Stretch, circuit: Circuit) -> Account {
  (start, size) = (circuit.departure.start, stretch.points.size)
  end = circuit.attempt.map(attempt => attempt.arrival + 1) else size
  Account {
    origin: circuit.departure.origin,
    path: if start <= end <= size { stretch.points[start..end] } else { [] },
    attempt: circuit.attempt.map(
      attempt => (attempt.outcome, attempt.approach - start, attempt.bounces)
    ),
    cut: stretch.cut,
  }
}
