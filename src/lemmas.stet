// Facts about the definitions that the prover needs help with. None of this runs.
import ../share/clock { DayClock }
import ./definitions
import ./definitions {
  anywhere_in, drive, first_load, first_reaches, inserted, is_workable, last_spot, stops_for,
  stops_with_id, is_in_first_load, is_on_time, later_loads_fit, liters_at, loads_fit, minutes_at,
  minutes_via, spot_of,
}
import ./offers { NewUnloading }
import ./route { DrumStop, Route, Spot, Stop }
import ./town { depot, Town }

// An `every` over one of these covers a proof's lists and numbers, which have no limit.
pub spec data Stops { list: [Stop] }
pub spec data Minute { count: Int }

// Where a truck that has these stops left goes next.
pub spec fn first_spot(stops: [Stop]) -> Spot {
  if stops.is_empty() { anywhere_in(depot) } else { spot_of(stops[0]) }
}

// Adding stops replaces one drive with the way through them, and leaves the rest as it was.
pub proof fn inserting_changes_one_drive(
  town: Town,
  start: Spot,
  stops: [Stop],
  at: Int,
  added: [Stop],
) {
  require 0 <= at <= stops.size

  spec from = if at == 0 { start } else { spot_of(stops[at - 1]) }
  spec to = first_spot(stops[at..])
  claim minutes_via(town, start, stops[..at] + added + stops[at..], anywhere_in(depot))
      - minutes_via(town, start, stops, anywhere_in(depot))
    == minutes_via(town, from, added, to) - drive(town, from, to)

  if at > 0 {
    inserting_changes_one_drive(town, spot_of(stops[0]), stops[1..], at - 1, added)
  } else {
    adding_first(town, start, added, stops)
  }
}

proof fn adding_first(town: Town, from: Spot, added: [Stop], stops: [Stop]) {
  claim minutes_via(town, from, added + stops, anywhere_in(depot))
      - minutes_via(town, from, stops, anywhere_in(depot))
    == minutes_via(town, from, added, first_spot(stops)) - drive(town, from, first_spot(stops))

  if not added.is_empty() { adding_first(town, spot_of(added[0]), added[1..], stops) }
}

// Dropping a drum takes its liters out of one load, and changes no other.
pub proof fn dropping_a_drum(tank: Int, stops: [Stop], drum_id: Text) {
  spec kept = stops.filter(stop => not stop.is_drum(drum_id))
  claim if later_loads_fit(tank, stops) { later_loads_fit(tank, kept) }
  claim first_load(kept) <= first_load(stops)
  claim if not is_in_first_load(stops, drum_id) { first_load(kept) == first_load(stops) }
  claim if is_in_first_load(stops, drum_id) {
    any stop in stops {
      stop is :drum(drum)
        and drum.drum_id == drum_id
        and first_load(kept) + drum.liters <= first_load(stops)
    }
  }

  if not stops.is_empty() { dropping_a_drum(tank, stops[1..], drum_id) }
}

pub proof fn a_run_is_part_of_a_load(tank: Int, stops: [Stop], from: Int, until: Int) {
  require 0 <= from <= until <= stops.size

  spec run = stops[from..until]
  claim if not run.any(stop => stop is :unloading(_)) {
    (from > 0 or run.sum(liters_at) <= first_load(stops))
      and (not loads_fit(tank, 0, stops) or run.sum(liters_at) <= tank)
  }

  if until > 0 {
    a_run_is_part_of_a_load(tank, stops[1..], max(from - 1, 0), until - 1)
  }
}

// An offer is planned before its unloading has an id, which makes no difference.
pub proof fn any_id_will_do(
  town: Town,
  route: Route,
  now: Int,
  position: Int,
  drum: DrumStop,
  unloading: NewUnloading,
  id: Text,
) {
  spec planned = inserted(route.ahead, position, stops_for(drum, unloading))
  spec taken = inserted(route.ahead, position, stops_with_id(drum, unloading, id))
  claim is_workable(town, route, taken, now) == is_workable(town, route, planned, now)
  claim minutes_via(town, last_spot(route), taken, anywhere_in(depot))
    == minutes_via(town, last_spot(route), planned, anywhere_in(depot))

  spec (clock, tank) = (route.clock, route.shift.tank)
  spec deadline = first_reaches(clock, route.shift.hours.until)
  spec leaves = definitions.leaves_at(town, route, planned, now)
  alike_stops_plan_alike(town, clock, tank, deadline, last_spot(route), leaves, planned, taken)
  if route.progress is :arrived(minute) and planned.first() is some(here) {
    spec loaded = definitions.loading_ends(town, route, minute, here, now)
    alike_stops_plan_alike(
      town,
      clock,
      tank,
      deadline,
      spot_of(here),
      loaded,
      planned[1..],
      taken[1..],
    )
  }
}

proof fn alike_stops_plan_alike(
  town: Town,
  clock: DayClock,
  tank: Int,
  deadline: Int,
  from: Spot,
  minute: Int,
  one: [Stop],
  other: [Stop],
) {
  require are_alike(one, other)
  claim first_load(one) == first_load(other)
  claim later_loads_fit(tank, one) == later_loads_fit(tank, other)
  claim minutes_via(town, from, one, anywhere_in(depot))
    == minutes_via(town, from, other, anywhere_in(depot))
  claim is_on_time(town, clock, from, minute, one, deadline)
    == is_on_time(town, clock, from, minute, other, deadline)

  if not one.is_empty() {
    spec arrives = minute + drive(town, from, spot_of(one[0]))
    spec leaves = definitions.once_open(clock, one[0], arrives) + minutes_at(town, one[0])
    alike_stops_plan_alike(
      town,
      clock,
      tank,
      deadline,
      spot_of(one[0]),
      leaves,
      one[1..],
      other[1..],
    )
  }
}

spec fn are_alike(one: [Stop], other: [Stop]) -> Bool {
  one.size == other.size and every i in 0..one.size {
    one[i] == other[i] or (one[i] is :unloading(_) and other[i] is :unloading(_))
  }
}
