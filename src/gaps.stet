// The positions in a route where stops could be added. What comes before and after each is summed
// up once, so that trying a drum there takes a few steps, however long the route is.
import ../share/clock { DayClock }
import ./definitions
import ./definitions {
  added_minutes, first_reaches, fits_at, inserted, is_on_time, keeps_its_hours, loads_fit, spot_of,
  tank_holds,
}
import ./lemmas
import ./lemmas { first_spot, Minute, Stops }
import ./route { at_depot, Departure, minutes_between, Route, Spot, Stop }
import ./town { Town }

// `position` is how many of the stops ahead come before it. The truck leaves the last of those as
// `from` says, with `liters` in its tank.
pub data Gap { position: Int, from: Departure, liters: Int, rest: Rest }

// The end of a route, from when the truck reaches `spot`. `minutes` leaves out any waiting, and
// `first_load` is the liters before its first unloading. `doors` is none if it has no drums.
pub data Rest { spot: Spot = at_depot, minutes: Int = 0, first_load: Int = 0, doors: Doors? = none }

// The truck misses a door if it reaches the first stop after `latest_arrival`. However early it
// gets there, waiting for doors keeps it out until `earliest_return`.
pub data Doors { latest_arrival: Int, earliest_return: Int }

// The gap at each position, or none where nothing could be added.
pub fn find(town: Town, route: Route, now: Int) -> List<Gap?> {
  claim are_gaps_of(town, route, now, result)

  List.filled_by(route.ahead.size + 1, position => gap_at(town, route, now, position))
}

fn gap_at(town: Town, route: Route, now: Int, position: Int) -> Gap? {
  require 0 <= position <= route.ahead.size
  claim is_gap_at(town, route, now, position, result)

  if route.is_between_places() or position < route.first_open_position() { return none }
  (earlier, later) = (route.ahead[..position], route.ahead[position..])
  from = route.departure_after(town, now, position)
  liters = liters_after(route.shift.tank, route.liters_aboard(), earlier)
  if (from, liters, sum_up(town, route, later)) is (some(start), some(aboard), some(rest)) {
    return Gap { position, from: start, liters: aboard, rest }
  }

  prove every added: List<Stop> { not fits_at(town, route, now, position, added) } by {
    spec after = Stops { list: added + later }
    prove if from is none { not keeps_its_hours(town, route, earlier + after.list, now) }
    prove if liters is none { not tank_holds(route, earlier + after.list) }
    if from is some(start) and is_hopeless(town, route, later) {
      nothing_can_go_before(town, route, start, added, later)
    }
  }

  none
}

// What's in the tank after those stops, or none if a load that they unload is too big for it.
fn liters_after(tank: Int, aboard: Int, stops: [Stop]) -> Int? {
  claim every later: Stops {
    loads_fit(tank, aboard, stops + later.list)
      == (result is some(left) and loads_fit(tank, left, later.list))
  }

  var liters = aboard
  for done, stop in stops {
    invariant every later: Stops {
      loads_fit(tank, aboard, stops + later.list)
        == loads_fit(tank, liters, stops[done..] + later.list)
    }

    if stop is :unloading(_) and liters > tank { return none }
    liters = if stop is :drum(drum) { liters + drum.liters } else { 0 }
  }

  liters
}

// It's none if those stops can't work, whatever comes before them.
fn sum_up(town: Town, route: Route, stops: [Stop]) -> Rest? {
  claim if result is some(rest) {
    rest.has_loads_of(route, stops) and rest.has_times_of(town, route, stops)
  }

  claim if result is none { is_hopeless(town, route, stops) }

  var rest = Rest {}
  for index, stop in reverse stops {
    invariant rest.has_loads_of(route, stops[index..])
      and rest.has_times_of(town, route, stops[index..])

    proof hopeless_with_more_stops(town, route, stops, index)
    if stop is :unloading(_) and rest.first_load > route.shift.tank { return none }
    rest = try rest.preceded_by(town, route.clock, stop)
  }

  rest
}

fn Rest.preceded_by(self, town: Town, clock: DayClock, stop: Stop) -> Rest? {
  leg = stop.minutes(town) + stop.spot().drive_to(town, @spot)
  minutes = leg + @minutes
  later = @doors.map(it => Doors { ..it, latest_arrival: it.latest_arrival - leg })
  :drum(drum) = stop else return Rest { minutes, doors: later }

  opens = drum.door.start(clock)
  var doors = Doors {
    latest_arrival: drum.door.end(clock) - stop.minutes(town),
    earliest_return: opens + minutes,
  }

  if later is some(others) {
    doors.latest_arrival = min(doors.latest_arrival, others.latest_arrival)
    doors.earliest_return = max(doors.earliest_return, others.earliest_return)
  }

  if opens > doors.latest_arrival { return none }
  Rest { spot: drum.spot(), minutes, first_load: drum.liters + @first_load, doors }
}

// ## Trying stops in a gap

pub fn Gap.has_room(self, route: Route, added: [Stop]) -> Bool {
  claim if @has_loads_of(route) {
    result == tank_holds(route, inserted(route.ahead, @position, added))
  }

  liters = liters_after(route.shift.tank, @liters, added) else return false
  liters + @rest.first_load <= route.shift.tank
}

pub type Timing = on_time(back_at: Int) | misses_own_door | misses_other_door | ends_late

pub fn Gap.timing(self, town: Town, route: Route, added: [Stop]) -> Timing {
  require 0 <= @position <= route.ahead.size

  spec later = route.ahead[@position..]
  spec deadline = first_reaches(route.clock, route.shift.hours.until)
  spec works = is_on_time(town, route.clock, @from.spot, @from.minute, added + later, deadline)
  claim if @rest.has_times_of(town, route, later) { (result is :on_time(_)) == works }

  var from = @from
  for done, stop in added {
    invariant works
      == is_on_time(town, route.clock, from.spot, from.minute, added[done..] + later, deadline)

    begins = stop.once_open(route.clock, from.minute + from.spot.drive_to(town, stop.spot()))
    from = Departure { spot: stop.spot(), minute: begins + stop.minutes(town) }
    if stop.is_closed_by(route.clock, from.minute) { return :misses_own_door }
  }

  proof on_time_by_arrival(town, route, from.spot, from.minute, later)
  arrives = from.minute + from.spot.drive_to(town, @rest.spot)
  var back_at = arrives + @rest.minutes
  if @rest.doors is some(doors) {
    if arrives > doors.latest_arrival { return :misses_other_door }
    back_at = max(back_at, doors.earliest_return)
  }

  if back_at > route.shift.hours.end(route.clock) { :ends_late } else { :on_time(back_at) }
}

// One drive is replaced by the way through the added stops.
pub fn Gap.detour(self, town: Town, route: Route, added: [Stop]) -> Int {
  require 0 <= @position <= route.ahead.size
  claim if @is_between_its_stops(route) { result == added_minutes(town, route, @position, added) }

  proof lemmas.inserting_changes_one_drive(town, route.last_spot(), route.ahead, @position, added)
  minutes_between(town, @from.spot, added, @rest.spot) - @from.spot.drive_to(town, @rest.spot)
}

// ## What a gap stands for

pub spec fn are_gaps_of(town: Town, route: Route, now: Int, open: [Gap?]) -> Bool {
  opaque

  open.size == route.ahead.size + 1
    and every position in 0..open.size { is_gap_at(town, route, now, position, open[position]) }
}

pub spec fn is_gap_at(town: Town, route: Route, now: Int, position: Int, opening: Gap?) -> Bool {
  gap = opening
    else return every added: List<Stop> { not fits_at(town, route, now, position, added) }
  gap.position == position
    and not definitions.is_between_places(route)
    and (position > 0 or route.progress is :parked)
    and gap.is_between_its_stops(route)
    and gap.has_loads_of(route)
    and gap.has_times_of(town, route, now)
}

spec fn Gap.is_between_its_stops(self, route: Route) -> Bool {
  0 <= @position <= route.ahead.size
    and @from.spot
      == (if @position == 0 {
        definitions.last_spot(route)
      } else {
        spot_of(route.ahead[@position - 1])
      })
    and @rest.spot == first_spot(route.ahead[@position..])
}

spec fn Gap.has_loads_of(self, route: Route) -> Bool {
  0 <= @position <= route.ahead.size
    and @rest.has_loads_of(route, route.ahead[@position..])
    and every later: Stops {
      tank_holds(route, route.ahead[..@position] + later.list)
        == loads_fit(route.shift.tank, @liters, later.list)
    }
}

spec fn Gap.has_times_of(self, town: Town, route: Route, now: Int) -> Bool {
  deadline = first_reaches(route.clock, route.shift.hours.until)
  0 <= @position <= route.ahead.size
    and @rest.has_times_of(town, route, route.ahead[@position..])
    and every later: Stops {
      keeps_its_hours(town, route, route.ahead[..@position] + later.list, now)
        == is_on_time(town, route.clock, @from.spot, @from.minute, later.list, deadline)
    }
}

spec fn Rest.has_loads_of(self, route: Route, stops: [Stop]) -> Bool {
  @first_load == definitions.first_load(stops)
    and definitions.later_loads_fit(route.shift.tank, stops)
}

spec fn Rest.has_times_of(self, town: Town, route: Route, stops: [Stop]) -> Bool {
  deadline = first_reaches(route.clock, route.shift.hours.until)
  @spot == first_spot(stops) and every arrives: Minute {
    is_on_time_from(town, route, arrives, stops) == @allows(arrives, deadline)
  }
}

spec fn Rest.allows(self, arrives: Minute, deadline: Int) -> Bool {
  arrives.count + @minutes <= deadline
    and (@doors is not some(doors)
      or (arrives.count <= doors.latest_arrival and doors.earliest_return <= deadline))
}

// This is `is_on_time`, for a truck that reaches the first of the stops, or else the depot, then.
spec fn is_on_time_from(town: Town, route: Route, arrives: Minute, stops: [Stop]) -> Bool {
  next =
    stops.first() else return arrives.count <= first_reaches(route.clock, route.shift.hours.until)
  leaves = leaves_stop(town, route, arrives, next)
  definitions.is_open_until(route.clock, next, leaves)
    and is_on_time_from(town, route, arrival(town, spot_of(next), leaves, stops[1..]), stops[1..])
}

spec fn leaves_stop(town: Town, route: Route, arrives: Minute, stop: Stop) -> Int {
  definitions.once_open(route.clock, stop, arrives.count) + definitions.minutes_at(town, stop)
}

spec fn arrival(town: Town, from: Spot, leaves: Int, stops: [Stop]) -> Minute {
  Minute { count: leaves + definitions.drive(town, from, first_spot(stops)) }
}

proof fn on_time_by_arrival(town: Town, route: Route, from: Spot, minute: Int, stops: [Stop]) {
  spec arrives = arrival(town, from, minute, stops)
  spec deadline = first_reaches(route.clock, route.shift.hours.until)
  claim is_on_time(town, route.clock, from, minute, stops, deadline)
    == is_on_time_from(town, route, arrives, stops)

  if stops.first() is some(next) {
    on_time_by_arrival(
      town,
      route,
      spot_of(next),
      leaves_stop(town, route, arrives, next),
      stops[1..],
    )
  }
}

spec fn is_hopeless(town: Town, route: Route, stops: [Stop]) -> Bool {
  not definitions.later_loads_fit(route.shift.tank, stops)
    or every arrives: Minute { not is_on_time_from(town, route, arrives, stops) }
}

proof fn hopeless_with_more_stops(town: Town, route: Route, stops: [Stop], count: Int) {
  require 0 <= count <= stops.size
  claim if is_hopeless(town, route, stops[count..]) { is_hopeless(town, route, stops) }

  if count > 0 { hopeless_with_more_stops(town, route, stops[1..], count - 1) }
}

proof fn nothing_can_go_before(
  town: Town,
  route: Route,
  from: Departure,
  added: [Stop],
  stops: [Stop],
) {
  require is_hopeless(town, route, stops)

  spec deadline = first_reaches(route.clock, route.shift.hours.until)
  claim not (definitions.later_loads_fit(route.shift.tank, added + stops)
    and is_on_time(town, route.clock, from.spot, from.minute, added + stops, deadline))

  hopeless_with_more_stops(town, route, added + stops, added.size)
  on_time_by_arrival(town, route, from.spot, from.minute, added + stops)
}
