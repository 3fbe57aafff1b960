// The positions in a route where stops could be added. What comes before and after each is summed
// up once, so that trying a drum there takes a few steps, however long the route is.
import ../share/clock { DayClock }
import ./route { at_depot, Departure, Route, Spot, Stop }
import ./town { Town }

// `position` is how many of the stops ahead come before it. The truck leaves the last of those as
// `from` says, with `liters` in its tank.
pub data Gap { position: Int, from: Departure, liters: Int, rest: Rest }

// The end of a route, from when the truck reaches `spot`. `minutes` leaves out any waiting, and
// `first_load` is the liters before its first unloading. `doors` is none if it has no drums.
pub data Rest { spot: Spot = at_depot, minutes: Int = 0, first_load: Int = 0, doors: Doors? = none }

// The truck misses a door if it reaches the first stop after `latest_arrival`. However early it
// gets there, waiting for doors keeps it out until `earliest_return`.
pub data Doors { latest_arrival: Int, earliest_return: Int }

// The gap at each position, or none where nothing could be added.
pub fn find(town: Town, route: Route, now: Int) -> List<Gap?> {
  List.filled_by(route.ahead.size + 1, position => gap_at(town, route, now, position))
}

fn gap_at(town: Town, route: Route, now: Int, position: Int) -> Gap? {
  require 0 <= position <= route.ahead.size

  if route.is_between_places() or position < route.first_open_position() { return none }
  Gap {
    position,
    from: try route.departure_after(town, now, position),
    liters: try liters_after(route.shift.tank, route.liters_aboard(), route.ahead[..position]),
    rest: try sum_up(town, route, route.ahead[position..]),
  }
}

// What's in the tank after those stops, or none if a load that they unload is too big for it.
fn liters_after(tank: Int, aboard: Int, stops: [Stop]) -> Int? {
  var liters = aboard
  for stop in stops {
    if stop is :unloading(_) and liters > tank { return none }
    liters = if stop is :drum(drum) { liters + drum.liters } else { 0 }
  }

  liters
}

// It's none if those stops can't work, whatever comes before them.
fn sum_up(town: Town, route: Route, stops: [Stop]) -> Rest? {
  var rest = Rest {}
  for stop in reverse stops {
    if stop is :unloading(_) and rest.first_load > route.shift.tank { return none }
    rest = try rest.preceded_by(town, route.clock, stop)
  }

  rest
}

fn Rest.preceded_by(self, town: Town, clock: DayClock, stop: Stop) -> Rest? {
  leg = stop.minutes(town) + stop.spot().drive_to(town, @spot)
  minutes = leg + @minutes
  later = @doors.map(it => Doors { ..it, latest_arrival: it.latest_arrival - leg })
  :drum(drum) = stop else return Rest { minutes, doors: later }

  opens = drum.door.start(clock)
  var doors = Doors {
    latest_arrival: drum.door.end(clock) - stop.minutes(town),
    earliest_return: opens + minutes,
  }

  if later is some(others) {
    doors.latest_arrival = min(doors.latest_arrival, others.latest_arrival)
    doors.earliest_return = max(doors.earliest_return, others.earliest_return)
  }

  if opens > doors.latest_arrival { return none }
  Rest { spot: drum.spot(), minutes, first_load: drum.liters + @first_load, doors }
}

// ## Trying stops in a gap

pub fn Gap.has_room(self, route: Route, added: [Stop]) -> Bool {
  liters = liters_after(route.shift.tank, @liters, added) else return false
  liters + @rest.first_load <= route.shift.tank
}

pub type Timing = on_time(back_at: Int) | misses_own_door | misses_other_door | ends_late

pub fn Gap.timing(self, town: Town, route: Route, added: [Stop]) -> Timing {
  var from = @from
  for stop in added {
    begins = stop.once_open(route.clock, from.minute + from.spot.drive_to(town, stop.spot()))
    from = Departure { spot: stop.spot(), minute: begins + stop.minutes(town) }
    if stop.is_closed_by(route.clock, from.minute) { return :misses_own_door }
  }

  arrives = from.minute + from.spot.drive_to(town, @rest.spot)
  var back_at = arrives + @rest.minutes
  if @rest.doors is some(doors) {
    if arrives > doors.latest_arrival { return :misses_other_door }
    back_at = max(back_at, doors.earliest_return)
  }

  if back_at > route.shift.hours.end(route.clock) { :ends_late } else { :on_time(back_at) }
}

// One drive is replaced by the way through the added stops.
pub fn Gap.detour(self, town: Town, added: [Stop]) -> Int {
  route.minutes_between(town, @from.spot, added, @rest.spot) - @from.spot.drive_to(town, @rest.spot)
}
