// What the spec's words mean, written for the prover. None of this runs. The claims in route.stet
// and offers.stet hold the code to it, so don't merge the two.
import time { TimeOfDay }
import ../share/clock { DayClock, Hours }
import ./route { Route, Spot, Stop, Visit }
import ./town { depot, DistrictId, Town }

// A route's minutes are its driving and its loading, from the depot back to the depot.
pub spec fn route_minutes(town: Town, route: Route) -> Int {
  minutes_with(town, route, route.ahead)
}

// A place that the driver has given counts like a stop with no loading.
spec fn minutes_with(town: Town, route: Route, ahead: [Stop]) -> Int {
  if route.place is some(given) {
    minutes_via(town, anywhere_in(depot), route.collected, anywhere_in(given))
      + minutes_via(town, anywhere_in(given), ahead, anywhere_in(depot))
  } else {
    minutes_via(town, anywhere_in(depot), route.collected + ahead, anywhere_in(depot))
  }
}

pub spec fn minutes_via(town: Town, from: Spot, stops: [Stop], to: Spot) -> Int {
  next = stops.first() else return drive(town, from, to)
  drive(town, from, door_of(next))
    + town.settings.loading_minutes
    + minutes_via(town, door_of(next), stops[1..], to)
}

// How many minutes longer the route is with `stop` at that position among the stops ahead.
pub spec fn added_minutes(town: Town, route: Route, position: Int, stop: Stop) -> Int {
  minutes_with(town, route, inserted(route.ahead, position, stop)) - route_minutes(town, route)
}

pub spec fn inserted(stops: [Stop], position: Int, stop: Stop) -> [Stop] {
  if 0 <= position <= stops.size { stops[..position] + [stop] + stops[position..] } else { stops }
}

// Whether `part` is what's left of `whole`, in the same order, once some stops have been removed.
pub spec fn is_part_of(part: [Stop], whole: [Stop]) -> Bool {
  part == whole.filter(stop => part.has(stop))
}

// With these stops ahead, each stays within its hours, the tank never overfills, and the driver
// finishes on time.
pub spec fn is_workable(town: Town, route: Route, ahead: [Stop], now: Int) -> Bool {
  (route.collected + ahead).sum(stop => stop.liters) <= route.shift.tank
    and keeps_its_hours(town, route, ahead, now)
}

spec fn keeps_its_hours(town: Town, route: Route, ahead: [Stop], now: Int) -> Bool {
  deadline = first_reaches(route.clock, route.shift.hours.until)
  if route.progress is :arrived(minute) and ahead.first() is some(here) {
    leaves = loading_ends(town, route, minute, here, now)
    leaves <= first_reaches(route.clock, here.door.until)
      and is_on_time(town, route.clock, door_of(here), leaves, ahead[1..], deadline)
  } else {
    leaves = leaves_at(town, route, ahead, now)
    is_on_time(town, route.clock, last_spot(route), leaves, ahead, deadline)
  }
}

// At a stop where the driver has arrived, that's the latest of the minute that they said so, the
// door's opening and the start of their hours.
pub spec fn loading_begins(route: Route, arrived: Int, stop: Stop) -> Int {
  max(
    max(arrived, first_reaches(route.clock, stop.door.from)),
    first_reaches(route.clock, route.shift.hours.from),
  )
}

// The truck leaves that stop when it has had time to load, or now if that's later.
pub spec fn loading_ends(town: Town, route: Route, arrived: Int, stop: Stop, now: Int) -> Int {
  max(loading_begins(route, arrived, stop) + town.settings.loading_minutes, now)
}

// Whether a truck that leaves `from` at `minute` can load at each stop in turn while its door is
// open, and then be back by `deadline`.
pub spec fn is_on_time(
  town: Town,
  clock: DayClock,
  from: Spot,
  minute: Int,
  stops: [Stop],
  deadline: Int,
) -> Bool {
  next = stops.first() else return minute + drive(town, from, anywhere_in(depot)) <= deadline
  begins = max(minute + drive(town, from, door_of(next)), first_reaches(clock, next.door.from))
  ends = begins + town.settings.loading_minutes
  ends <= first_reaches(clock, next.door.until)
    and is_on_time(town, clock, door_of(next), ends, stops[1..], deadline)
}

pub spec fn is_within(clock: DayClock, door: Hours, visit: Visit) -> Bool {
  first_reaches(clock, door.from)
    <= visit.begins
    <= visit.leaves
    <= first_reaches(clock, door.until)
}

// A truck is on the road with no stop to reach if it has set off for the depot, or has lost its
// stop.
pub spec fn is_between_places(route: Route) -> Bool {
  match route.progress {
    :parked | :arrived(_) => false
    :set_off(_) => route.ahead.is_empty()
    :lost_its_stop => true
  }
}

pub spec fn is_at_a_stop(route: Route) -> Bool {
  route.progress is :arrived(_) and not route.ahead.is_empty()
}

pub spec fn last_spot(route: Route) -> Spot {
  if route.place is some(given) {
    anywhere_in(given)
  } else if route.collected.is_empty() {
    anywhere_in(depot)
  } else {
    door_of(route.collected[route.collected.size - 1])
  }
}

// A truck leaves no sooner than now, or than its driver starts work. If it has set off already, it
// gets credit for the time since then, up to the whole of the drive.
pub spec fn leaves_at(town: Town, route: Route, ahead: [Stop], now: Int) -> Int {
  goal = if ahead.is_empty() { anywhere_in(depot) } else { door_of(ahead[0]) }
  head_start = if route.progress is :set_off(left) {
    min(now - left, drive(town, last_spot(route), goal))
  } else {
    0
  }

  max(now - head_start, first_reaches(route.clock, route.shift.hours.from))
}

// The minute of the day at which hours that name this time begin or end.
pub spec fn first_reaches(clock: DayClock, of_day: TimeOfDay) -> Int {
  claim has_reached(clock, result, of_day)
  claim every earlier in 0..result { not has_reached(clock, earlier, of_day) }

  named = of_day.ms_since_midnight() / 60_000
  if named < clock.changes_at { named } else { named - min(clock.jump, named - clock.changes_at) }
}

spec fn has_reached(clock: DayClock, minute: Int, of_day: TimeOfDay) -> Bool {
  shown = minute + if minute >= clock.changes_at { clock.jump } else { 0 }
  of_day.ms_since_midnight() < (shown + 1) * 60_000
}

// How many whole minutes of the route's day have passed.
pub spec fn minutes_passed(route: Route, moment: Moment) -> Int {
  began = route.closes_at.micros() - (24 * 60 - route.clock.jump) * 60_000_000
  (moment.micros() - began).floor_div(60_000_000)
}

pub spec fn door_of(stop: Stop) -> Spot {
  Spot { district: stop.district, restaurant_id: stop.restaurant_id[..] }
}

spec fn anywhere_in(district: DistrictId) -> Spot { Spot { district, restaurant_id: none } }

// Two stops at one restaurant, in one district, have no drive between them. The code panics if a
// time is missing, so no claim rests on the second 0.
pub spec fn drive(town: Town, from: Spot, to: Spot) -> Int {
  is_one_restaurant = from.restaurant_id is some(id) and to.restaurant_id == id
  if is_one_restaurant and from.district == to.district { return 0 }
  town.travel_times.get((from.district, to.district)) else 0
}

// Adding a stop replaces one drive with two, and leaves the rest of the route as it was.
pub proof fn inserting_changes_one_drive(
  town: Town,
  start: Spot,
  stops: [Stop],
  at: Int,
  stop: Stop,
) {
  require 0 <= at <= stops.size

  spec from = if at == 0 { start } else { door_of(stops[at - 1]) }
  spec to = if at == stops.size { anywhere_in(depot) } else { door_of(stops[at]) }
  claim minutes_via(town, start, inserted(stops, at, stop), anywhere_in(depot))
      - minutes_via(town, start, stops, anywhere_in(depot))
    == drive(town, from, door_of(stop))
      + town.settings.loading_minutes
      + drive(town, door_of(stop), to)
      - drive(town, from, to)

  if at > 0 {
    inserting_changes_one_drive(town, door_of(stops[0]), stops[1..], at - 1, stop)
  }
}
