// What the spec's words mean, written for the prover. None of this runs. The claims in route/,
// gaps.stet and offers.stet hold the code to it, so don't merge the two.
import time { TimeOfDay }
import ../share/clock { DayClock }
import ./offers { NewUnloading }
import ./route { DrumStop, Route, Spot, Stop, Visit }
import ./town { depot, DistrictId, Town }

// A route's minutes are its driving, loading and unloading, from the depot back to the depot.
pub spec fn route_minutes(town: Town, route: Route) -> Int {
  minutes_with(town, route, route.ahead)
}

// A place that the driver has given counts like a stop with no loading.
spec fn minutes_with(town: Town, route: Route, ahead: [Stop]) -> Int {
  route.unloaded.sum(load => {
    minutes_collecting(town, load.drums, anywhere_in(depot)) + town.settings.unloading_minutes
  })
    + minutes_collecting(town, route.aboard, last_spot(route))
    + minutes_via(town, last_spot(route), ahead, anywhere_in(depot))
}

// Each load begins at the depot.
pub spec fn minutes_collecting(town: Town, drums: [DrumStop], to: Spot) -> Int {
  minutes_via(town, anywhere_in(depot), drums.map(drum => Stop.drum(drum)), to)
}

pub spec fn liters_at(stop: Stop) -> Int {
  if stop is :drum(drum) { drum.liters } else { 0 }
}

pub spec fn liters_collected(route: Route) -> Int {
  route.unloaded.sum(load => load.drums.sum(drum => drum.liters))
    + route.aboard.sum(drum => drum.liters)
}

pub spec fn minutes_via(town: Town, from: Spot, stops: [Stop], to: Spot) -> Int {
  next = stops.first() else return drive(town, from, to)
  drive(town, from, spot_of(next))
    + minutes_at(town, next)
    + minutes_via(town, spot_of(next), stops[1..], to)
}

pub spec fn minutes_at(town: Town, stop: Stop) -> Int {
  match stop {
    :drum(_) => town.settings.loading_minutes
    :unloading(_) => town.settings.unloading_minutes
  }
}

// How many minutes longer the route is with `added` at that position among the stops ahead.
pub spec fn added_minutes(town: Town, route: Route, position: Int, added: [Stop]) -> Int {
  opaque

  minutes_with(town, route, inserted(route.ahead, position, added)) - route_minutes(town, route)
}

pub spec fn inserted(stops: [Stop], position: Int, added: [Stop]) -> [Stop] {
  if 0 <= position <= stops.size { stops[..position] + (added + stops[position..]) } else { stops }
}

// A drum's stop, with any new unloading directly after it or before it. `id` is the unloading's.
pub spec fn stops_with_id(drum: DrumStop, unloading: NewUnloading, id: Str) -> [Stop] {
  match unloading {
    :without => [:drum(drum)]
    :after_drum => [:drum(drum), :unloading(id)]
    :before_drum => [:unloading(id), :drum(drum)]
  }
}

// An unloading has no id until it's taken.
pub spec fn stops_for(drum: DrumStop, unloading: NewUnloading) -> [Stop] {
  stops_with_id(drum, unloading, "")
}

// Nothing fits a truck that's between places, or goes before a stop that one has set off for or
// reached.
pub spec fn fits_at(town: Town, route: Route, now: Int, position: Int, added: [Stop]) -> Bool {
  not is_between_places(route)
    and 0 <= position <= route.ahead.size
    and (position > 0 or route.progress is :parked)
    and is_workable(town, route, inserted(route.ahead, position, added), now)
}

pub spec fn fits_without_unloading(town: Town, route: Route, now: Int, drum: DrumStop) -> Bool {
  any position in 0..=route.ahead.size {
    fits_at(town, route, now, position, stops_for(drum, :without))
  }
}

// A drum is only tried with a new unloading if it works at no position without one.
pub spec fn may_be_offered(
  town: Town,
  route: Route,
  now: Int,
  drum: DrumStop,
  position: Int,
  unloading: NewUnloading,
) -> Bool {
  opaque

  fits_at(town, route, now, position, stops_for(drum, unloading))
    and (unloading is :without or not fits_without_unloading(town, route, now, drum))
}

// Whether `part` is what's left of `whole`, in the same order, once some stops have been removed.
pub spec fn is_part_of(part: [Stop], whole: [Stop]) -> Bool {
  part == whole.filter(stop => part.has(stop))
}

// With these stops ahead, each stays within its hours, no load overfills the tank, and the driver
// finishes on time.
pub spec fn is_workable(town: Town, route: Route, ahead: [Stop], now: Int) -> Bool {
  tank_holds(route, ahead) and keeps_its_hours(town, route, ahead, now)
}

// Every load that's still to be emptied fits in the tank. What's aboard is part of the first.
pub spec fn tank_holds(route: Route, ahead: [Stop]) -> Bool {
  loads_fit(route.shift.tank, route.aboard.sum(drum => drum.liters), ahead)
}

pub spec fn loads_fit(tank: Int, aboard: Int, stops: [Stop]) -> Bool {
  aboard + first_load(stops) <= tank and later_loads_fit(tank, stops)
}

// The liters of the drums before the first unloading, or of them all if there's none.
pub spec fn first_load(stops: [Stop]) -> Int {
  claim result >= 0

  if stops.first() is some(:drum(drum)) { drum.liters + first_load(stops[1..]) } else { 0 }
}

// A drum can be collected if the current load has room for what was pumped, beside what's aboard
// and that load's other drums.
pub spec fn may_collect(route: Route, drum_id: Str, pumped: Int) -> Bool {
  others = first_load(route.ahead.filter(stop => not stop.is_drum(drum_id)))
  route.aboard.sum(drum => drum.liters) + pumped + others <= route.shift.tank
}

pub spec fn is_in_first_load(stops: [Stop], drum_id: Str) -> Bool {
  some(:drum(next)) = stops.first() else return false
  next.drum_id == drum_id or is_in_first_load(stops[1..], drum_id)
}

// Whether the load after each unloading fits.
pub spec fn later_loads_fit(tank: Int, stops: [Stop]) -> Bool {
  next = stops.first() else return true
  (next is :drum(_) or first_load(stops[1..]) <= tank) and later_loads_fit(tank, stops[1..])
}

pub spec fn keeps_its_hours(town: Town, route: Route, ahead: [Stop], now: Int) -> Bool {
  deadline = first_reaches(route.clock, route.shift.hours.until)
  if route.progress is :arrived(minute) and ahead.first() is some(here) {
    leaves = loading_ends(town, route, minute, here, now)
    is_open_until(route.clock, here, leaves)
      and is_on_time(town, route.clock, spot_of(here), leaves, ahead[1..], deadline)
  } else {
    leaves = leaves_at(town, route, ahead, now)
    is_on_time(town, route.clock, last_spot(route), leaves, ahead, deadline)
  }
}

// At a stop where the driver has arrived, that's the latest of the minute that they said so, the
// door's opening and the start of their hours.
pub spec fn loading_begins(route: Route, arrived: Int, stop: Stop) -> Int {
  max(once_open(route.clock, stop, arrived), first_reaches(route.clock, route.shift.hours.from))
}

// The truck leaves that stop when it has had time to load or unload, or now if that's later.
pub spec fn loading_ends(town: Town, route: Route, arrived: Int, stop: Stop, now: Int) -> Int {
  max(loading_begins(route, arrived, stop) + minutes_at(town, stop), now)
}

// Whether a truck that leaves `from` at `minute` can load or unload at each stop in turn while
// it's open, and then be back by `deadline`.
pub spec fn is_on_time(
  town: Town,
  clock: DayClock,
  from: Spot,
  minute: Int,
  stops: [Stop],
  deadline: Int,
) -> Bool {
  next = stops.first() else return minute + drive(town, from, anywhere_in(depot)) <= deadline
  ends = once_open(clock, next, minute + drive(town, from, spot_of(next))) + minutes_at(town, next)
  is_open_until(clock, next, ends)
    and is_on_time(town, clock, spot_of(next), ends, stops[1..], deadline)
}

// The first minute, from this one on, at which a stop has opened. The depot is always open.
pub spec fn once_open(clock: DayClock, stop: Stop, minute: Int) -> Int {
  match stop {
    :drum(drum) => max(minute, first_reaches(clock, drum.door.from))
    :unloading(_) => minute
  }
}

pub spec fn is_open_until(clock: DayClock, stop: Stop, minute: Int) -> Bool {
  match stop {
    :drum(drum) => minute <= first_reaches(clock, drum.door.until)
    :unloading(_) => true
  }
}

pub spec fn is_within(clock: DayClock, stop: Stop, visit: Visit) -> Bool {
  once_open(clock, stop, visit.begins) == visit.begins
    and visit.begins <= visit.leaves
    and is_open_until(clock, stop, visit.leaves)
}

// A truck is on the road with no stop to reach if it has set off for the depot, or has lost its
// stop.
pub spec fn is_between_places(route: Route) -> Bool {
  match route.progress {
    :parked | :arrived(_) => false
    :set_off(_) => route.ahead.is_empty()
    :lost_its_stop => true
  }
}

pub spec fn is_at_a_stop(route: Route) -> Bool {
  route.progress is :arrived(_) and not route.ahead.is_empty()
}

pub spec fn last_spot(route: Route) -> Spot {
  if route.place is some(given) {
    anywhere_in(given)
  } else if route.aboard.is_empty() {
    anywhere_in(depot)
  } else {
    door_of(route.aboard[route.aboard.size - 1])
  }
}

// A truck leaves no sooner than now, or than its driver starts work. If it has set off already, it
// gets credit for the time since then, up to the whole of the drive.
pub spec fn leaves_at(town: Town, route: Route, ahead: [Stop], now: Int) -> Int {
  goal = if ahead.is_empty() { anywhere_in(depot) } else { spot_of(ahead[0]) }
  head_start = if route.progress is :set_off(left) {
    min(now - left, drive(town, last_spot(route), goal))
  } else {
    0
  }

  max(now - head_start, first_reaches(route.clock, route.shift.hours.from))
}

// The minute of the day at which hours that name this time begin or end.
pub spec fn first_reaches(clock: DayClock, of_day: TimeOfDay) -> Int {
  claim has_reached(clock, result, of_day)
  claim every earlier in 0..result { not has_reached(clock, earlier, of_day) }

  named = of_day.ms_since_midnight() / 60_000
  if named < clock.changes_at { named } else { named - min(clock.jump, named - clock.changes_at) }
}

spec fn has_reached(clock: DayClock, minute: Int, of_day: TimeOfDay) -> Bool {
  shown = minute + if minute >= clock.changes_at { clock.jump } else { 0 }
  of_day.ms_since_midnight() < (shown + 1) * 60_000
}

// How many whole minutes of the route's day have passed.
pub spec fn minutes_passed(route: Route, moment: Moment) -> Int {
  began = route.closes_at.micros() - (24 * 60 - route.clock.jump) * 60_000_000
  (moment.micros() - began).floor_div(60_000_000)
}

pub spec fn spot_of(stop: Stop) -> Spot {
  match stop {
    :drum(drum) => door_of(drum)
    :unloading(_) => anywhere_in(depot)
  }
}

spec fn door_of(stop: DrumStop) -> Spot {
  Spot { district: stop.district, restaurant_id: stop.restaurant_id[..] }
}

pub spec fn anywhere_in(district: DistrictId) -> Spot { Spot { district, restaurant_id: none } }

// Two stops at one restaurant, in one district, have no drive between them. The code panics if a
// time is missing, so no claim rests on the second 0.
pub spec fn drive(town: Town, from: Spot, to: Spot) -> Int {
  is_one_restaurant = from.restaurant_id is some(id) and to.restaurant_id == id
  if is_one_restaurant and from.district == to.district { return 0 }
  town.travel_times.get((from.district, to.district)) else 0
}
