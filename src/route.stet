// A driver's route for one day: how long it takes, when it reaches each door, and whether it works.
// Each `now` is a minute of the route's own day.
import json { Json }
import time { Date }
import server/store
import ../share/clock { DayClock, Hours, minutes_in_day }
import ./definitions
import ./definitions { first_reaches, is_at_a_stop, is_on_time, is_within, is_workable }
import ./town { depot, DistrictId, DriveMinutes, Town }

pub type Liters = Int where 1 <= it <= 100_000, "Enter whole liters, from 1 to 100,000."

pub data Shift { tank: Liters, hours: Hours }

pub Shift is Json

pub data Stop {
  drum_id: Text,
  restaurant_id: Text,
  district: DistrictId,
  liters: Liters,
  door: Hours,
}

// How far the truck has got with its next drive. A minute is the one in which its driver said so.
pub type Progress =
  | parked
  | set_off(minute: Int)  // for the first stop ahead, or for the depot if there's none
  | arrived(minute: Int)  // at the first stop ahead
  | lost_its_stop         // It had set off for a stop that has since left the route.

pub data Route {
  date: Date,
  closes_at: Moment,  // the midnight that ends that date
  clock: DayClock = DayClock {},
  shift: Shift,
  collected: List<Stop> = [],
  ahead: List<Stop> = [],

  // Where its driver last said that the truck was, unless they've collected a drum since.
  place: DistrictId? = none,
  progress: Progress = :parked,
}

pub fn Route.empty(town: Town, date: Date, shift: Shift) -> Route {
  Route { date, closes_at: town.end_of(date), clock: town.clock_on(date), shift }
}

// ## Drives

// Where a drive begins or ends. The depot and a place that a driver gives have no restaurant.
pub data Spot { district: DistrictId, restaurant_id: Str? = none }

pub const at_depot = Spot { district: depot }

pub fn Stop.spot(self) -> Spot {
  Spot { district: @district, restaurant_id: @restaurant_id[..] }
}

pub fn Spot.drive_to(self, town: Town, to: Spot) -> DriveMinutes {
  claim result == definitions.drive(town, self, to)

  if self == to and @restaurant_id is not none { 0 } else { town.drive(@district, to.district) }
}

// ## Liters and minutes

// What the tank will hold when the truck is back.
pub fn Route.liters(self) -> Int {
  claim result == (@collected + @ahead).sum(stop => stop.liters)

  @collected.sum(stop => stop.liters) + @ahead.sum(stop => stop.liters)
}

// All the driving and loading, from the depot back to the depot.
pub fn Route.minutes(self, town: Town) -> Int {
  claim result == definitions.route_minutes(town, self)

  district = @place else return minutes_between(town, at_depot, @collected + @ahead, at_depot)
  given = Spot { district }
  minutes_between(town, at_depot, @collected, given)
    + minutes_between(town, given, @ahead, at_depot)
}

fn minutes_between(town: Town, from: Spot, stops: [Stop], to: Spot) -> Int {
  claim result == definitions.minutes_via(town, from, stops, to)

  var total = 0, spot = from
  for done, stop in stops {
    // What's been counted and what's still to come always add up to the whole.
    invariant total + definitions.minutes_via(town, spot, stops[done..], to)
      == definitions.minutes_via(town, from, stops, to)

    total += spot.drive_to(town, stop.spot()) + town.settings.loading_minutes
    spot = stop.spot()
  }

  total + spot.drive_to(town, to)
}

// ## The timetable

// Where a drive begins, and when.
pub data Departure { spot: Spot, minute: Int }

// The truck waits from `arrives` to `begins` for the door to open, and then loads until `leaves`.
pub data Visit { arrives: Int, begins: Int, leaves: Int }

// There's a visit for each stop ahead.
pub data Timetable { leaves: Int, visits: List<Visit>, back_at: Int }

// On a later day this is past the end of all hours, so yesterday's route has no time left.
pub fn Route.minute_at(self, moment: Moment) -> Int {
  claim result == definitions.minutes_passed(self, moment)

  minutes_in_day - @clock.jump + (moment - @closes_at).micros().floor_div(1m.micros())
}

// Nobody knows where such a truck is, so nothing new can be planned for it.
pub fn Route.is_between_places(self) -> Bool {
  claim result == definitions.is_between_places(self)

  @progress is :lost_its_stop or (@progress is :set_off(_) and @ahead.is_empty())
}

// The last place that its driver gave or collected in, or else the depot.
pub fn Route.last_spot(self) -> Spot {
  claim result == definitions.last_spot(self)

  if @place is some(district) { return Spot { district } }
  latest = @collected.last() else return at_depot
  latest.spot()
}

// The stop ahead at that index, or the depot if that's just past the last one.
pub fn Route.spot_ahead(self, index: Int) -> Spot {
  if index == @ahead.size { at_depot } else { @ahead[index].spot() }
}

// A truck that hasn't set off can't leave before now. One that has can't arrive before now. One
// that has arrived is planned from that stop, and from when it got there.
pub fn Route.departure(self, town: Town, now: Int) -> Departure {
  claim if not is_at_a_stop(self) {
    result.spot == definitions.last_spot(self)
      and result.minute == definitions.leaves_at(town, self, @ahead, now)
  }

  claim if @progress is :arrived(minute) and not @ahead.is_empty() {
    result.spot == definitions.door_of(@ahead[0])
      and result.minute == max(minute, first_reaches(@clock, @shift.hours.from))
  }

  starts_work = @shift.hours.start(@clock)
  if @progress is :arrived(minute) and @ahead.first() is some(here) {
    return Departure { spot: here.spot(), minute: max(minute, starts_work) }
  }

  spot = @last_spot()
  earliest = if @progress is :set_off(left) {
    max(left, now - spot.drive_to(town, @spot_ahead(0)))
  } else {
    now
  }

  Departure { spot, minute: max(earliest, starts_work) }
}

// `index` is among the stops ahead.
fn Route.visit(self, town: Town, now: Int, from: Departure, index: Int) -> Visit {
  stop = @ahead[index]
  is_there = index == 0 and @progress is :arrived(_)
  arrives = from.minute + if is_there { 0 } else { from.spot.drive_to(town, stop.spot()) }
  begins = max(arrives, stop.door.start(@clock))
  loaded = begins + town.settings.loading_minutes
  Visit { arrives, begins, leaves: if is_there { max(loaded, now) } else { loaded } }
}

pub fn Route.timetable(self, town: Town, now: Int) -> Timetable {
  claim result.visits.size == @ahead.size

  // Nothing is planned for a time that has already passed, though a truck may have arrived.
  claim every i, planned in result.visits {
    planned.leaves >= now and (planned.arrives >= now or (i == 0 and @progress is :arrived(_)))
  }

  claim if @progress is :arrived(minute) and not @ahead.is_empty() {
    result.visits[0].begins == definitions.loading_begins(self, minute, @ahead[0])
      and result.visits[0].leaves == definitions.loading_ends(town, self, minute, @ahead[0], now)
  }

  // The times that are shown for a route that works are all within hours.
  spec works = is_workable(town, self, @ahead, now)
  spec deadline = first_reaches(@clock, @shift.hours.until)
  claim if works { result.back_at <= deadline }
  claim if works {
    every i, planned in result.visits { is_within(@clock, @ahead[i].door, planned) }
  }

  start = @departure(town, now)
  var from = start, visits = List<Visit>()
  for done, stop in @ahead {
    // A stop that the truck has reached is timed from its arrival, and each other by its drive.
    invariant if done == 0 { from == start }
    invariant if done > 0 { from.minute >= now }
    invariant if done > 0 and @progress is :arrived(minute) {
      visits[0].begins == definitions.loading_begins(self, minute, @ahead[0])
        and visits[0].leaves == definitions.loading_ends(town, self, minute, @ahead[0], now)
    }

    invariant if works and (done > 0 or not is_at_a_stop(self)) {
      is_on_time(town, @clock, from.spot, from.minute, @ahead[done..], deadline)
    }

    // Without this, the proof takes a long search.
    invariant every i, planned in visits {
      planned.leaves >= now and (planned.arrives >= now or (i == 0 and @progress is :arrived(_)))
    }

    // Each visit so far is within its door's hours.
    invariant if works {
      every i, planned in visits { is_within(@clock, @ahead[i].door, planned) }
    }

    next = @visit(town, now, from, done)
    visits.push(next)
    from = Departure { spot: stop.spot(), minute: next.leaves }
  }

  Timetable {
    leaves: start.minute,
    visits,
    back_at: from.minute + from.spot.drive_to(town, at_depot),
  }
}

// ## Whether it works

// `index` is among the stops ahead.
pub type Problem = overfills | misses_door(index: Int) | ends_late

// The first thing that would go wrong, or none if the route works.
pub fn Route.problem(self, town: Town, now: Int) -> Problem? {
  claim (result is none) == is_workable(town, self, @ahead, now)

  if @liters() > @shift.tank { return :overfills }
  start = @departure(town, now)
  var from = start
  for index, stop in @ahead {
    // Once past any stop that the truck has reached, the route works just if the rest of it does.
    invariant if index == 0 { from == start }
    invariant (index == 0 and is_at_a_stop(self))
      or is_workable(town, self, @ahead, now) == is_on_time(
        town,
        @clock,
        from.spot,
        from.minute,
        @ahead[index..],
        first_reaches(@clock, @shift.hours.until),
      )

    from = Departure { spot: stop.spot(), minute: @visit(town, now, from, index).leaves }
    if from.minute > stop.door.end(@clock) { return :misses_door(index) }
  }

  if from.minute + from.spot.drive_to(town, at_depot) > @shift.hours.end(@clock) {
    :ends_late
  } else {
    none
  }
}

pub fn Route.works(self, town: Town, moment: Moment) -> Bool {
  claim result == is_workable(town, self, @ahead, definitions.minutes_passed(self, moment))

  @problem(town, @minute_at(moment)) is none
}

// ## Changing it

// Nothing can go before the stop that the truck has already set off for, or reached.
pub fn Route.first_open_position(self) -> Int {
  claim 0 <= result <= 1 and (result == 1) == (@progress is not :parked)

  if @progress is :parked { 0 } else { 1 }
}

pub fn Route.with_stop(self, position: Int, stop: Stop) -> Route {
  require 0 <= position <= @ahead.size
  claim result.ahead == definitions.inserted(@ahead, position, stop)
  claim if not @ahead.has(stop) { definitions.is_part_of(@ahead, result.ahead) }
  claim identical(self, Route { ..result, ahead: @ahead })

  var longer = copy self
  longer.ahead.insert(position, stop)
  longer
}

pub fn Route.without(take self, drum_id: Str) -> Route {
  claim every id: Text {
    result.ahead.count(stop => stop.drum_id == id)
      == if id == drum_id { 0 } else { (old @ahead).count(stop => stop.drum_id == id) }
  }

  claim definitions.is_part_of(result.ahead, old @ahead)
  claim every kept in result.ahead { kept.drum_id != drum_id and (old @ahead).has(kept) }

  spec freed = (old @ahead).sum(stop => stop.liters) - result.ahead.sum(stop => stop.liters)
  claim freed >= 0
  claim every gone in old @ahead {
    if gone.drum_id == drum_id { freed >= gone.liters }
  }

  if @ahead.first() is some(next) and next.drum_id == drum_id {
    match @progress {
      :set_off(_) => @progress = :lost_its_stop
      :arrived(_) => {
        @place = next.district
        @progress = :parked
      }
      :parked | :lost_its_stop => {}
    }
  }

  Route { ..self, ahead: @ahead.filter(stop => stop.drum_id != drum_id) }
}

// ## Routes that earlier releases saved

pub Route is store.Row {
  version = 2

  fn upgrade(take old: RouteV1) -> Route {
    Route {
      date: old.date,
      closes_at: old.closes_at,
      clock: old.clock,
      shift: old.shift,
      collected: old.collected,
      ahead: old.ahead,
      progress: if old.set_off_at is some(left) { :set_off(left) } else { :parked },
    }
  }
}

data RouteV1 {
  date: Date,
  closes_at: Moment,
  clock: DayClock = DayClock {},
  shift: Shift,
  collected: List<Stop> = [],
  ahead: List<Stop> = [],
  set_off_at: Int? = none,
}

pub RouteV1 is store.Row
