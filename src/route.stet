// A driver's route for one day: how long it takes, when it reaches each door, and whether it works.
// Each `now` is a minute of the route's own day.
import json { Json }
import time { Date }
import server/store
import ../share/clock { DayClock, Hours, minutes_in_day }
import ./definitions
import ./definitions { first_reaches, is_at_a_stop, is_on_time, is_within, is_workable }
import ./lemmas
import ./lemmas { Stops }
import ./town { depot, DistrictId, DriveMinutes, Town }

pub type Liters = Int where 1 <= it <= 100_000, "Enter whole liters, from 1 to 100,000."

pub data Shift { tank: Liters, hours: Hours }

pub Shift is Json

// `liters` is what was posted until the drum is collected, and from then on what was pumped.
pub data DrumStop {
  drum_id: Text,
  restaurant_id: Text,
  district: DistrictId,
  liters: Liters,
  door: Hours,
}

// An unloading is a stop at the depot that empties the tank. A load is the drums between two
// unloadings, or the route's ends.
pub type Stop = drum(DrumStop) | unloading(id: Text)

pub fn Stop.id(self) -> Str {
  match self {
    :drum(drum) => drum.drum_id
    :unloading(id) => id
  }
}

pub fn Stop.is_drum(self, drum_id: Str) -> Bool { self is :drum(drum) and drum.drum_id == drum_id }

// An unloading that's done, with the drums that it emptied, and the minute when it was marked.
pub data Unloaded { id: Text, drums: List<DrumStop>, minute: Int }

// How far the truck has got with its next drive. A minute is the one in which its driver said so.
pub type Progress =
  | parked
  | set_off(minute: Int)  // for the first stop ahead, or for the depot if there's none
  | arrived(minute: Int)  // at the first stop ahead
  | lost_its_stop         // It had set off for a stop that has since left the route.

pub data Route {
  date: Date,
  closes_at: Moment,  // the midnight that ends that date
  clock: DayClock = DayClock {},
  shift: Shift,
  unloaded: List<Unloaded> = [],
  aboard: List<DrumStop> = [],  // what's been collected since the last of those
  ahead: List<Stop> = [],

  // Where its driver last said that the truck was, unless they've collected or unloaded since.
  place: DistrictId? = none,
  progress: Progress = :parked,

  // A screen names the route and the drive that it shows by these. The id is "" if the route began
  // before they had one, and `drives` counts each setting off.
  id: Text = "",
  drives: Int = 0,
}

// Every drum that it has collected, whether that's aboard or unloaded.
pub fn Route.collected(self) -> List<DrumStop> { @unloaded.flat_map(load => load.drums) + @aboard }

pub fn Route.empty(town: Town, id: Str, date: Date, shift: Shift) -> Route {
  Route { id, date, closes_at: town.end_of(date), clock: town.clock_on(date), shift }
}

// ## Drives

// Where a drive begins or ends. The depot and a place that a driver gives have no restaurant.
pub data Spot { district: DistrictId, restaurant_id: Str? = none }

pub const at_depot = Spot { district: depot }

pub fn DrumStop.spot(self) -> Spot {
  Spot { district: @district, restaurant_id: @restaurant_id[..] }
}

pub fn Stop.spot(self) -> Spot {
  if self is :drum(drum) { drum.spot() } else { at_depot }
}

pub fn Spot.drive_to(self, town: Town, to: Spot) -> DriveMinutes {
  claim result == definitions.drive(town, self, to)

  if self == to and @restaurant_id is not none { 0 } else { town.drive(@district, to.district) }
}

// ## Liters and minutes

// Of every drum on the route, whether it's unloaded, aboard or ahead.
pub fn Route.liters(self) -> Int {
  claim result == definitions.liters_collected(self) + @ahead.sum(definitions.liters_at)

  @unloaded.sum(load => load.drums.sum(drum => drum.liters))
    + @liters_aboard()
    + @ahead.sum(stop => if stop is :drum(drum) { Int(drum.liters) } else { 0 })
}

pub fn Route.liters_aboard(self) -> Int { @aboard.sum(drum => drum.liters) }

// The liters in each load that's still to be emptied. The first has what's aboard.
pub fn Route.loads(self) -> List<Int> {
  claim result.all(load => load <= @shift.tank) == definitions.tank_holds(self, @ahead)

  var loads = List<Int>(), liters = @liters_aboard()
  for done, stop in @ahead {
    invariant definitions.tank_holds(self, @ahead)
      == (loads.all(load => load <= @shift.tank)
        and definitions.loads_fit(@shift.tank, liters, @ahead[done..]))

    match stop {
      :drum(drum) => liters += drum.liters
      :unloading(_) => loads.push(replace(edit liters, 0))
    }
  }

  loads.push(liters)
  loads
}

pub fn Route.loads_fit(self) -> Bool {
  claim result == definitions.tank_holds(self, @ahead)

  @loads().all(liters => liters <= @shift.tank)
}

pub fn Stop.minutes(self, town: Town) -> Int {
  if self is :drum(_) { town.settings.loading_minutes } else { town.settings.unloading_minutes }
}

// All the driving, loading and unloading, from the depot back to the depot.
pub fn Route.minutes(self, town: Town) -> Int {
  claim result == definitions.route_minutes(town, self)

  @unloaded.sum(load => minutes_out(town, load.drums, at_depot) + town.settings.unloading_minutes)
    + minutes_out(town, @aboard, @last_spot())
    + minutes_between(town, @last_spot(), @ahead, at_depot)
}

fn minutes_out(town: Town, drums: [DrumStop], to: Spot) -> Int {
  claim result == definitions.minutes_collecting(town, drums, to)

  minutes_between(town, at_depot, drums.map(drum => Stop.drum(drum)), to)
}

pub fn minutes_between(town: Town, from: Spot, stops: [Stop], to: Spot) -> Int {
  claim result == definitions.minutes_via(town, from, stops, to)

  var total = 0, spot = from
  for done, stop in stops {
    // What's been counted and what's still to come always add up to the whole.
    invariant total + definitions.minutes_via(town, spot, stops[done..], to)
      == definitions.minutes_via(town, from, stops, to)

    total += spot.drive_to(town, stop.spot()) + stop.minutes(town)
    spot = stop.spot()
  }

  total + spot.drive_to(town, to)
}

// ## The timetable

// Where a drive begins, and when.
pub data Departure { spot: Spot, minute: Int }

// The truck waits from `arrives` to `begins` for any door to open, and then loads or unloads until
// `leaves`.
pub data Visit { arrives: Int, begins: Int, leaves: Int }

// There's a visit for each stop ahead.
pub data Timetable { leaves: Int, visits: List<Visit>, back_at: Int }

// On a later day this is past the end of all hours, so yesterday's route has no time left.
pub fn Route.minute_at(self, moment: Moment) -> Int {
  claim result == definitions.minutes_passed(self, moment)

  minutes_in_day - @clock.jump + (moment - @closes_at).micros().floor_div(1m.micros())
}

// Nobody knows where such a truck is, so nothing new can be planned for it.
pub fn Route.is_between_places(self) -> Bool {
  claim result == definitions.is_between_places(self)

  @progress is :lost_its_stop or (@progress is :set_off(_) and @ahead.is_empty())
}

pub fn Route.has_arrived_for(self, drum_id: Str) -> Bool {
  @progress is :arrived(_) and @ahead.first() is some(next) and next.is_drum(drum_id)
}

// The last place that its driver gave or collected this load in, or else the depot.
pub fn Route.last_spot(self) -> Spot {
  claim result == definitions.last_spot(self)

  if @place is some(district) { return Spot { district } }
  latest = @aboard.last() else return at_depot
  latest.spot()
}

// The stop ahead at that index, or the depot if that's just past the last one.
pub fn Route.spot_ahead(self, index: Int) -> Spot {
  if index == @ahead.size { at_depot } else { @ahead[index].spot() }
}

// A truck that hasn't set off can't leave before now. One that has can't arrive before now. One
// that has arrived is planned from that stop, and from when it got there.
pub fn Route.departure(self, town: Town, now: Int) -> Departure {
  claim if not is_at_a_stop(self) {
    result.spot == definitions.last_spot(self)
      and result.minute == definitions.leaves_at(town, self, @ahead, now)
  }

  claim if @progress is :arrived(minute) and not @ahead.is_empty() {
    result.spot == definitions.spot_of(@ahead[0])
      and result.minute == max(minute, first_reaches(@clock, @shift.hours.from))
  }

  starts_work = @shift.hours.start(@clock)
  if @progress is :arrived(minute) and @ahead.first() is some(here) {
    return Departure { spot: here.spot(), minute: max(minute, starts_work) }
  }

  spot = @last_spot()
  earliest = if @progress is :set_off(left) {
    max(left, now - spot.drive_to(town, @spot_ahead(0)))
  } else {
    now
  }

  Departure { spot, minute: max(earliest, starts_work) }
}

// `index` is among the stops ahead.
fn Route.visit(self, town: Town, now: Int, from: Departure, index: Int) -> Visit {
  stop = @ahead[index]
  is_there = index == 0 and @progress is :arrived(_)
  arrives = from.minute + if is_there { 0 } else { from.spot.drive_to(town, stop.spot()) }
  begins = stop.once_open(@clock, arrives)
  loaded = begins + stop.minutes(town)
  Visit { arrives, begins, leaves: if is_there { max(loaded, now) } else { loaded } }
}

// The depot is always open.
pub fn Stop.once_open(self, clock: DayClock, minute: Int) -> Int {
  if self is :drum(drum) { max(minute, drum.door.start(clock)) } else { minute }
}

pub fn Stop.is_closed_by(self, clock: DayClock, minute: Int) -> Bool {
  self is :drum(drum) and minute > drum.door.end(clock)
}

pub fn Route.timetable(self, town: Town, now: Int) -> Timetable {
  claim result.visits.size == @ahead.size

  // Nothing is planned for a time that has already passed, though a truck may have arrived.
  claim every i, planned in result.visits {
    planned.leaves >= now and (planned.arrives >= now or (i == 0 and @progress is :arrived(_)))
  }

  claim if @progress is :arrived(minute) and not @ahead.is_empty() {
    result.visits[0].begins == definitions.loading_begins(self, minute, @ahead[0])
      and result.visits[0].leaves == definitions.loading_ends(town, self, minute, @ahead[0], now)
  }

  // The times that are shown for a route that works are all within hours.
  spec works = is_workable(town, self, @ahead, now)
  spec deadline = first_reaches(@clock, @shift.hours.until)
  claim if works { result.back_at <= deadline }
  claim if works {
    every i, planned in result.visits { is_within(@clock, @ahead[i], planned) }
  }

  start = @departure(town, now)
  var from = start, visits = List<Visit>()
  for done, stop in @ahead {
    // A stop that the truck has reached is timed from its arrival, and each other by its drive.
    invariant if done == 0 { from == start }
    invariant if done > 0 { from.minute >= now }
    invariant if done > 0 and @progress is :arrived(minute) {
      visits[0].begins == definitions.loading_begins(self, minute, @ahead[0])
        and visits[0].leaves == definitions.loading_ends(town, self, minute, @ahead[0], now)
    }

    invariant if works and (done > 0 or not is_at_a_stop(self)) {
      is_on_time(town, @clock, from.spot, from.minute, @ahead[done..], deadline)
    }

    // Without this, the proof takes a long search.
    invariant every i, planned in visits {
      planned.leaves >= now and (planned.arrives >= now or (i == 0 and @progress is :arrived(_)))
    }

    // Each visit so far is within its door's hours.
    invariant if works {
      every i, planned in visits { is_within(@clock, @ahead[i], planned) }
    }

    next = @visit(town, now, from, done)
    visits.push(next)
    from = Departure { spot: stop.spot(), minute: next.leaves }
  }

  Timetable {
    leaves: start.minute,
    visits,
    back_at: from.minute + from.spot.drive_to(town, at_depot),
  }
}

// When the truck leaves the last of that many stops ahead, or none if it misses one of their doors.
pub fn Route.departure_after(self, town: Town, now: Int, count: Int) -> Departure? {
  require @first_open_position() <= count <= @ahead.size
  claim if result is some(from) {
    from.spot
      == if count == 0 {
        definitions.last_spot(self)
      } else {
        definitions.spot_of(@ahead[count - 1])
      }
  }

  // Whatever stops come after those, the route is on time just if they are, starting from then.
  spec deadline = first_reaches(@clock, @shift.hours.until)
  claim every rest: Stops {
    definitions.keeps_its_hours(town, self, @ahead[..count] + rest.list, now)
      == (result is some(from)
        and is_on_time(town, @clock, from.spot, from.minute, rest.list, deadline))
  }

  start = @departure(town, now)
  var from = start
  for index in 0..count {
    invariant if index == 0 {
      from == start
    } else {
      from.spot == definitions.spot_of(@ahead[index - 1])
    }

    invariant (index == 0 and is_at_a_stop(self)) or every rest: Stops {
      definitions.keeps_its_hours(town, self, @ahead[..count] + rest.list, now) == is_on_time(
        town,
        @clock,
        from.spot,
        from.minute,
        @ahead[index..count] + rest.list,
        deadline,
      )
    }

    from = Departure { spot: @ahead[index].spot(), minute: @visit(town, now, from, index).leaves }
    if @ahead[index].is_closed_by(@clock, from.minute) { return none }
  }

  from
}

// ## Whether it works

// `index` is among the stops ahead.
pub type Problem = overfills | misses_door(index: Int) | ends_late

// The first thing that would go wrong, or none if the route works.
pub fn Route.problem(self, town: Town, now: Int) -> Problem? {
  claim (result is none) == is_workable(town, self, @ahead, now)

  if not @loads_fit() { return :overfills }
  start = @departure(town, now)
  var from = start
  for index, stop in @ahead {
    // Once past any stop that the truck has reached, the route works just if the rest of it does.
    invariant if index == 0 { from == start }
    invariant (index == 0 and is_at_a_stop(self))
      or is_workable(town, self, @ahead, now) == is_on_time(
        town,
        @clock,
        from.spot,
        from.minute,
        @ahead[index..],
        first_reaches(@clock, @shift.hours.until),
      )

    from = Departure { spot: stop.spot(), minute: @visit(town, now, from, index).leaves }
    if stop.is_closed_by(@clock, from.minute) { return :misses_door(index) }
  }

  if from.minute + from.spot.drive_to(town, at_depot) > @shift.hours.end(@clock) {
    :ends_late
  } else {
    none
  }
}

pub fn Route.works(self, town: Town, moment: Moment) -> Bool {
  claim result == is_workable(town, self, @ahead, definitions.minutes_passed(self, moment))

  @problem(town, @minute_at(moment)) is none
}

// ## Changing it

// Nothing can go before the stop that the truck has already set off for, or reached.
pub fn Route.first_open_position(self) -> Int {
  claim 0 <= result <= 1 and (result == 1) == (@progress is not :parked)

  if @progress is :parked { 0 } else { 1 }
}

pub fn Route.with_stops(self, position: Int, added: [Stop]) -> Route {
  require 0 <= position <= @ahead.size
  claim result.ahead == definitions.inserted(@ahead, position, added)
  claim if added.all(stop => not @ahead.has(stop)) { definitions.is_part_of(@ahead, result.ahead) }
  claim identical(self, Route { ..result, ahead: @ahead })
  claim every id: Text {
    result.ahead.count(stop => stop.is_drum(id))
      == @ahead.count(stop => stop.is_drum(id)) + added.count(stop => stop.is_drum(id))
  }

  claim every id: Text {
    result.ahead.count(stop => stop == :unloading(id))
      == @ahead.count(stop => stop == :unloading(id)) + added.count(stop => stop == :unloading(id))
  }

  Route { ..self, ahead: @ahead[..position] + added + @ahead[position..] }
}

pub fn Route.without(take self, drum_id: Str) -> Route {
  claim every id: Text {
    result.ahead.count(stop => stop.is_drum(id))
      == if id == drum_id { 0 } else { (old @ahead).count(stop => stop.is_drum(id)) }
  }

  claim every id: Text {
    result.ahead.count(stop => stop == :unloading(id))
      == (old @ahead).count(stop => stop == :unloading(id))
  }

  claim definitions.is_part_of(result.ahead, old @ahead)
  claim every kept in result.ahead { not kept.is_drum(drum_id) and (old @ahead).has(kept) }
  claim if definitions.tank_holds(old self, old @ahead) {
    definitions.tank_holds(result, result.ahead)
  }

  proof lemmas.dropping_a_drum(@shift.tank, @ahead, drum_id)
  if @ahead.first() is some(next) and next.is_drum(drum_id) { @lose_stop_in(next.spot().district) }
  Route { ..self, ahead: @ahead.filter(stop => not stop.is_drum(drum_id)) }
}

// Its two loads become one, which may be too big for the tank.
pub fn Route.without_unloading(take self, id: Str) -> Route {
  if @ahead.first() == :unloading(id) { @lose_stop_in(depot) }
  Route { ..self, ahead: @ahead.filter(stop => stop != :unloading(id)) }
}

// The next stop, which is in that district, is about to leave the route.
fn Route.lose_stop_in(edit self, district: DistrictId) {
  match @progress {
    :set_off(_) => @progress = :lost_its_stop
    :arrived(_) => {
      @place = district
      @progress = :parked
    }
    :parked | :lost_its_stop => {}
  }
}

// ## Routes that earlier releases saved

pub Route is store.Row {
  version = 3

  fn upgrade(take old: RouteV2) -> Route {
    Route {
      date: old.date,
      closes_at: old.closes_at,
      clock: old.clock,
      shift: old.shift,
      aboard: old.collected,
      ahead: old.ahead.map(drum => Stop.drum(drum)),
      place: old.place,
      progress: old.progress,
    }
  }
}

data RouteV2 {
  date: Date,
  closes_at: Moment,
  clock: DayClock = DayClock {},
  shift: Shift,
  collected: List<DrumStop> = [],
  ahead: List<DrumStop> = [],
  place: DistrictId? = none,
  progress: Progress = :parked,
}

pub RouteV2 is store.Row {
  version = 2

  fn upgrade(take old: RouteV1) -> RouteV2 {
    RouteV2 {
      date: old.date,
      closes_at: old.closes_at,
      clock: old.clock,
      shift: old.shift,
      collected: old.collected,
      ahead: old.ahead,
      progress: if old.set_off_at is some(left) { :set_off(left) } else { :parked },
    }
  }
}

data RouteV1 {
  date: Date,
  closes_at: Moment,
  clock: DayClock = DayClock {},
  shift: Shift,
  collected: List<DrumStop> = [],
  ahead: List<DrumStop> = [],
  set_off_at: Int? = none,
}

pub RouteV1 is store.Row
