// A driver's route for one day, as it's saved, and where its truck is. The parts in route/ work out
// the rest.
import json { Json }
import time { Date }
import server/store
import ../share/clock { DayClock, Hours, minutes_in_day }
import ../share/progress { Progress }
import ./definitions
import ./definitions { first_reaches, is_at_a_stop, is_on_time, is_within, is_workable }
import ./lemmas
import ./lemmas { Stops }
import ./town { depot, DistrictId, DriveMinutes, Town }

part route/totals, route/timetable, route/edits, route/earlier_forms

pub type Liters = Int where 1 <= it <= 100_000, "Enter whole liters, from 1 to 100,000."

pub data Shift { tank: Liters, hours: Hours }

pub Shift is Json

// `liters` is what was posted until the drum is collected, and from then on what was pumped.
pub data DrumStop {
  drum_id: Text,
  restaurant_id: Text,
  district: DistrictId,
  liters: Liters,
  door: Hours,
}

// An unloading is a stop at the depot that empties the tank. A load is the drums between two
// unloadings, or the route's ends.
pub type Stop = drum(DrumStop) | unloading(id: Text)

pub fn Stop.id(self) -> Str {
  match self {
    :drum(drum) => drum.drum_id
    :unloading(id) => id
  }
}

pub fn Stop.is_drum(self, drum_id: Str) -> Bool { self is :drum(drum) and drum.drum_id == drum_id }

// An unloading that's done, with the drums that it emptied, and the minute when it was marked.
pub data Unloaded { id: Text, drums: List<DrumStop>, minute: Int }

pub data Route {
  date: Date,
  closes_at: Moment,  // the midnight that ends that date
  clock: DayClock = DayClock {},
  shift: Shift,
  unloaded: List<Unloaded> = [],
  aboard: List<DrumStop> = [],  // what's been collected since the last of those
  ahead: List<Stop> = [],

  // Where its driver last said that the truck was, unless they've collected or unloaded since.
  place: DistrictId? = none,
  progress: Progress = :parked,

  // A screen names the route and the drive that it shows by these. The id is "" if the route began
  // before they had one, and `drives` counts each setting off.
  id: Text = "",
  drives: Int = 0,
}

// Every drum that it has collected, whether that's aboard or unloaded.
pub fn Route.collected(self) -> List<DrumStop> { @unloaded.flat_map(load => load.drums) + @aboard }

pub fn Route.empty(town: Town, id: Str, date: Date, shift: Shift) -> Route {
  Route { id, date, closes_at: town.end_of(date), clock: town.clock_on(date), shift }
}

// ## Drives

// Where a drive begins or ends. The depot and a place that a driver gives have no restaurant.
pub data Spot { district: DistrictId, restaurant_id: Str? = none }

pub const at_depot = Spot { district: depot }

pub fn DrumStop.spot(self) -> Spot {
  Spot { district: @district, restaurant_id: @restaurant_id[..] }
}

pub fn Stop.spot(self) -> Spot {
  if self is :drum(drum) { drum.spot() } else { at_depot }
}

pub fn Spot.drive_to(self, town: Town, to: Spot) -> DriveMinutes {
  claim result == definitions.drive(town, self, to)

  if self == to and @restaurant_id is not none { 0 } else { town.drive(@district, to.district) }
}

// ## Where the truck is

// Nobody knows where such a truck is, so nothing new can be planned for it.
pub fn Route.is_between_places(self) -> Bool {
  claim result == definitions.is_between_places(self)

  @progress is :lost_its_stop or (@progress is :set_off(_) and @ahead.is_empty())
}

pub fn Route.has_arrived_for(self, drum_id: Str) -> Bool {
  @progress.is_at(0) and @ahead.first() is some(next) and next.is_drum(drum_id)
}

// The last place that its driver gave or collected this load in, or else the depot.
pub fn Route.last_spot(self) -> Spot {
  claim result == definitions.last_spot(self)

  if @place is some(district) { return Spot { district } }
  latest = @aboard.last() else return at_depot
  latest.spot()
}

// The stop ahead at that index, or the depot if that's just past the last one.
pub fn Route.spot_ahead(self, index: Int) -> Spot {
  if index == @ahead.size { at_depot } else { @ahead[index].spot() }
}
