// A route as its driver or a dispatcher is shown it, with names and times.
import server/backend { User }
import ../share/clock { DayClock, Hours }
import ../share/progress { Progress }
import ./access
import ./account
import ./arrival_definitions { is_loading_in_time }
import ./definitions { liters_collected }
import ./route { DrumStop, Route, Shift, Visit }
import ./state { Entrance, State }

pub data Pickup { key drum_id: Text, restaurant: Text, district: Text, liters: Int, door: Hours }

// An unloading is needed if the loads on either side of it don't fit in the tank together.
pub type Task = collect(pickup: Pickup, entrance: Entrance?) | unload(liters: Int, is_needed: Bool)

// `drive_minutes` is the drive that leads to it.
pub data PlannedStop { key id: Text, task: Task, drive_minutes: Int, visit: Visit, is_late: Bool }

// `minute` is when it was marked done.
pub data DoneUnloading { key id: Text, drums: List<Pickup>, liters: Int, minute: Int }

// Its times are minutes of the route's day, so show them with `clock.text_at`.
pub data Plan {
  key driver_id: Text,
  driver: Text,
  route_id: Text,
  shift: Shift,
  clock: DayClock,
  minutes: Int,
  liters: Int,  // of every drum on the route, whether it's unloaded, aboard or ahead
  liters_aboard: Int,
  room: Int,  // in the current load, counting its stops still ahead
  now: Int,
  unloaded: List<DoneUnloading>,
  aboard: List<Pickup>,
  place: Text?,  // if they've given one since they last collected or unloaded
  planned_from: Text,
  leaves: Int,
  progress: Progress,
  drive_number: Int,  // of the drive that they last set off on
  is_between_places: Bool,
  ahead: List<PlannedStop>,
  drive_home: Int,
  back_at: Int,
  ends_late: Bool,
}

pub fn pickup(db: State, stop: DrumStop) -> Pickup {
  Pickup {
    drum_id: stop.drum_id,
    restaurant: db.restaurant_name(stop.restaurant_id),
    district: db.town.name_of(stop.district),
    liters: stop.liters,
    door: stop.door,
  }
}

pub fn describe(db: State, user: User, driver_id: Str, route: Route, moment: Moment) -> Plan {
  claim if is_loading_in_time(db.town, route, moment) { not result.ahead[0].is_late }
  claim result.route_id == route.id and result.drive_number == route.drives
  claim result.liters_aboard + result.unloaded.sum(load => load.liters) == liters_collected(route)

  now = route.minute_at(moment)
  timetable = route.timetable(db.town, now)
  var ahead = List<PlannedStop>(), left = timetable.leaves
  for i, stop in route.ahead {
    visit = timetable.visits[i]
    ahead.push(PlannedStop {
      id: stop.id(),
      task: task(db, user, route, i),
      drive_minutes: visit.arrives - left,
      visit,
      is_late: stop.is_closed_by(route.clock, visit.leaves),
    })

    left = visit.leaves
  }

  unloaded = route.unloaded.map(load => DoneUnloading {
    id: load.id,
    drums: load.drums.map(drum => pickup(db, drum)),
    liters: load.drums.sum(drum => drum.liters),
    minute: load.minute,
  })

  Plan {
    driver_id,
    driver: account.name_of(db, driver_id),
    route_id: route.id,
    shift: route.shift,
    clock: route.clock,
    minutes: route.minutes(db.town),
    liters: route.liters(),
    liters_aboard: route.liters_aboard(),
    room: route.shift.tank - route.loads()[0],
    now,
    unloaded,
    aboard: route.aboard.map(stop => pickup(db, stop)),
    place: route.place.map(id => db.town.name_of(id)),
    planned_from: db.town.name_of(route.departure(db.town, now).spot.district),
    leaves: timetable.leaves,
    progress: route.progress,
    drive_number: route.drives,
    is_between_places: route.is_between_places(),
    ahead,
    drive_home: timetable.back_at - left,
    back_at: timetable.back_at,
    ends_late: timetable.back_at > route.shift.hours.end(route.clock),
  }
}

// `index` is among the stops ahead.
fn task(db: State, user: User, route: Route, index: Int) -> Task {
  match route.ahead[index] {
    :drum(drum) => :collect(pickup(db, drum), access.entrance(db, user, drum.restaurant_id))
    :unloading(_) => {
      loads = route.loads()[route.ahead[..index].count(it => it is :unloading(_))..]
      :unload(loads[0], loads[0] + loads[1] > route.shift.tank)
    }
  }
}
