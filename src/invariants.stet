// The tests behind `State.invariants`, which gives each one its name.
import ./definitions
import ./route { Route }
import ./state { State }
import ./town { Town }
import ./valid_state

// A drum names one driver, so it follows that no two routes have the same drum.
pub fn routes_match_drums(before: State, after: State) -> Bool {
  claim if valid_state.is_valid(after) { result }

  after.routes.all_changes(before.routes, (driver_id, was, _) => {
    has_only_own_drums(after, driver_id)
      and (was is not some(route)
        or route.ahead.all(stop => stop is not :drum(drum) or is_on_its_route(after, drum.drum_id)))
  })
    and after.drums.all_changes(before.drums, (id, was, _) => {
      is_on_its_route(after, id)
        and (was?.driver_id is not some(holder) or has_only_own_drums(after, holder))
    })
}

fn has_only_own_drums(db: State, driver_id: Str) -> Bool {
  claim result == valid_state.stops_are_own_drums(db, driver_id)

  route = db.routes.get(driver_id) else return true
  route.ahead.all(next => {
    :drum(stop) = next else return true
    db.drums.get(stop.drum_id) is some(drum)
      and drum.driver_id == driver_id
      and drum.stop(stop.drum_id) == stop
  })
}

fn is_on_its_route(db: State, drum_id: Str) -> Bool {
  claim result == valid_state.is_a_stop_if_taken(db, drum_id)

  holder = db.drums.get(drum_id)?.driver_id else return true
  db.routes.get(holder) is some(route) and route.ahead.count(stop => stop.is_drum(drum_id)) == 1
}

// One stop in a district that's gone would make every board panic. The stops ahead are drums,
// or the depot.
pub fn districts_in_use_exist(before: State, after: State) -> Bool {
  (drums, routes, town) = (after.drums, after.routes, after.town)
  if town.districts != before.town.districts {
    return drums.all().values().all(drum => town.has_district(drum.district))
      and routes.all().values().all(route => has_its_districts(town, route))
  }

  drums.all_new_values(before.drums, drum => drum.district, id => town.has_district(id))
    and routes.all_changes(before.routes, (_, _, new) => {
      new is not some(route) or has_its_districts(town, route)
    })
}

fn has_its_districts(town: Town, route: Route) -> Bool {
  route.collected().all(stop => town.has_district(stop.district))
    and (route.place is not some(given) or town.has_place(given))
}

// A driver names an unloading by its id.
pub fn unloadings_differ(db: State, driver_id: Str) -> Bool {
  claim result == valid_state.unloadings_differ(db, driver_id)

  route = db.routes.get(driver_id) else return true
  route.ahead.all(
    next => next is not :unloading(id) or route.ahead.count(stop => stop == :unloading(id)) <= 1
  )
}

// The proof about a start needs a sum that can't overflow, whatever is saved.
pub fn tank_holds(db: State, driver_id: Str) -> Bool {
  claim result == valid_state.tank_holds(db, driver_id)

  route = db.routes.get(driver_id) else return true
  var liters = route.aboard.sum(drum => i128(drum.liters))
  for done, stop in route.ahead {
    invariant valid_state.tank_holds(db, driver_id)
      == definitions.loads_fit(route.shift.tank, liters, route.ahead[done..])

    if liters > route.shift.tank { return false }
    liters = if stop is :drum(drum) { liters + drum.liters } else { 0 }
  }

  liters <= route.shift.tank
}
