// The tests behind `State.rules` and `State.invariants`, which give each one its name.
import server/saved_state { Tx }
import ./definitions
import ./roles { Role }
import ./route { DrumStop, Route }
import ./state { Drum, State }
import ./town { Town }
import ./valid_state

// A driver's quote rests on what was posted, so a drum that's taken can only be withdrawn
// or collected.
pub fn only_restaurant_edits(before: State, after: State, tx: Tx) -> Bool {
  after.drums.all_changes(before.drums, (id, was, new) => match (was, new) {
    (some(old_drum), some(new_drum)) => {
      Drum { ..new_drum, driver_id: old_drum.driver_id } == old_drum
        or (old_drum.driver_id is none
          and old_drum.restaurant_id == tx.user_id
          and new_drum.restaurant_id == tx.user_id)
    }
    (none, some(drum)) => drum.restaurant_id == tx.user_id
    (some(drum), none) => {
      drum.restaurant_id == tx.user_id
        or tx.role >= Role.dispatcher.rank()
        or after.collections.has((after.town.time_at(tx.now).date, id))
    }
    (none, none) => true
  })
}

// This goes by the role that's saved now. `tx.role` is the one that the call arrived with.
pub fn added_only_for_own_role(before: State, after: State, tx: Tx) -> Bool {
  after.drums.all_changes(before.drums, (_, was, new) => {
    (none, some(drum)) = (was, new) else return true
    not has_another_role(tx, drum.restaurant_id, :restaurant)
  })
    and after.routes.all_changes(before.routes, (id, was, _) => {
      was is not none or not has_another_role(tx, id, :driver)
    })
}

fn has_another_role(tx: Tx, id: Str, role: Role) -> Bool {
  tx.members.get(id) is some(member) and member.role != role.rank()
}

pub fn taken_only_while_waiting(before: State, after: State, tx: Tx) -> Bool {
  after.drums.all_changes(before.drums, (_, was, new) => {
    taker = new_driver(was, new) else return true
    was is some(drum) and drum.driver_id is none and taker == tx.user_id
  })
}

pub fn taken_only_if_route_works(before: State, after: State, tx: Tx) -> Bool {
  after.drums.all_changes(before.drums, (_, was, new) => {
    taker = new_driver(was, new) else return true
    after.routes.get(taker) is some(route) and route.works(after.town, tx.now)
  })
}

pub fn released_only_by_right(before: State, after: State, tx: Tx) -> Bool {
  after.drums.all_changes(before.drums, (_, was, new) => {
    holder = was?.driver_id else return true
    drum = new else return true
    drum.driver_id == holder
      or holder == tx.user_id
      or tx.role >= Role.dispatcher.rank()
      or (before.routes.get(holder) is some(route) and route.closes_at <= tx.now)
  })
}

pub fn collections_are_real(before: State, after: State, tx: Tx) -> Bool {
  after.collections.all_changes(before.collections, (key, _, new) => {
    record = new else return true
    drum = before.drums.get(key.1) else return false
    not after.drums.has(key.1)
      and key.0 == after.town.time_at(tx.now).date
      and drum.driver_id == tx.user_id
      and record.driver_id == tx.user_id
      and record.restaurant_id == drum.restaurant_id
      and record.posted_liters == drum.liters
      and after.routes.get(tx.user_id) is some(route)
      and route.aboard.last() == DrumStop { ..drum.stop(key.1), liters: record.liters }
  })
}

// Who has the drum now, if they didn't before.
fn new_driver(was: Drum?, new: Drum?) -> Text? {
  if new?.driver_id == was?.driver_id { none } else { new?.driver_id }
}

// A drum names one driver, so it follows that no two routes have the same drum.
pub fn routes_match_drums(before: State, after: State) -> Bool {
  claim if valid_state.is_valid(after) { result }

  after.routes.all_changes(before.routes, (driver_id, was, _) => {
    has_only_own_drums(after, driver_id)
      and (was is not some(route)
        or route.ahead.all(stop => stop is not :drum(drum) or is_on_its_route(after, drum.drum_id)))
  })
    and after.drums.all_changes(before.drums, (id, was, _) => {
      is_on_its_route(after, id)
        and (was?.driver_id is not some(holder) or has_only_own_drums(after, holder))
    })
}

fn has_only_own_drums(db: State, driver_id: Str) -> Bool {
  claim result == valid_state.stops_are_own_drums(db, driver_id)

  route = db.routes.get(driver_id) else return true
  route.ahead.all(next => {
    :drum(stop) = next else return true
    db.drums.get(stop.drum_id) is some(drum)
      and drum.driver_id == driver_id
      and drum.stop(stop.drum_id) == stop
  })
}

fn is_on_its_route(db: State, drum_id: Str) -> Bool {
  claim result == valid_state.is_a_stop_if_taken(db, drum_id)

  holder = db.drums.get(drum_id)?.driver_id else return true
  db.routes.get(holder) is some(route) and route.ahead.count(stop => stop.is_drum(drum_id)) == 1
}

// One stop in a district that's gone would make every board panic. The stops ahead are drums,
// or the depot.
pub fn districts_in_use_exist(before: State, after: State) -> Bool {
  (drums, routes, town) = (after.drums, after.routes, after.town)
  if town.districts != before.town.districts {
    return drums.all().values().all(drum => town.has_district(drum.district))
      and routes.all().values().all(route => has_its_districts(town, route))
  }

  drums.all_new_values(before.drums, drum => drum.district, id => town.has_district(id))
    and routes.all_changes(before.routes, (_, _, new) => {
      new is not some(route) or has_its_districts(town, route)
    })
}

fn has_its_districts(town: Town, route: Route) -> Bool {
  route.collected().all(stop => town.has_district(stop.district))
    and (route.place is not some(given) or town.has_place(given))
}

// A driver names an unloading by its id.
pub fn unloadings_differ(db: State, driver_id: Str) -> Bool {
  claim result == valid_state.unloadings_differ(db, driver_id)

  route = db.routes.get(driver_id) else return true
  route.ahead.all(
    next => next is not :unloading(id) or route.ahead.count(stop => stop == :unloading(id)) <= 1
  )
}

// The proof about a start needs a sum that can't overflow, whatever is saved.
pub fn tank_holds(db: State, driver_id: Str) -> Bool {
  claim result == valid_state.tank_holds(db, driver_id)

  route = db.routes.get(driver_id) else return true
  var liters = route.aboard.sum(drum => i128(drum.liters))
  for done, stop in route.ahead {
    invariant valid_state.tank_holds(db, driver_id)
      == definitions.loads_fit(route.shift.tank, liters, route.ahead[done..])

    if liters > route.shift.tank { return false }
    liters = if stop is :drum(drum) { liters + drum.liters } else { 0 }
  }

  liters <= route.shift.tank
}
