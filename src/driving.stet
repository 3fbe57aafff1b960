// What a driver reports from the road. Each report moves the point that the rest of the route is
// planned from.
import calls
import server/backend { Tx, User }
import ./access
import ./definitions { is_in_first_load, liters_collected, may_collect, minutes_passed }
import ./roles { Role }
import ./route { DrumStop, Liters, Route, Unloaded }
import ./state { Collection, State }
import ./town { DistrictId }
import ./valid_state { is_valid }

// Like a collection, this is a fact, so it isn't refused for making the route late.
export mutation give_place(user: User, edit db: State, place: DistrictId) {
  claim if succeeds {
    (old db).routes.row(user.id) is some(was)
      and db.routes.row(user.id) == Route { ..was, place, progress: :parked }
  }

  route = access.own_route(db, user)
  if not db.town.has_place(place) {
    fail calls.invalid("Choose one of the places on the list.", field: "place")
  }

  db.routes.put(user.id, Route { ..route, place, progress: :parked })
}

export mutation set_off(user: User, edit db: State, edit tx: Tx, stop_id: Text) {
  route = access.own_route(db, user)
  check_is_next(route, stop_id)
  db.routes.put(user.id, under_way(route, tx.now))
}

export mutation set_off_for_depot(user: User, edit db: State, edit tx: Tx) {
  route = access.own_route(db, user)
  check_has_no_stops(route)
  db.routes.put(user.id, under_way(route, tx.now))
}

// A second press, as from another device, changes nothing.
fn under_way(take route: Route, now: Moment) -> Route {
  check_has_not_lost_its_stop(route)
  if route.progress is :parked {
    route.progress = :set_off(route.minute_at(now))
    route.drives += 1
  }

  route
}

// For a press by mistake. The route is planned from where the truck last was again.
export mutation undo_set_off(user: User, edit db: State, route_id: Text, drive_number: Int) {
  claim succeeds
    == (user.role == Role.driver.rank()
      and (old db).routes.row(user.id) is some(was)
      and was.id == route_id
      and was.drives == drive_number
      and was.progress is :set_off(_))
  claim if fails { identical(db, old db) }

  route = access.own_route(db, user)
  check_has_not_lost_its_stop(route)
  if route.id != route_id or route.drives != drive_number or route.progress is not :set_off(_) {
    fail calls.invalid(
      "You're no longer on the drive that this screen showed, so nothing was undone."
    )
  }

  db.routes.put(user.id, Route { ..route, progress: :parked })
}

// They needn't have set off. A second press doesn't begin the loading again.
export mutation arrive(user: User, edit db: State, edit tx: Tx, stop_id: Text) {
  claim if user.role == Role.driver.rank() and (old db).routes.row(user.id) is some(was) {
    succeeds == (was.ahead.first()?.id() == stop_id)
  }

  claim if succeeds
      and (old db).routes.row(user.id) is some(was)
      and was.progress is not :arrived(_) {
    db.routes.row(user.id)?.progress is some(:arrived(minute))
      and minute == minutes_passed(was, tx.now)
  }

  route = access.own_route(db, user)
  check_is_next(route, stop_id)
  if route.progress is :arrived(_) { return }
  db.routes.put(user.id, Route { ..route, progress: :arrived(route.minute_at(tx.now)) })
}

fn check_is_next(route: Route, stop_id: Str) {
  if route.ahead.first()?.id() != stop_id { fail calls.invalid("That's no longer your next stop.") }
}

fn check_has_not_lost_its_stop(route: Route) {
  if route.progress is :lost_its_stop {
    fail calls.invalid("The stop that you'd set off for has gone, so say where you are first.")
  }
}

// This records what has happened, so it isn't refused for being early, late or out of order. But
// the drum joins the load that's aboard, which has to have room for what was pumped.
export mutation collect(user: User, edit db: State, edit tx: Tx, drum_id: Text, pumped: Liters) {
  spec is_theirs =
    user.role == Role.driver.rank() and (old db).drums.row(drum_id)?.driver_id == user.id
  claim if is_valid(old db) {
    succeeds
      == (is_theirs
        and (old db).routes.row(user.id) is some(was)
        and may_collect(was, drum_id, pumped))
  }

  // Nobody is stuck at a drum of this load that held no more than was posted.
  claim if is_valid(old db)
      and is_theirs
      and (old db).routes.row(user.id) is some(was)
      and (old db).drums.row(drum_id) is some(drum) {
    if is_in_first_load(was.ahead, drum_id) and pumped <= drum.liters { succeeds }
  }

  claim if succeeds { db.drums.row(drum_id) is none }

  // The record has just what they entered, beside what was posted.
  spec key = ((old db).town.time_at((old tx).now).date, drum_id)
  claim if is_valid(old db) and succeeds {
    db.collections.row(key) is some(record)
      and record.liters == pumped
      and record.posted_liters == (old db).drums.row(drum_id)?.liters
      and db.collections.differs_only_at((old db).collections, key)
  }

  claim if fails { identical(db, old db) }

  // Its oil is then aboard, once.
  claim if is_valid(old db) and succeeds {
    (old db).routes.row(user.id) is some(was)
      and db.routes.row(user.id) is some(now)
      and now.unloaded == was.unloaded
      and liters_collected(now) == liters_collected(was) + pumped
  }

  route = access.own_route(db, user)
  stop = access.stop_on(route, drum_id)
  var after = route.without(drum_id)
  after.aboard.push(DrumStop { ..stop, liters: pumped })
  after.place = none
  after.progress = :parked
  if not after.loads_fit() {
    fail calls.invalid(why_no_room(route, stop, pumped), field: "pumped")
  }

  db.routes.put(user.id, after)
  db.drums.remove(drum_id)

  now = db.town.time_at(tx.now)
  db.collections.insert((now.date, drum_id), Collection {
    restaurant_id: stop.restaurant_id,
    driver_id: user.id,
    liters: pumped,
    minute: now.minute,
    posted_liters: stop.liters,
  })
}

fn why_no_room(route: Route, stop: DrumStop, pumped: Liters) -> Text {
  next = route.ahead.first_where(it => it.is_drum(stop.drum_id) or it is :unloading(_))
  if next is some(:unloading(_)) and pumped <= route.shift.tank {
    return "There's no room for that drum in this load. Unload first."
  }

  room = route.shift.tank - route.liters_aboard()
  if pumped > room {
    return "Your tank only has room for {room.with_commas()} L. Check the figure, and your tank's size."
  }

  excess = route.loads()[0] - stop.liters + pumped - route.shift.tank
  "With the drums still ahead, this load would be {excess.with_commas()} L too much for your tank. Release one of them first."
}

// It names the unloading, so that a second press can't mark the one after it.
export mutation unload(user: User, edit db: State, edit tx: Tx, stop_id: Text) {
  claim if user.role == Role.driver.rank() and (old db).routes.row(user.id) is some(was) {
    succeeds == (was.ahead.first() == :unloading(stop_id))
  }

  // The truck is then at the depot, empty, and no oil has been lost or counted twice.
  claim if succeeds {
    (old db).routes.row(user.id) is some(was)
      and db.routes.row(user.id) is some(now)
      and now.aboard.is_empty()
      and now.place is none
      and now.progress is :parked
      and now.ahead == was.ahead[1..]
      and liters_collected(now) == liters_collected(was)
  }

  claim if is_valid(old db) and succeeds {
    db.routes.row(user.id) is some(now) and not now.ahead.has(:unloading(stop_id))
  }

  var route = access.own_route(db, user)
  if route.ahead.first() != :unloading(stop_id) {
    fail calls.invalid("That unloading isn't your next stop.")
  }

  // No later unloading has the same id.
  prove if is_valid(db) { route.ahead.count(stop => stop == :unloading(stop_id)) <= 1 }

  minute = route.minute_at(tx.now)
  route.unloaded.push(Unloaded { id: stop_id, drums: replace(edit route.aboard, []), minute })
  _ = route.ahead.remove(0)
  db.routes.put(user.id, Route { ..route, place: none, progress: :parked })
}

// They can then start another route, with an empty tank.
export mutation finish(user: User, edit db: State, route_id: Text) {
  claim succeeds
    == (user.role == Role.driver.rank()
      and (old db).routes.row(user.id) is some(was)
      and was.id == route_id
      and was.ahead.is_empty())
  claim if fails { identical(db, old db) }

  route = access.own_route(db, user)
  if route.id != route_id {
    fail calls.invalid(
      "The route that this screen showed has already ended, so nothing was changed."
    )
  }

  check_has_no_stops(route)
  db.routes.remove(user.id)
}

fn check_has_no_stops(route: Route) {
  if not route.ahead.is_empty() {
    fail calls.invalid("You still have stops ahead. Finish them or take them off your route first.")
  }
}
