// Taking drums off a route, which drivers, restaurants and dispatchers can all cause. A drum and
// the route that it's on always change together.
import calls
import server/saved_state { Tx }
import ./account
import ./definitions { is_part_of }
import ./news { oil_warning }
import ./route { DrumStop, Route, Stop }
import ./state { Drum, State }
import ./valid_state { is_valid }

// Takes a stop off the driver's route, so that its drum is waiting again.
pub fn put_back(edit db: State, driver_id: Str, stop: DrumStop) {
  claim only_takes_away(old db, db)

  spec holder = (old db).drums.row(stop.drum_id)?.driver_id
  claim if is_valid(old db) and (holder is none or holder == driver_id) { is_valid(db) }

  _ = db.routes.update(driver_id, route => { route = route.without(stop.drum_id) })
  _ = db.drums.update(stop.drum_id, drum => { drum.driver_id = none })
}

// The same, for when it isn't the driver's doing. They're told why.
pub fn take_away(edit db: State, driver_id: Str, stop: DrumStop, why: Str) {
  drum = "{stop.liters.with_commas()} L at {db.restaurant_name(stop.restaurant_id)}"
  var told = "{drum} is off your route. {why}"
  if is_there(db, driver_id, stop.drum_id) { told += " {oil_warning}" }
  put_back(edit db, driver_id, stop)
  db.news.put((driver_id, stop.drum_id), told)
}

// Once a driver has arrived for a drum, its oil may already be in their tank.
pub fn check_driver_is_not_there(db: State, driver_id: Str, drum_id: Str) {
  if is_there(db, driver_id, drum_id) {
    name = account.name_of(db, driver_id)
    fail calls.invalid("{name} is at the door for that drum, so it stays on their route.")
  }
}

fn is_there(db: State, driver_id: Str, drum_id: Str) -> Bool {
  db.routes.get(driver_id) is some(route) and route.has_arrived_for(drum_id)
}

pub fn withdraw(edit db: State, drum_id: Str) {
  claim only_takes_away(old db, db)
  claim if is_valid(old db) { is_valid(db) }

  if db.drums.get(drum_id) is some(drum) and drum.driver_id is some(driver_id) {
    take_away(edit db, driver_id, drum.stop(drum_id), "It was withdrawn.")
  }

  db.drums.remove(drum_id)
}

pub fn withdraw_all(edit db: State, restaurant_id: Str) {
  claim only_takes_away(old db, db)
  claim if is_valid(old db) { is_valid(db) }

  for id in db.drums.all_with_key(it => it.restaurant, restaurant_id).keys() {
    withdraw(edit db, id)
  }
}

pub fn end_route(edit db: State, driver_id: Str, why: Str = "A dispatcher ended the route.") {
  claim only_takes_away(old db, db)
  claim if is_valid(old db) { is_valid(db) }
  claim every id: Text {
    (db.drums.row(id) is none) == ((old db).drums.row(id) is none)
  }

  route = db.routes.get(driver_id) else return
  for done, stop in route.ahead {
    invariant only_takes_away(old db, db)
    invariant if is_valid(old db) { is_valid(db) }
    invariant every passed in route.ahead[..done] {
      if passed is :drum(freed) { db.drums.row(freed.drum_id)?.driver_id is none }
    }

    if stop is :drum(drum) { take_away(edit db, driver_id, drum, why) }
  }

  // Their next route will count the tank as empty.
  if route.aboard.last() is some(latest) {
    liters = route.liters_aboard().with_commas()
    db.news.put(
      (driver_id, latest.drum_id),
      "Your route ended with {liters} L in the tank. Empty it before you start another.",
    )
  }

  db.routes.remove(driver_id)
}

// A job runs this at each route's `closes_at`, so that a forgotten route can't hold drums for good.
pub fn end_at_midnight(edit db: State, edit _tx: Tx, driver_id: Str) {
  end_route(edit db, driver_id, why: "It wasn't collected by midnight.")
}

// The rules are proved through the loops above by way of this.
pub spec fn only_takes_away(before: State, after: State) -> Bool {
  (every id: Text {
    if after.drums.row(id) is some(now) {
      before.drums.row(id) is some(was) and (now == was or now == Drum { ..was, driver_id: none })
    }
  })
    and (every id: Text {
      if after.routes.row(id) is some(now) {
        before.routes.row(id) is some(was) and only_loses_stops(was, now)
      }
    })
}

spec fn only_loses_stops(was: Route, now: Route) -> Bool {
  identical(now, Route { ..was, ahead: now.ahead, place: now.place, progress: now.progress })
    and is_part_of(now.ahead, was.ahead)
    and (every stop in was.ahead { stop is :drum(_) or now.ahead.has(stop) })
    and match (was.progress, now.ahead.first() == was.ahead.first()) {
      (:set_off(_), false) => now.place == was.place and now.progress is :lost_its_stop
      (:arrived(_), false) =>
        now.place == was.ahead.first()?.spot().district and now.progress is :parked
      else => now.place == was.place and now.progress == was.progress
    }
}

proof fn losing_stops_twice(first: Route, second: Route, third: Route) {
  about only_loses_stops(first, second), only_loses_stops(second, third)
  claim if only_loses_stops(first, second) and only_loses_stops(second, third) {
    only_loses_stops(first, third)
  }

  if only_loses_stops(first, second) and only_loses_stops(second, third) {
    filtering_twice(first.ahead, second.ahead, third.ahead)
  }
}

proof fn filtering_twice(stops: [Stop], more: [Stop], fewer: [Stop]) {
  require every stop in fewer { more.has(stop) }
  claim identical(
    stops.filter(stop => more.has(stop)).filter(stop => fewer.has(stop)),
    stops.filter(stop => fewer.has(stop)),
  )
}
