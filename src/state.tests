// These tests break each rule in `State.rules` on purpose. The mutations never do, so nothing else
// would notice if a rule were weakened or removed.
import ../share/clock { hours }
import ./route { route_with, sample_town }

// It's midnight. Ann and Bo work from 08:00 to 16:00, with tanks of 1,000 liters. Luigi has four
// drums, and Ann has taken one.
fn sample_state() -> State {
  var db = State { town: sample_town() }
  for id in ["ann", "bo"] { db.routes.put(id, route_with([])) }
  for id in ["taken", "waiting"] { db.drums.put(id, luigis_drum(50)) }
  db.drums.put("huge", luigis_drum(1001))
  db.drums.put("early", luigis_drum(50, until: "08:29"))
  force_take(edit db, "ann", "taken")
  earlier = Collection { restaurant_id: "luigi", driver_id: "bo", liters: 80, minute: 0 }
  db.collections.put((time.date(Moment.epoch()), "gone"), earlier)
  db
}

fn luigis_drum(liters: Liters, until: Str = "18:00") -> Drum {
  door = hours("06:00", until)
  Drum { restaurant_id: "luigi", district: 1, liters, door, posted_at: Moment.epoch() }
}

fn force_take(edit db: State, driver_id: Str, drum_id: Str) {
  add_stop(edit db, driver_id, drum_id)
  _ = db.drums.update(drum_id, drum => { drum.driver_id = driver_id })
}

fn add_stop(edit db: State, driver_id: Str, drum_id: Str) {
  drum = db.drums.get(drum_id) else panic("it's in the sample")
  _ = db.routes.update(driver_id, it => it.ahead.push(drum.stop(drum_id)))
}

fn force_release(edit db: State) {
  _ = db.routes.update("ann", it => it.ahead.clear())
  _ = db.drums.update("taken", drum => { drum.driver_id = none })
}

fn is_allowed(user_id: Str, role: Role, make_edit: fn(edit State)) -> Bool {
  before = sample_state()
  var after = copy before, tx = saved_state.fake_tx(user_id, Moment.epoch(), role.rank())
  make_edit(edit after)
  saved_state.run_rules(before, after, edit tx)
  tx.broken_rule is none
}

test "only a dispatcher sets someone else's name" {
  expect is_allowed("ann", :driver, db => db.names.put("ann", "Ann"))
  expect not is_allowed("bo", :driver, db => db.names.put("ann", "Ann"))
  expect is_allowed("dee", :dispatcher, db => db.names.put("ann", "Ann"))
}

test "only a dispatcher changes the town" {
  expect is_allowed("dee", :dispatcher, db => { db.town.travel_times[(0, 1)] = 1 })
  expect not is_allowed("ann", :driver, db => { db.town.travel_times[(0, 1)] = 1 })
}

test "every two districts have a travel time" {
  expect not is_allowed("dee", :dispatcher, db => {
    db.town.districts.push(town.District { id: 9, name: "Nowhere" })
  })
}

test "only a restaurant changes its own details" {
  (details, entrance) = (Restaurant { name: "Luigi's", district: 1 }, Entrance { address: "Here" })
  user = each("luigi", "wong")
  expect is_allowed(user, :restaurant, db => db.restaurants.put("luigi", details))
    == (user == "luigi")
  expect is_allowed(user, :restaurant, db => db.entrances.put("luigi", Private(user, entrance)))
    == (user == "luigi")
}

test "only its restaurant posts or edits a drum, and no stranger withdraws it" {
  (user, id) = (each("luigi", "wong"), each("new", "waiting"))
  expect is_allowed(user, :restaurant, db => db.drums.put(id, luigis_drum(70))) == (user == "luigi")
  expect is_allowed(user, :restaurant, db => db.drums.remove("waiting")) == (user == "luigi")
  expect not is_allowed("luigi", :restaurant, db => {
    force_release(edit db)
    db.drums.put("taken", luigis_drum(70))
    force_take(edit db, "ann", "taken")
  })
}

test "only its driver sets a route's tank and hours" {
  expect is_allowed("bo", :driver, db => db.routes.put("bo", route_with([], tank: 5)))
  expect not is_allowed("dee", :dispatcher, db => db.routes.put("bo", route_with([], tank: 5)))
}

test "only its driver or a dispatcher releases a drum before midnight" {
  expect is_allowed("ann", :driver, force_release) and is_allowed("dee", :dispatcher, force_release)
  expect not is_allowed(each("bo", ""), :driver, force_release)
}

test "a drum is only taken while it's waiting, by the driver who gets it" {
  expect is_allowed("bo", :driver, db => force_take(edit db, "bo", "waiting"))
  expect not is_allowed("dee", :dispatcher, db => force_take(edit db, "bo", "waiting"))
  expect not is_allowed("bo", :dispatcher, db => {
    force_release(edit db)
    force_take(edit db, "bo", "taken")
  })
}

test "a drum is only taken if the route then works" {
  expect not is_allowed("bo", :driver, db => force_take(edit db, "bo", each("huge", "early")))
}

test "a taken drum is on its driver's route, and on no other" {
  user = each("ann", "bo")
  expect not is_allowed(user, :driver, db => add_stop(edit db, user, each("taken", "waiting")))
  expect not is_allowed("ann", :driver, db => db.routes.remove("ann"))
  expect not is_allowed("luigi", :restaurant, db => db.drums.remove("taken"))
}

test "no tank overfills" {
  expect not is_allowed("ann", :driver, db => {
    _ = db.routes.update("ann", it => { it.shift.tank = 49 })
  })
}

fn force_collect(edit db: State, driver_id: Str, liters: Liters) {
  force_release(edit db)
  db.drums.remove("taken")
  record = Collection { restaurant_id: "luigi", driver_id, liters, minute: 0 }
  db.collections.put((time.date(Moment.epoch()), "taken"), record)
}

test "a collection records a drum that its driver had, once" {
  expect is_allowed("ann", :driver, db => force_collect(edit db, "ann", 50))
  expect not is_allowed("ann", :driver, db => force_collect(edit db, "ann", 51))
  expect not is_allowed(each("ann", "bo"), :driver, db => force_collect(edit db, "bo", 50))
  expect not is_allowed("ann", :driver, db => {
    force_collect(edit db, "ann", 50)
    db.drums.put("taken", luigis_drum(50))
  })
}

test "a collection is never changed" {
  expect not is_allowed(
    "dee",
    :admin,
    db => db.collections.remove((time.date(Moment.epoch()), "gone")),
  )
}
