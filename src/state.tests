// These tests break each rule in `State.rules` on purpose. The mutations never do, so nothing else
// would notice if a rule were weakened or removed.
import ../share/clock { hours }

fn is_allowed(user_id: Str, role: Role, make_edit: fn(edit State)) -> Bool {
  before = State {}
  var after = copy before, tx = saved_state.fake_tx(user_id, Moment.epoch(), role.rank())
  make_edit(edit after)
  saved_state.run_rules(before, after, edit tx)
  tx.broken_rule is none
}

test "only a dispatcher sets someone else's name" {
  expect is_allowed("ann", :driver, db => db.names.put("ann", "Ann"))
  expect not is_allowed("bo", :driver, db => db.names.put("ann", "Ann"))
  expect is_allowed("dee", :dispatcher, db => db.names.put("ann", "Ann"))
}

test "only a dispatcher changes the town" {
  expect is_allowed("dee", :dispatcher, db => { db.town.travel_times[(0, 1)] = 1 })
  expect not is_allowed("ann", :driver, db => { db.town.travel_times[(0, 1)] = 1 })
}

test "every two districts have a travel time" {
  expect not is_allowed("dee", :dispatcher, db => {
    db.town.districts.push(town.District { id: 9, name: "Nowhere" })
  })
}

test "only a restaurant changes its own details" {
  (details, entrance) = (Restaurant { name: "Luigi's", district: 1 }, Entrance { address: "Here" })
  user = each("luigi", "wong")
  expect is_allowed(user, :restaurant, db => db.restaurants.put("luigi", details))
    == (user == "luigi")
  expect is_allowed(user, :restaurant, db => db.entrances.put("luigi", Private(user, entrance)))
    == (user == "luigi")
}

test "only its restaurant posts, edits or withdraws a drum" {
  door = hours("08:00", "18:00")
  drum = Drum { restaurant_id: "luigi", district: 1, liters: 50, door, posted_at: Moment.epoch() }
  expect is_allowed("luigi", :restaurant, db => db.drums.put("new", drum))
  expect not is_allowed("wong", :restaurant, db => db.drums.put("new", drum))
}

test "only its driver sets a route's tank and hours" {
  expect is_allowed("ann", :driver, db => db.routes.put("ann", route.route_with([])))
  expect not is_allowed("dee", :dispatcher, db => db.routes.put("ann", route.route_with([])))
}
