// These tests break each rule in `State.rules` on purpose. The mutations never do, so nothing else
// would notice if a rule were weakened or removed.
import ./helpers/samples { route_with, stop_at }
import ./helpers/writes {
  add_stop, force_collect, force_release, force_take, luigis_drum, refusal, sample_state,
}

test "names" {
  expect refusal("ann", :driver, db => db.names.put("ann", "Ann")) is none
  expect refusal("dee", :dispatcher, db => db.names.put("ann", "Ann")) is none
  expect refusal("bo", :driver, db => db.names.put("ann", "Ann"))
    == "only a dispatcher sets someone else's name"
}

test "the town" {
  expect refusal("dee", :dispatcher, db => { db.town.travel_times[(0, 1)] = 1 }) is none
  expect refusal("ann", :driver, db => { db.town.travel_times[(0, 1)] = 1 })
    == "only a dispatcher changes the town"

  nowhere = town.District { id: 9, name: "Nowhere" }
  expect refusal("dee", :dispatcher, db => db.town.districts.push(nowhere))
    == "every two districts have a travel time"
}

test "a district that's missing" {
  rule: Text? = "every drum, stop and truck is in a district that exists"
  (lost, id) = (Drum { ..luigis_drum(70), district: each(town.depot, 9) }, each("new", "waiting"))
  expect refusal("luigi", :restaurant, db => db.drums.put(id, lost)) == rule

  // Luigi's drums are in the first district, and Bo has been through the second.
  var before = sample_state()
  _ = before.routes.update("bo", it => {
    drums: List<DrumStop> = [stop_at(2, 70)]
    if each(false, true) {
      it.aboard = drums
    } else {
      it.unloaded = [route.Unloaded { id: "u", drums, minute: 0 }]
    }
  })

  for removed in 1..=3 {
    expect refusal("dee", :dispatcher, before: before, db => {
      db.town.districts.retain(it => it.id != removed)
    }) == if removed == 3 { none } else { rule }
  }

  expect rule == refusal("bo", :driver, db => {
    _ = db.routes.update("bo", it => { it.place = 9 })
  })

  _ = before.routes.update("bo", it => { it.place = 3 })
  expect rule == refusal("dee", :dispatcher, before: before, db => {
    db.town.districts.retain(it => it.id != 3)
  })
}

test "a restaurant's details" {
  (details, entrance) = (Restaurant { name: "Luigi's", district: 1 }, Entrance { address: "Here" })
  user = each("luigi", "wong")
  rule: Text? = if user == "luigi" { none } else { "only a restaurant changes its own details" }
  expect refusal(user, :restaurant, db => db.restaurants.put("luigi", details)) == rule
  expect refusal(user, :restaurant, db => db.entrances.put("luigi", Private(user, entrance)))
    == rule
}

test "posting, editing and withdrawing a drum" {
  rule: Text? = "only its restaurant posts or edits a drum, and no stranger withdraws it"
  (user, id) = (each("luigi", "wong"), each("new", "waiting"))
  expected = if user == "luigi" { none } else { rule }
  expect refusal(user, :restaurant, db => db.drums.put(id, luigis_drum(70))) == expected
  expect refusal(user, :restaurant, db => db.drums.remove("waiting")) == expected
  expect rule == refusal("luigi", :restaurant, db => {
    force_release(edit db)
    db.drums.put("taken", luigis_drum(70))
    force_take(edit db, "ann", "taken")
  })
}

test "posting a drum or starting a route, in a role that has since been changed" {
  (saved_role, posts) = (each(Role.restaurant, Role.driver, Role.dispatcher), each(false, true))
  var setup = saved_state.fake_tx("", Moment.epoch())
  id = members.add_account(edit setup, "cy@example.com", members.no_password(), database).id
  members.set_role(edit setup, id, saved_role.rank(), members.allowed_by_app(), database)

  needed = if posts { Role.restaurant } else { Role.driver }
  var after = sample_state(), tx = saved_state.fake_tx(id, Moment.epoch(), needed.rank())
  tx.members = setup.members
  if posts {
    after.drums.put("new", Drum { ..luigis_drum(70), restaurant_id: id })
  } else {
    after.routes.put(id, route_with([]))
  }

  saved_state.run_rules(sample_state(), after, edit tx)
  message = "Your role has just changed, so that wasn't saved."
  expect tx.broken_rule.map(it => Text("{it.text()}"))
    == if saved_role == needed { none } else { some(Text(message)) }
}

test "a route's tank and hours" {
  (rule, small) = ("only its driver sets a route's tank and hours", route_with([], tank: 5))
  expect refusal("bo", :driver, db => db.routes.put("bo", small)) is none
  expect refusal("dee", :dispatcher, db => db.routes.put("bo", small)) == rule
  expect refusal("dee", :dispatcher, db => db.usual_shifts.put("bo", small.shift)) == rule
}

test "releasing a drum" {
  expect refusal("ann", :driver, force_release) is none
  expect refusal("dee", :dispatcher, force_release) is none
  expect refusal("", :restaurant, now: Moment.epoch() + 24h, force_release) is none
  expect refusal(each("bo", ""), :driver, now: Moment.epoch() + each(0h, 24h - 1ms), force_release)
    == "only its driver or a dispatcher releases a drum before midnight"
}

test "taking a drum" {
  rule = "a drum is only taken while it's waiting, by the driver who gets it"
  expect refusal("bo", :driver, db => force_take(edit db, "bo", "waiting")) is none
  expect rule == refusal("dee", :dispatcher, db => force_take(edit db, "bo", "waiting"))
  expect rule == refusal("bo", :dispatcher, db => {
    force_release(edit db)
    force_take(edit db, "bo", "taken")
  })
}

test "taking a drum that doesn't fit" {
  expect refusal("bo", :driver, db => force_take(edit db, "bo", each("huge", "early")))
    == "a drum is only taken if the route then works"
}

test "a drum and a route that disagree" {
  (rule, user) = ("a taken drum is on its driver's route, and on no other", each("ann", "bo"))
  expect refusal(user, :driver, db => add_stop(edit db, user, "waiting")) == rule
  expect refusal("bo", :driver, db => add_stop(edit db, "bo", "taken")) == rule
  expect refusal("ann", :driver, db => db.routes.remove("ann")) == rule
  expect refusal("luigi", :restaurant, db => db.drums.remove("taken")) == rule
}

test "a drum that's on a route twice" {
  expect refusal("ann", :driver, db => add_stop(edit db, "ann", "taken"))
    == "the stops ahead keep their order"

  taking_twice = refusal("bo", :driver, db => {
    for _ in 0..2 { force_take(edit db, "bo", "waiting") }
  })

  expect taking_twice == "a taken drum is on its driver's route, and on no other"
}

fn set_tank(edit db: State, tank: Liters) {
  _ = db.routes.update("ann", it => { it.shift.tank = tank })
}

test "shrinking a tank" {
  expect refusal("ann", :driver, db => set_tank(edit db, 50)) is none
  expect refusal("ann", :driver, db => set_tank(edit db, 49)) == "no tank overfills"
}

test "recording a collection" {
  rule = "a collection records a drum that its driver had, once"
  expect refusal("ann", :driver, db => force_collect(edit db, "ann", 50)) is none
  expect rule == refusal(each("ann", "bo"), :driver, db => force_collect(edit db, "bo", 50))
  expect rule == refusal("ann", :driver, db => {
    force_collect(edit db, "ann", 50)
    db.drums.put("taken", luigis_drum(50))
  })

  expect rule == refusal("ann", :driver, db => {
    force_collect(edit db, "ann", 50)
    _ = db.routes.update("ann", it => it.aboard.clear())
  })
}

test "recording more or fewer liters than were posted" {
  (rule, pumped) = ("a collection records a drum that its driver had, once", each(1, 51, 1000))
  expect refusal("ann", :driver, db => force_collect(edit db, "ann", pumped)) is none
  expect refusal("ann", :driver, db => force_collect(edit db, "ann", 1001)) == "no tank overfills"
  for posted in [none, some(pumped)] {
    expect rule == refusal("ann", :driver, db => force_collect(edit db, "ann", pumped, posted))
  }

  // The record and the tank have to agree.
  expect rule == refusal("ann", :driver, db => {
    force_collect(edit db, "ann", pumped)
    _ = db.routes.update("ann", it => { it.aboard[0].liters = 50 })
  })
}

test "correcting a collection's liters" {
  expect "a collection records a drum that its driver had, once" == refusal("bo", :admin, db => {
    _ = db.collections.update((time.date(Moment.epoch()), "gone"), it => { it.liters = 81 })
  })
}

test "removing a collection" {
  expect refusal("dee", :admin, db => db.collections.remove((time.date(Moment.epoch()), "gone")))
    == "a collection is never changed"
}
