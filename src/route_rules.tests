// These break each rule on purpose, as state.tests does.
import time
import ../share/clock { DayClock, hours }
import ../share/progress { Progress }
import ./assignments
import ./helpers/samples { drums_ahead, route_with, stop_at }
import ./helpers/writes { force_collect, force_take, refusal, sample_state }
import ./route { DrumStop, Unloaded }

// Ann has collected two drums, and has set off for the first of two more.
fn on_the_road() -> State {
  var db = sample_state()
  force_take(edit db, "ann", "waiting")
  _ = db.routes.update("ann", it => {
    it.aboard = [stop_at(2, 70), stop_at(3, 80)]
    it.progress = :set_off(0)
  })

  db
}

// It's five past midnight.
fn refusal_of_edit(
  user_id: Str,
  role: Role,
  before: State = on_the_road(),
  edit_anns_route: fn(edit Route),
) -> Text? {
  refusal(user_id, role, before: before, now: Moment.epoch() + 5m, db => {
    _ = db.routes.update("ann", edit_anns_route)
  })
}

test "beginning a route, and moving it to another day" {
  (rule, fresh) = ("a route begins empty, on the depot's date, and keeps that day", route_with([]))
  expect refusal("cy", :driver, db => db.routes.put("cy", fresh)) is none
  for under_way in [
    Route { ..fresh, aboard: [stop_at(1, 70)] },
    Route { ..fresh, ahead: [:drum(stop_at(1, 70))] },
    Route { ..fresh, unloaded: [Unloaded { id: "u", drums: [], minute: 0 }] },
    Route { ..fresh, place: 1 },
    Route { ..fresh, progress: :set_off(0) },
  ] {
    expect refusal("cy", :driver, db => db.routes.put("cy", under_way)) == rule
  }

  user = each("cy", "bo")
  for moved in [
    Route { ..fresh, date: time.date(Moment.epoch() + 24h) },
    Route { ..fresh, closes_at: fresh.closes_at + 1m },
    Route { ..fresh, clock: DayClock { jump: -60 } },
  ] {
    expect refusal(user, :driver, db => db.routes.put(user, moved)) == rule
  }
}

// Ann's one stop takes 52 minutes, so at 15:30 she's running late.
fn refusal_of_hours(now: Duration, from: Str, until: Str) -> Text? {
  refusal("ann", :driver, now: Moment.epoch() + now, db => {
    _ = db.routes.update("ann", it => { it.shift.hours = hours(from, until) })
  })
}

test "cutting a route's hours" {
  rule = "a route's hours are only cut if it then works"
  expect refusal_of_hours(9h, "10:00", "10:52") is none
  expect refusal_of_hours(9h, "08:00", "09:51") == rule
  expect refusal_of_hours(9h, "15:09", "16:00") == rule

  expect refusal_of_hours(930m, each("07:00", "15:30"), each("16:00", "16:01")) is none
  expect refusal_of_hours(930m, "17:00", "17:52") is none
  expect refusal_of_hours(930m, "08:00", "15:59") == rule
  expect refusal_of_hours(930m, "15:31", "16:01") == rule
}

test "ending a route" {
  expect refusal("bo", :driver, db => db.routes.remove("bo")) is none
  expect refusal("dee", :dispatcher, db => db.routes.remove("bo")) is none
  expect refusal("", :restaurant, now: Moment.epoch() + 24h, db => db.routes.remove("bo")) is none
  expect refusal(each("ann", ""), :driver, now: Moment.epoch() + 23h, db => db.routes.remove("bo"))
    == "only its driver or a dispatcher ends a route before midnight"
}

const oil_rule =
  "until it's unloaded, what's aboard only grows, by the drum that's just been collected"

test "dropping, shrinking, reordering or inventing a collected stop" {
  (user, role) = each(("ann", Role.driver), ("bo", Role.driver), ("dee", Role.admin))
  expect refusal_of_edit(user, role, it => it.aboard.truncate(each(0, 1))) == oil_rule
  expect refusal_of_edit(user, role, it => { it.aboard[0].liters = 1 }) == oil_rule
  expect refusal_of_edit(user, role, it => it.aboard.reverse()) == oil_rule
  expect refusal_of_edit(user, role, it => it.aboard.push(drums_ahead(it)[0])) == oil_rule

  bos_stop = DrumStop { ..stop_at(1, 80), drum_id: "gone" }
  expect refusal_of_edit(user, role, it => it.aboard.push(bos_stop)) == oil_rule
}

fn refusal_of_collecting(then: fn(edit Route)) -> Text? {
  refusal("ann", :driver, before: on_the_road(), db => {
    force_collect(edit db, "ann", 50)
    _ = db.routes.update("ann", then)
  })
}

test "collecting a stop" {
  expect refusal_of_collecting(it => { it.progress = :parked }) is none
  expect refusal_of_collecting(it => { _ = it.aboard.remove(0) }) == oil_rule
  expect refusal_of_collecting(_ => {}) == progress_rule
}

test "reordering the stops ahead" {
  rule = "the stops ahead keep their order"
  (user, role) = each(("ann", Role.driver), ("bo", Role.driver), ("dee", Role.admin))
  expect rule == refusal_of_edit(user, role, it => it.ahead.reverse())

  var before = on_the_road()
  _ = before.drums.update("huge", drum => { drum.liters = 10 })
  expect refusal("ann", :driver, before: before, db => force_take(edit db, "ann", "huge")) is none
  expect rule == refusal("ann", :driver, before: before, db => {
    force_take(edit db, "ann", "huge")
    _ = db.routes.update("ann", it => it.ahead.swap(0, 1))
  })
}

const progress_rule =
  "only its driver says when a truck sets off or arrives, and that counts for one drive"

test "setting off" {
  parked = sample_state()
  expect refusal_of_edit("ann", :driver, before: parked, it => {
    it = Route { ..it, progress: :set_off(5), drives: 1 }
  }) is none

  expect refusal_of_edit("ann", :driver, before: parked, it => {
    it.progress = :set_off(each(4, 6))
  }) == progress_rule

  expect refusal_of_edit("dee", :admin, before: parked, it => { it.progress = :set_off(5) })
    == progress_rule

  going_home = Route { ..route_with([]), progress: :set_off(0), drives: 1 }
  expect refusal("bo", :driver, db => db.routes.put("bo", going_home)) is none
  expect refusal("dee", :admin, db => db.routes.put("bo", going_home)) == progress_rule
}

test "giving a drive an earlier one's number, or a route another id" {
  rule = "a route keeps its id, and each of its drives has a new number"
  expect rule == refusal_of_edit("ann", :driver, before: sample_state(), it => {
    it = Route { ..it, progress: :set_off(5), drives: each(-1, 0) }
  })

  expect refusal_of_edit("ann", :driver, it => { it.drives = each(-1, 1) }) == rule
  expect refusal_of_edit("ann", :driver, it => { it.id = "another" }) == rule
}

test "taking a drum on the drive home" {
  var before = sample_state()
  _ = before.routes.update("bo", it => { it.progress = :set_off(0) })
  expect refusal("bo", :driver, before: before, db => {
    force_take(edit db, "bo", "waiting")
    _ = db.routes.update("bo", it => { it.progress = :lost_its_stop })
  }) == "a truck that's between places takes no drum"
}

test "changing or undoing the time that a truck set off" {
  expect refusal_of_edit("ann", :driver, it => { it.progress = :parked }) is none
  expect refusal_of_edit("dee", :admin, it => { it.progress = :parked }) == progress_rule
  expect refusal_of_edit("ann", :driver, it => { it.progress = :set_off(5) }) == progress_rule
}

test "a truck is between places when the stop that it set off for goes, and only then" {
  (before, index) = (on_the_road(), each(0, 1))
  progress = each<Progress>(:parked, :set_off(0), :lost_its_stop)
  stops = before.routes.get("ann").map(drums_ahead) else panic("it's in the sample")
  broken = refusal("dee", :dispatcher, before: before, db => {
    assignments.put_back(edit db, "ann", stops[index])
    _ = db.routes.update("ann", it => { it.progress = progress })
  })

  if progress == if index == 0 { :lost_its_stop } else { :set_off(0) } {
    expect broken is none
  } else {
    expect broken == progress_rule
  }
}

test "a truck that has lost its stop" {
  lost = with_progress(:lost_its_stop)
  expect progress_rule == refusal_of_edit("ann", :driver, before: lost, it => {
    it.progress = each<Progress>(:parked, :set_off(5))
  })

  expect refusal_of_edit("ann", :driver, before: lost, it => {
    it = Route { ..it, place: 3, progress: :parked }
  }) is none

  expect refusal("ann", :driver, before: lost, db => force_take(edit db, "ann", "waiting"))
    == "a truck that's between places takes no drum"
}

const place_rule =
  "only its driver gives a truck's place, which holds until their next place or finished stop"

test "giving a place" {
  parked = sample_state()
  expect refusal_of_edit("ann", :driver, before: parked, it => { it.place = each(0, 3) }) is none
  expect refusal_of_edit("dee", :admin, before: parked, it => { it.place = 3 }) == place_rule

  // It cancels setting off.
  expect refusal_of_edit("ann", :driver, it => { it.place = 3 }) == place_rule
}

test "forgetting a place, or keeping it past a collection" {
  var before = sample_state()
  _ = before.routes.update("ann", it => { it.place = 3 })
  expect refusal_of_edit("ann", :driver, before: before, it => { it.place = none }) == place_rule
  expect refusal("ann", :driver, before: before, db => force_collect(edit db, "ann", 50))
    == place_rule
}

fn with_progress(progress: Progress) -> State {
  var db = sample_state()
  _ = db.routes.update("ann", it => { it.progress = progress })
  db
}

test "arriving" {
  before = with_progress(each<Progress>(:parked, :set_off(0), :lost_its_stop))
  expect refusal_of_edit("ann", :driver, before: before, it => { it.progress = :arrived(5) })
    is none
  (user, role, minute) =
    each(("ann", Role.driver, 4), ("ann", Role.driver, 6), ("dee", Role.admin, 5))
  expect refusal_of_edit(user, role, before: before, it => { it.progress = :arrived(minute) })
    == progress_rule

  nowhere = Route { ..route_with([]), progress: :arrived(0) }
  expect refusal("bo", :driver, db => db.routes.put("bo", nowhere)) == progress_rule
}

test "changing an arrival without giving a place" {
  expect progress_rule
    == refusal_of_edit("ann", :driver, before: with_progress(:arrived(0)), it => {
      it.progress = each<Progress>(:parked, :set_off(5), :arrived(5), :lost_its_stop)
    })
}

test "a truck is in its stop's district when the stop that it has reached goes" {
  before = with_progress(:arrived(0))
  stops = before.routes.get("ann").map(drums_ahead) else panic("it's in the sample")
  (place, progress, rule) = each<(Int?, Progress, Text?)>(
    (some(1), :parked, none),
    (some(1), :arrived(0), some(progress_rule)),
    (some(2), :parked, some(place_rule)),
    (none, :parked, some(place_rule)),
  )

  expect rule == refusal("ann", :driver, before: before, db => {
    assignments.put_back(edit db, "ann", stops[0])
    _ = db.routes.update("ann", it => { it = Route { ..it, place, progress } })
  })
}

// Ann has arrived for Luigi's drum.
fn at_the_door() -> State {
  var db = with_progress(:arrived(0))
  db.restaurants.put("luigi", state.Restaurant { name: "Luigi's", district: 1 })
  db
}

test "taking away a drum that its driver has arrived for" {
  (user, role) = each(("luigi", Role.restaurant), ("dee", Role.admin))
  expect refusal(user, role, before: at_the_door(), db => assignments.withdraw(edit db, "taken"))
    == "nobody else takes away a drum that its driver has arrived for, unless its route or restaurant goes"
}

test "ending a route at a door, and not telling its driver about the oil" {
  expect refusal("dee", :dispatcher, before: at_the_door(), db => {
    assignments.end_route(edit db, "ann")
  }) is none

  expect refusal("dee", :dispatcher, before: at_the_door(), db => {
    assignments.end_route(edit db, "ann")
    if each(false, true) {
      db.news.remove(("ann", "taken"))
    } else {
      db.news.put(("ann", "taken"), "It's off your route.")
    }
  }) == "a driver who loses a drum that they had arrived for is told that its oil isn't counted"
}

// Ann has unloaded once, and has 150 L aboard. She has reached an unloading, and has another later.
fn at_the_depot() -> State {
  var db = on_the_road()
  _ = db.routes.update("ann", it => {
    it.unloaded = [Unloaded { id: "earlier", drums: [stop_at(1, 60)], minute: 0 }]
    it.ahead.insert(0, :unloading("next"))
    it.ahead.insert(2, :unloading("later"))
    it = Route { ..it, place: 1, progress: :arrived(0) }
  })

  db
}

fn refusal_of_unloading(user: Str = "ann", then: fn(edit Route)) -> Text? {
  refusal_of_edit(user, :admin, before: at_the_depot(), it => {
    it.unloaded.push(Unloaded { id: "next", drums: it.aboard, minute: 5 })
    it = Route { ..it, aboard: [], ahead: it.ahead[1..], place: none, progress: :parked }
    then(edit it)
  })
}

const unloading_rule =
  "only its driver finishes an unloading, when it's next, and it takes just what was aboard"

test "finishing an unloading" {
  expect refusal_of_unloading(_ => {}) is none
  expect refusal_of_unloading(user: "dee", _ => {}) == unloading_rule
  expect refusal_of_unloading(it => { it.unloaded[1].id = "later" }) == unloading_rule
  expect refusal_of_unloading(it => { it.unloaded[1].minute = 4 }) == unloading_rule
  expect refusal_of_unloading(it => it.ahead.insert(0, :unloading("next"))) == unloading_rule
  expect refusal_of_unloading(it => { it.progress = :arrived(0) }) == progress_rule
  expect refusal_of_unloading(it => { it.place = 1 }) == place_rule
}

test "losing oil in an unloading, counting it twice, or undoing one" {
  expect refusal_of_unloading(it => it.unloaded[each(0, 1)].drums.clear()) == unloading_rule
  expect refusal_of_unloading(it => { it.aboard = it.unloaded[1].drums }) == unloading_rule
  expect refusal_of_edit("ann", :driver, before: at_the_depot(), it => it.unloaded.clear())
    == unloading_rule
}

test "two unloadings with one id" {
  expect refusal_of_edit("ann", :driver, it => it.ahead.extend([:unloading("u"), :unloading("u")]))
    == "an unloading is on its route once"
}

test "adding or removing an unloading" {
  (user, before) = (each("ann", "dee"), at_the_depot())
  rule: Text? = if user == "ann" { none } else { "only its driver adds or removes an unloading" }
  expect refusal_of_edit(user, :admin, before: before, it => it.ahead.push(:unloading("u"))) == rule
  expect refusal_of_edit(user, :admin, before: before, it => { _ = it.ahead.remove(2) }) == rule
}

test "overfilling a later load, or joining two that don't fit together" {
  var before = at_the_depot()
  _ = before.routes.update("ann", it => {
    it = Route { ..it, aboard: [], shift: route.Shift { ..it.shift, tank: 99 } }
  })

  expect refusal_of_edit("ann", :driver, before: before, it => { it.shift.tank = 50 }) is none
  expect refusal_of_edit("ann", :driver, before: before, it => { it.shift.tank = 49 })
    == "no tank overfills"
  expect refusal_of_edit("ann", :driver, before: before, it => { _ = it.ahead.remove(2) })
    == "no tank overfills"
}
