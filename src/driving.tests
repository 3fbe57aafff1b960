import calls { Seen }
import test_tabs { BrowserTab, css }
import server/scenarios { TestClient, becomes_true, wait }
import ../share/clock { clock_text }
import ./board
import ./dispatch
import ./districts
import ./drums
import ./helpers/openings { ann_and_luigi, Cast }
import ./helpers/scenes {
  collect_from, driver, finish_route, first_drum, first_wins, harbor, hills, id_of, market, move_to,
  offers_of, open_town, plan_of, post_drum, quote_for, race, restaurant, route_of, signed_in,
  take_offer, undo_drive, withdraw_drum,
}
import ./main { play }
import ./people

test "a driver sets off, collects, finishes and goes out again with an empty tank"
    with scenarios, test_tabs {
  play(() => {
    Cast { ann, luigi, .. } = ann_and_luigi()
    take_offer(ann, post_drum(luigi, 600))
    _ = post_drum(luigi, 500)
    tab = ann.open_tab("/")
    tab.click("Set off for 600 L at luigi")
    wait(12m)
    expect tab.is_visible("On the way") and tab.texts(css(".stops time")) == ["09:20", "09:52"]

    tab.click("Mark collected: 600 L at luigi")
    tab.click("Yes, it's in the tank")
    expect tab.texts(css(".done h3")) == ["luigi · 600 L"]
    expect tab.texts(css(".stops time")) == ["09:34"]
    expect tab.is_visible("52 min") and tab.texts(css(".deal")) == ["500 L for +72 min"]

    tab.click("Finish route")
    tab.click("Yes, I'm back")
    expect tab.value("Tank size in liters") == "1000"
    tab.click("Start my route")
    expect tab.texts(css(".deal")) == ["500 L for +52 min"]
  })
}

test "a driver gets no head start once they undo setting off, or drop that stop"
    with scenarios, test_tabs {
  play(() => {
    (_, ann) = (open_town(), driver("ann", from: "08:00"))
    (near, far) =
      (post_drum(restaurant("wong", harbor), 50), post_drum(restaurant("luigi", hills), 200))
    for drum in [copy near, far] { take_offer(ann, drum) }
    ann.send(Server.driving.set_off(near))
    wait(15m)
    tab = ann.open_tab("/")
    (button, times) = each(
      ("I haven't left", "09:15 09:35 10:20 11:10"),
      ("Release 50 L at wong", "09:55 10:45"),  // The truck has left, so there's no time to leave.
    )

    tab.click(button)
    expect tab.texts(css(".stops time")).join(" ") == times and not tab.is_visible("On the way")
  })
}

test "a drum is collected once, by its own driver, in any order" with scenarios {
  play(() => {
    (_, luigi, ann) = (open_town(), restaurant("luigi", hills), driver("ann"))
    (near, far) = (post_drum(restaurant("wong", harbor), 50), post_drum(luigi, 200))
    for drum in [copy near, copy far] { take_offer(ann, drum) }
    withdrawal = Server.drums.withdraw(Seen.of(first_drum(luigi)))
    expect driver("bo").send(Server.driving.collect(far, 200)) fails e and e.kind is :not_found
    expect ann.send(Server.driving.set_off(far)) fails e and e.message.contains("next stop")
    expect finish_route(ann) fails e and e.message.contains("stops ahead")

    ann.send(Server.driving.set_off(near))
    ann.send(Server.driving.collect(far, 200))
    expect plan_of(ann).ahead[0].drive_minutes == 37 and plan_of(ann).progress is :parked
    expect ann.send(Server.driving.collect(far, 200)) fails e and e.kind is :not_found
    expect ann.send(Server.board.release(far)) fails e and e.kind is :not_found
    expect luigi.send(withdrawal) fails e and e.message == "That drum is no longer on the board."
  })
}

test "a district isn't removed while a route has been through it" with scenarios {
  play(() => {
    (admin, luigi, ann) = (open_town(), restaurant("luigi", harbor), driver("ann"))
    drum = post_drum(luigi, 200)
    take_offer(ann, drum)
    ann.send(Server.driving.collect(drum, 200))
    move_to(luigi, market)
    expect admin.send(Server.districts.remove(harbor)) fails e and e.message.contains("route")
    finish_route(ann)
    admin.send(Server.districts.remove(harbor))
  })
}

// ## Giving a place

fn give_place_in(tab: BrowserTab, place: Str) {
  tab.type("Where you are now", place)
  tab.click("Plan from here")
}

test "a place cancels setting off, and is in the route until the next place or collection"
    with scenarios, test_tabs {
  play(() => {
    (_, ann) = (open_town(), driver("ann", from: "08:00"))
    drum = post_drum(restaurant("luigi", harbor), 200)
    _ = post_drum(restaurant("wong", market), 50)
    take_offer(ann, drum)
    ann.send(Server.driving.set_off(drum))
    wait(15m)
    tab = ann.open_tab("/")
    expect tab.texts(css(".origin")) == ["Planned from Depot, which you've left for luigi."]

    give_place_in(tab, "Hills")
    expect tab.texts(css(".origin, .given h3")) == ["Hills", "Planned from Hills."]
    expect tab.texts(css(".stops time")) == ["09:52", "10:24"] and not tab.is_visible("On the way")
    expect plan_of(ann).minutes == 40 + 37 + 10 + 22
    expect offers_of(ann) == ["50 L for +14, at 10:17, back by 10:38"]

    give_place_in(tab, "Market")
    expect plan_of(ann).minutes == 10 + 14 + 10 + 22
    ann.send(Server.driving.collect(drum, 200))
    expect route_of(ann) == "52 min, back by 09:37" and plan_of(ann).planned_from == "Harbor"
  })
}

test "a place has to exist, and isn't removed while a route is planned from it" with scenarios {
  play(() => {
    (admin, ann) = (open_town(), driver("ann"))
    ann.send(Server.driving.give_place(hills))
    expect admin.send(Server.districts.remove(hills)) fails e
      and e.message == "That district can't be removed while a route is planned from it."
    ann.send(Server.driving.give_place(town.depot))
    admin.send(Server.districts.remove(hills))
    expect ann.send(Server.driving.give_place(hills)) fails e and e.field == "place"
  })
}

test "a place that's given just as it's removed is kept or refused" with scenarios {
  set_time_limit(2m)
  play(() => {
    (admin, ann) = (open_town(), driver("ann"))
    is_given = first_wins(
      ann.new_call(Server.driving.give_place(hills)),
      admin.new_call(Server.districts.remove(hills)),
    )

    expect plan_of(ann).planned_from == if is_given { "Hills" } else { "Depot" }
  })
}

// ## Between places

// Ann's stop in the Hills is withdrawn at 09:39, a minute before she gets there. Returns the admin
// and Ann.
fn lose_stop_in_hills() -> (TestClient, TestClient) {
  (admin, peak, ann) = (open_town(), restaurant("peak", hills), driver("ann", from: "08:00"))
  drum = post_drum(peak, 200)
  take_offer(ann, drum)
  ann.send(Server.driving.set_off(drum))
  wait(39m)
  withdraw_drum(peak, drum)
  wong = restaurant("wong", market)
  _ = (post_drum(wong, 100, until: "10:00"), post_drum(wong, 150))
  (admin, ann)
}

test "a truck that loses its stop has no offers until its driver says where it is"
    with scenarios, test_tabs {
  play(() => {
    (admin, ann) = lose_stop_in_hills()
    expect offers_of(ann) == []
    (office, tab) = (admin.open_tab("/"), ann.open_tab("/"))
    expect office.texts(css(".fit")) == ["Fits no route", "Fits no route"]
    expect office.has_text(css(".route .alert"), "This truck's place is unknown.")
    expect tab.has_text(css("main"), "Where are you?") and tab.count(css(".offer, .origin")) == 0

    give_place_in(tab, "Hills")
    expect tab.is_visible("Planned from Hills.") and not tab.has_text(css("main"), "Where are you?")
    expect becomes_true(5s, () => office.count(css(".route .alert")) == 0)
    expect route_of(ann) == "80 min, back by 10:19"
    expect offers_of(ann) == ["150 L for +11, at 10:09, back by 10:30"]
    tab.click("Take 150 L at wong")
    expect route_of(ann) == "91 min, back by 10:30"
  })
}

test "a driver who loses their stop and gives the depot is planned from there" with scenarios {
  play(() => {
    (_, ann) = lose_stop_in_hills()
    ann.send(Server.driving.give_place(town.depot))
    expect route_of(ann) == "0 min, back by 09:39"
    expect offers_of(ann)
      == ["150 L for +31, at 09:49, back by 10:10", "100 L for +31, at 09:49, back by 10:10"]
  })
}

test "a driver's old screen can't take a drum, set off or undo that once their stop has gone"
    with scenarios {
  play(() => {
    (admin, ann) = (open_town(), driver("ann", from: "08:00"))
    (near, far) =
      (post_drum(restaurant("wong", harbor), 50), post_drum(restaurant("peak", hills), 200))
    for drum in [copy near, copy far] { take_offer(ann, drum) }
    ann.send(Server.driving.set_off(near))
    taking = Server.board.take_drum(quote_for(ann, post_drum(restaurant("luigi", market), 70)))
    shown = plan_of(ann)
    undoing = Server.driving.undo_set_off(shown.route_id, shown.drive_number)
    admin.send(Server.dispatch.release(shown.driver_id, near))
    for call in [taking, Server.driving.set_off(far), undoing] {
      expect ann.send(call) fails e and e.message.ends_with("so say where you are first.")
    }

    ann.send(Server.driving.collect(far, 200))
    expect offers_of(ann).size == 2
  })
}

test "a driver who sets off just as that stop is released is between places, or is told"
    with scenarios {
  set_time_limit(2m)
  play(() => {
    (admin, ann) = (open_town(), driver("ann"))
    drum = post_drum(restaurant("luigi", harbor), 200)
    take_offer(ann, drum)
    (has_set_off, is_released) = race(
      ann.new_call(Server.driving.set_off(drum)),
      admin.new_call(Server.dispatch.release(plan_of(ann).driver_id, drum)),
    )

    expect is_released and offers_of(ann).is_empty() == has_set_off
  })
}

// ## The drive home

// Ann collects 200 L in the Hills, at 09:50.
fn collect_in_hills() -> (TestClient, TestClient) {
  (_, peak, ann) = (open_town(), restaurant("peak", hills), driver("ann", from: "08:00"))
  drum = post_drum(peak, 200)
  take_offer(ann, drum)
  ann.send(Server.driving.set_off(drum))
  wait(50m)
  ann.send(Server.driving.collect(drum, 200))
  (peak, ann)
}

test "a truck that's driving home has no offers until its driver says where it is"
    with scenarios, test_tabs {
  play(() => {
    (peak, ann) = collect_in_hills()
    before = ann.open_tab("/")
    before.click("Set off for the depot")
    before.close()
    wait(39m)
    _ = (post_drum(peak, 100, until: "10:50"), post_drum(restaurant("wong", market), 100))
    tab = ann.open_tab("/")
    expect tab.texts(css(".stops time")) == ["10:30"] and offers_of(ann) == []
    expect tab.has_text(css("main"), "Where are you?")

    give_place_in(tab, "Depot")
    expect (plan_of(ann).minutes, plan_of(ann).liters) == (90, 200)
    expect offers_of(ann) == ["100 L for +31, at 10:39, back by 11:00"]
    expect tab.texts(css(".offer h3")) == ["wong"]
  })
}

test "a driver can undo setting off for the depot, and can't do it with a stop ahead"
    with scenarios, test_tabs {
  play(() => {
    (peak, ann) = collect_in_hills()
    ann.send(Server.driving.set_off_for_depot())
    wait(5m)
    ann.send(Server.driving.set_off_for_depot())
    expect route_of(ann) == "90 min, back by 10:30"

    drum = post_drum(peak, 100)
    ann.open_tab("/").click("I haven't left")
    expect route_of(ann) == "90 min, back by 10:35"
    take_offer(ann, drum)
    expect ann.send(Server.driving.set_off_for_depot()) fails e
      and e.message.contains("stops ahead")
  })
}

// ## Arriving

// Ann sets off for a door in Harbor that closes at 09:30, and says at 09:20 that she's there. It's
// then 09:25, and Market has 100 L. Returns that door's restaurant, and Ann.
fn load_in_harbor() -> (TestClient, TestClient) {
  Cast { ann, luigi, .. } = ann_and_luigi()
  drum = post_drum(luigi, 200, until: "09:30")
  take_offer(ann, drum)
  ann.send(Server.driving.set_off(drum))
  wait(20m)
  tab = ann.open_tab("/")
  tab.click("I've arrived for 200 L at luigi")
  tab.close()
  wait(5m)
  _ = post_drum(restaurant("wong", market), 100)
  (luigi, ann)
}

test "a driver who is loading isn't late until the door has closed" with scenarios, test_tabs {
  play(() => {
    (luigi, ann) = load_in_harbor()
    tab = ann.open_tab("/")
    expect luigi.open_tab("/").texts(css(".drum .status")) == ["ann is here"]
    expect tab.texts(css(".leg"))[0] == "Arrived at 09:20 · leaving at 09:30"
    expect tab.is_visible("Planned from Harbor, once you've loaded at luigi.")
    expect tab.texts(css(".stops time")) == ["09:20", "09:52"] and tab.count(css(".alert")) == 0
    expect tab.texts(css(".deal, .slot"))
      == ["100 L for +14 min", "After luigi, at 09:45 · back by 10:06"]

    wait(5m)
    expect not plan_of(ann).ahead[0].is_late
    wait(1m)
    tab.reload()
    expect tab.texts(css(".stops time")) == ["09:20", "09:53"]
    expect tab.has_text(css(".alert"), "misses the door at luigi")
    expect luigi.open_tab("/").texts(css(".drum .status")) == ["ann is here, but running late"]
  })
}

test "a truck whose stop is withdrawn as it loads is planned from that district"
    with scenarios, test_tabs {
  play(() => {
    ((_, ann), admin) = (load_in_harbor(), signed_in("admin"))
    admin.send(Server.people.set_disabled(id_of(admin, "luigi"), true))
    expect plan_of(ann).minutes == 42 and ann.open_tab("/").is_visible("Planned from Harbor.")
    expect offers_of(ann) == ["100 L for +14, at 09:40, back by 10:01"]
  })
}

test "loading waits for the door and the driver's hours, and only a place cancels an arrival"
    with scenarios {
  play(() => {
    (opens, starts_work, begins) =
      each(("08:00", "08:00", "09:00"), ("09:40", "09:10", "09:40"), ("09:10", "09:50", "09:50"))
    (_, ann) = (open_town(), driver("ann", from: starts_work))
    drum = post_drum(restaurant("luigi", harbor), 200, from: opens)
    take_offer(ann, drum)
    ann.send(Server.driving.arrive(drum))
    wait(3m)

    // These come from a screen that's out of date.
    expect undo_drive(ann) fails e and e.kind is :invalid
    for call in [Server.driving.arrive(drum), Server.driving.set_off(drum)] {
      ann.send(call)
      expect clock_text(plan_of(ann).ahead[0].visit.begins) == begins
    }

    other = post_drum(restaurant("wong", harbor), 50)
    expect quote_for(ann, other).value.position == 1
    expect ann.send(Server.driving.arrive(other)) fails e and e.message.contains("next stop")
    ann.send(Server.driving.give_place(market))
    expect plan_of(ann).ahead[0].drive_minutes == 14
  })
}

// ## Two drums at one door

test "a second drum at the same door costs only its loading" with scenarios, test_tabs {
  play(() => {
    Cast { ann, luigi, .. } = ann_and_luigi()
    drums = [0, 1].map(_ => post_drum(luigi, 200, from: "09:20", until: "09:40"))
    expect quote_for(ann, drums[0]).value.extra_minutes == 52
    take_offer(ann, drums[0])
    expect offers_of(ann).map(it => Text(it.cut(',').0)) == ["200 L for +10"]
    take_offer(ann, drums[1])
    expect route_of(ann) == "62 min, back by 10:02"

    _ = post_drum(restaurant("wong", harbor), 50)
    tab = ann.open_tab("/")
    expect tab.texts(css(".stops time")) == ["09:00", "09:20", "09:30", "10:02"]
    expect tab.texts(css(".deal")) == ["50 L for +14 min"]
  })
}

type Since = nothing | place_given | restaurant_moved

test "a truck stays at the door of its last collection, until a place is given" with scenarios {
  play(() => {
    Cast { ann, luigi, .. } = ann_and_luigi()
    collect_from(luigi, ann, 200)
    (since, offer) = each(
      (Since.nothing, "50 L for +10, at 09:00, back by 09:32"),
      (Since.place_given, "50 L for +14, at 09:04, back by 09:36"),
      (Since.restaurant_moved, "50 L for +14, at 09:15, back by 09:36"),
    )

    if since is :place_given { ann.send(Server.driving.give_place(harbor)) }
    if since is :restaurant_moved { move_to(luigi, market) }
    _ = post_drum(luigi, 50)
    expect offers_of(ann) == [offer]
  })
}
