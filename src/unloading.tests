// Routes with several loads, through the server and the page.
import calls { Seen }
import test_tabs { BrowserTab, css }
import server/scenarios { TestClient, becomes_true, wait }
import ./board
import ./dispatch
import ./districts
import ./driving
import ./helpers/openings { ann_and_luigi, Cast, Morning, one_load, two_loads }
import ./helpers/scenes {
  change_shift, driver, end_route_of, finish_route, first_wins, harbor, hills, market, move_to,
  news_of, offer_of, open_town, plan_of, post_drum, quote_for, restaurant, route_of, set_up_depot,
  take_offer, withdraw_drum,
}
import ./helpers/screens { press }
import ./main { play }
import ./town { Settings }

// ## Offers

test "a drum with no room is offered with an unloading, and ranked with the others"
    with scenarios, test_tabs {
  play(() => {
    (admin, ann) = (open_town(), driver("ann", from: "08:00"))
    take_offer(ann, post_drum(restaurant("luigi", harbor), 800))
    for (name, liters) in [("rosa", 300), ("wong", 200), ("vat", 1001)] {
      _ = post_drum(restaurant(name, market), liters)
    }

    expect admin.open_tab("/").texts(css(".fit"))
      == ["ann, +51 min, with an unloading", "ann, +14 min", "Fits no route"]
    tab = ann.open_tab("/")
    expect tab.texts(css(".deal, .slot, .unloads")) == [
      "200 L for +14 min",
      "Next stop, at 09:10 · back by 10:06",
      "300 L for +51 min",
      "Next stop, at 09:10 · back by 10:43",
      "Unload at the depot after it, at 09:31",
    ]
    tab.click("1 drum doesn't fit")
    expect tab.is_visible("Market, 08:00–18:00. It would overfill your tank.")

    tab.click("Take 300 L at rosa")
    expect tab.texts(css(".stops h3"))[1..4]
      == ["rosa · 300 L", "Unload at the depot · 300 L", "luigi · 800 L"]
    expect tab.texts(css(".stops time")) == ["09:00", "09:10", "09:31", "10:11", "10:43"]
    expect route_of(ann) == "103 min, back by 10:43"
  })
}

test "an unloading goes before the drum, if there's time for it" with scenarios, test_tabs {
  play(() => {
    Morning { ann, second, .. } = one_load()
    expect ann.open_tab("/").texts(css(".slot, .unloads"))
      == ["After luigi, at 10:22 · back by 10:43", "Unload at the depot before it, at 09:52"]
    change_shift(ann, 1000, "08:00", "10:43")
    expect offer_of(ann, second) == "+51 at 10:22, unloading at 09:52, back by 10:43"
    change_shift(ann, 1000, "08:00", "10:42")
    expect offer_of(ann, second) == "There's no room in your tank, and no time to unload."
  })
}

test "a quote is refused once the unloading time has changed" with scenarios {
  play(() => {
    Morning { admin, ann, second, .. } = one_load()
    taking = Server.board.take_drum(quote_for(ann, second))
    set_up_depot(admin, Settings { unloading_minutes: 30 })
    expect ann.send(taking) fails e and e.message.contains("has just changed")
    expect plan_of(ann).ahead.size == 1
    expect offer_of(ann, second) == "+61 at 10:32, unloading at 09:52, back by 10:53"
  })
}

test "a quote whose unloading isn't the true one is refused" with scenarios {
  play(() => {
    Morning { ann, second, .. } = one_load()
    forged = board.Quote { ..quote_for(ann, second).value, unloading: each(:without, :after_drum) }
    expect ann.send(Server.board.take_drum(Seen.of(forged))) fails e
      and e.message.contains("has just changed")
    expect plan_of(ann).ahead.size == 1
  })
}

test "a drum goes into any load that has room, before an unloading is added"
    with scenarios, test_tabs {
  play(() => {
    Morning { ann, rosa, .. } = two_loads()
    expect rosa.open_tab("/").is_visible("ann is coming at about 10:22")
    offers = [(market, 700), (market, 701), (harbor, 200), (harbor, 201)].map(
      ((district, liters)) => offer_of(
        ann,
        post_drum(restaurant("diner{liters}", district), liters),
      )
    )

    expect offers
      == [
        "+15 at 10:22, back by 10:58",
        "+51 at 10:22, unloading at 09:52, back by 11:34",
        "+14 at 09:34, back by 10:57",
        "+35 at 10:32, back by 11:18",
      ].map(it => Text(it))
  })
}

test "a drum beyond an unloading is collected early only if the current load has room"
    with scenarios {
  play(() => {
    Morning { ann, second, .. } = two_loads()
    change_shift(ann, 1099, "08:00", "16:00")
    expect ann.send(Server.driving.collect(second, 300)) fails e
      and e.message == "There's no room for that drum in this load. Unload first."
    change_shift(ann, 1100, "08:00", "16:00")
    ann.send(Server.driving.collect(second, 300))
    expect change_shift(ann, 1099, "08:00", "16:00") fails e
      and e.message == "Your route already has a load of 1,100 L."
  })
}

test "of two drivers who take a drum at once, one gets both stops and the other neither"
    with scenarios {
  set_time_limit(2m)
  play(() => {
    (_, drivers) = (open_town(), ["ann", "bo"].map(name => driver(name, from: "08:00")))
    drum = post_drum(restaurant("peak", hills), 900, until: "11:00")
    for i, client in drivers {
      take_offer(
        client,
        post_drum(restaurant("diner{i}", harbor), 1000, from: "14:00", until: "15:00"),
      )
      expect route_of(client) == "52 min, back by 14:32"
      expect offer_of(client, drum) == "+110 at 09:40, unloading at 10:30, back by 14:32"
    }

    takings = drivers.map(it => it.new_call(Server.board.take_drum(quote_for(it, drum))))
    winner = if first_wins(takings[0], takings[1]) { 0 } else { 1 }
    expect (plan_of(drivers[winner]).ahead.size, plan_of(drivers[1 - winner]).ahead.size) == (3, 1)
    expect route_of(drivers[winner]) == "162 min, back by 14:32"
  })
}

// ## On the road

test "a driver sets off for an unloading, arrives and marks it done" with scenarios, test_tabs {
  play(() => {
    Morning { admin, ann, first, .. } = two_loads()
    wait(30m)
    ann.send(Server.driving.collect(first, 800))
    press(ann, ["Set off for the unloading", "I haven't left", "Set off for the unloading"])
    wait(10m)
    expect offer_of(ann, post_drum(restaurant("wong", harbor), 100))
      == "+35 at 10:32, back by 11:18"
    expect change_shift(ann, 799, "08:00", "16:00") fails e and e.field == "tank"

    wait(12m)
    press(ann, ["I've arrived for the unloading"])
    wait(20m)
    tab = ann.open_tab("/")
    expect tab.texts(css(".leg"))[0] == "Arrived at 09:52 · leaving at 10:12"
    expect tab.is_visible("Planned from Depot, once you've unloaded.")
    tab.click("Mark unloaded")
    tab.click("Yes, the tank is empty")
    expect tab.texts(css(".done h3, .done time"))
      == ["luigi · 800 L", "Unloaded at the depot · 800 L", "10:12"]
    expect plan_of(ann).liters_aboard == 0 and route_of(ann) == "103 min, back by 10:43"
    expect change_shift(ann, 299, "08:00", "16:00") fails e and e.field == "tank"
    change_shift(ann, 300, "08:00", "16:00")

    end_route_of(admin, ann)
    expect news_of(ann) == ["300 L at rosa is off your route. A dispatcher ended the route."]
  })
}

// Ann has collected 800 L, and has two unloadings in a row before her last drum. Returns their ids.
fn unload_twice(morning: Morning) -> List<Text> {
  between = post_drum(morning.rosa, 701)
  take_offer(morning.ann, between)
  morning.ann.send(Server.board.release(between))
  morning.ann.send(Server.driving.collect(morning.first, 800))
  plan_of(morning.ann).ahead[..2].map(it => it.id)
}

test "two presses at once mark one unloading, and not the one after it" with scenarios {
  set_time_limit(2m)
  play(() => {
    morning = two_loads()
    (ann, ids) = (morning.ann, unload_twice(morning))
    marking = Server.driving.unload(ids[0])
    _ = first_wins(ann.new_call(marking), ann.new_call(marking))
    expect plan_of(ann).unloaded.map(it => it.liters) == [800]
      and plan_of(ann).ahead[0].id == ids[1]
  })
}

test "a yes that comes after another device has marked the unloading doesn't mark the next"
    with scenarios, test_tabs {
  play(() => {
    morning = two_loads()
    (ann, ids) = (morning.ann, unload_twice(morning))
    tab = ann.open_tab("/")
    tab.click("Mark unloaded")
    ann.send(Server.driving.unload(ids[0]))
    wait(each(0s, 5s))
    if tab.is_visible("Yes, the tank is empty") { tab.click("Yes, the tank is empty") }
    expect plan_of(ann).unloaded.size == 1
  })
}

test "an unloading isn't a drum, and nobody else can mark it or remove it" with scenarios {
  play(() => {
    Morning { admin, ann, first, .. } = two_loads()
    expect ann.send(Server.driving.unload(first)) fails e and e.kind is :invalid
    ann.send(Server.driving.collect(first, 800))
    id = copy plan_of(ann).ahead[0].id
    expect driver("bo").send(Server.driving.unload(id)) fails e and e.kind is :invalid
    expect admin.send(Server.driving.unload(id)) fails e and e.kind is :forbidden
    expect driver("cy").send(Server.board.remove_unloading(id)) fails e and e.kind is :not_found
    expect ann.send(Server.driving.collect(id, 100)) fails e and e.kind is :not_found
    expect ann.send(Server.board.release(id)) fails e and e.kind is :not_found
    expect admin.send(Server.dispatch.release(plan_of(ann).driver_id, id)) fails e
      and e.kind is :not_found
  })
}

test "a drum that's been unloaded keeps its district in use, but isn't in the tank at midnight"
    with scenarios {
  play(() => {
    Morning { admin, ann, luigi, first, second, .. } = two_loads()
    ann.send(Server.driving.collect(first, 800))
    ann.send(Server.driving.unload(plan_of(ann).ahead[0].id))
    ann.send(Server.driving.collect(second, 300))
    move_to(luigi, market)
    expect admin.send(Server.districts.remove(harbor)) fails e and e.message.contains("routes")
    wait(15h + 1m)
    expect news_of(ann)
      == ["Your route ended with 300 L in the tank. Empty it before you start another."]
  })
}

// ## Removing an unloading

test "an unloading stays when a drum goes, and can then be removed" with scenarios, test_tabs {
  play(() => {
    Morning { admin, ann, luigi, first, second, .. } = two_loads()
    id = copy plan_of(ann).ahead[1].id
    expect ann.send(Server.driving.collect(second, 300)) fails e
      and e.message.ends_with("Unload first.")
    expect ann.send(Server.driving.unload(id)) fails e and e.message.contains("next stop")
    expect ann.send(Server.board.remove_unloading(id)) fails e and e.message.starts_with("You need")
    (tab, office) = (ann.open_tab("/"), admin.open_tab("/"))
    expect not tab.is_visible("Not needed") and not tab.is_visible("Mark unloaded")

    withdraw_drum(luigi, first)
    expect becomes_true(5s, () => tab.is_visible("Not needed") and office.is_visible("Not needed"))
    expect plan_of(ann).minutes == 51
    tab.click("Remove the unloading at 09:00")
    expect route_of(ann) == "31 min, back by 09:31"
  })
}

test "removing an unloading that the truck has set off for or reached is like a release"
    with scenarios {
  play(() => {
    Cast { ann, luigi, .. } = ann_and_luigi()
    for detour in [52, 72] {
      drum = post_drum(luigi, 600)
      expect quote_for(ann, drum).value.extra_minutes == detour
      take_offer(ann, drum)
    }

    ids = plan_of(ann).ahead.map(it => it.id)
    expect plan_of(ann).ahead[1].task == :unload(600, true)
    expect route_of(ann) == "124 min, back by 11:04"
    wait(30m)
    ann.send(Server.driving.collect(ids[0], 600))
    ann.send(Server.driving.set_off(ids[1]))
    wait(10m)
    withdraw_drum(luigi, ids[2])
    expect plan_of(ann).ahead.map(it => it.id) == ids[1..2] and not plan_of(ann).is_between_places
    expect finish_route(ann) fails e and e.message.contains("stops ahead")

    has_arrived = each(false, true)
    if has_arrived { ann.send(Server.driving.arrive(ids[1])) }
    ann.send(Server.board.remove_unloading(ids[1]))
    plan = plan_of(ann)
    expect plan.liters_aboard == 600 and plan.is_between_places == not has_arrived
    expect plan.place == if has_arrived { some(Text("Depot")) } else { none }
  })
}

test "a driver who removes an unloading just as they take a drum that needs it can't do both"
    with scenarios {
  set_time_limit(2m)
  play(() => {
    Morning { ann, rosa, second, .. } = two_loads()
    ann.send(Server.board.release(second))
    is_taken = first_wins(
      ann.new_call(Server.board.take_drum(quote_for(ann, post_drum(rosa, 900)))),
      ann.new_call(Server.board.remove_unloading(plan_of(ann).ahead[1].id)),
    )

    expect plan_of(ann).ahead.size == if is_taken { 3 } else { 1 }
  })
}

// ## The screens

test "the driver and the dispatcher see each unloading, what's aboard and the day's total"
    with scenarios, test_tabs {
  play(() => {
    // The day is 200 minutes long, so two minutes are one percent.
    Morning { admin, ann, rosa, first, second, .. } = two_loads()
    change_shift(ann, 1000, "09:00", "12:20")
    ann.send(Server.driving.collect(first, 800))
    wait(40m)
    ann.send(Server.driving.unload(plan_of(ann).ahead[0].id))
    ann.send(Server.driving.collect(second, 300))
    take_offer(ann, post_drum(rosa, 650))
    take_offer(ann, post_drum(restaurant("peak", hills), 900))
    wait(1m)

    (tab, office) = (ann.open_tab("/"), admin.open_tab("/"))
    expect tab.texts(css(".stats dd"))[2..6]
      == ["300 L", "room for 50 L in this load", "2,650 L", "1,100 L collected"]
    expect tab.texts(css(".stops .marker")).filter(it => it != "") == ["3", "4"]
    expect office.texts(css(".route p"))
      == ["300 of 1,000 L aboard · day's total 2,650 L · 223 min · 2 collected · back by 11:52"]
    expect office.texts(css(".route time")) == ["09:40", "09:41", "10:02", "11:02"]
    expect office.is_visible("Unloaded at the depot · 800 L")
    expect office.is_visible("Unload at the depot · 950 L")
    expect office.texts(css(".stats dd"))[2..4] == ["1,550 L", "2 drums"]
    for screen in [tab, office] {
      expect screen.texts(css(".captions small")) == ["09:40 unloaded 800 L", "10:02 unload 950 L"]
      expect screen.attribute(css(`.track [title^="09:40"]`), "style") == "left: 20%; width: 0%;"
      expect screen.attribute(css(`.track [title^="10:02"]`), "style") == "left: 31%; width: 10%;"
    }
  })
}

fn minutes_shown(client: TestClient) -> Text {
  client.open_tab("/").texts(css(".stats dd"))[..2].join(" ")
}

test "the caption under a route's minutes mentions an unloading that's ahead or done"
    with scenarios, test_tabs {
  play(() => {
    Morning { ann, first, second, .. } = one_load()
    expect minutes_shown(ann) == "52 min driving and loading"
    take_offer(ann, second)
    expect minutes_shown(ann) == "103 min driving, loading and unloading"
    ann.send(Server.driving.collect(first, 800))
    ann.send(Server.driving.unload(plan_of(ann).ahead[0].id))
    expect minutes_shown(ann) == "103 min driving, loading and unloading"
  })
}

test "a dispatcher's old screen can't end a route whose unloadings have changed" with scenarios {
  play(() => {
    Morning { admin, ann, first, .. } = two_loads()
    ann.send(Server.driving.collect(first, 800))
    plan = plan_of(ann)
    seen = dispatch.RouteAndStops {
      route_id: plan.route_id,
      collected: [first],
      ahead: plan.ahead.map(it => it.id),
    }

    ann.send(Server.driving.unload(plan.ahead[0].id))
    expect admin.send(Server.dispatch.end_route(plan.driver_id, Seen.of(seen))) fails e
      and e.code == "changed_elsewhere"
  })
}

test "on a phone the next stop's buttons show without scrolling, whatever comes before them"
    with scenarios, test_tabs {
  set_time_limit(2m)
  play(() => {
    Morning { ann, first, .. } = two_loads()
    tab = ann.open_tab("/")
    expect_buttons_in_sight(tab, 4)

    ann.send(Server.driving.set_off(first))
    tab.reload()
    expect_buttons_in_sight(tab, 4)

    ann.send(Server.driving.collect(first, 800))
    tab.reload()
    expect_buttons_in_sight(tab, 3)
    expect tab.texts(css(".caption")) == ["Next, at 09:22: Unload at the depot · 800 L"]
  })
}

fn expect_buttons_in_sight(tab: BrowserTab, count: Int) {
  for (width, height) in [(390, 800), (320, 568)] {
    tab.resize(width, height)
    (bar, boxes) = (tab.bounding_box(css("nav")), tab.bounding_boxes(css(".next button")))
    expect boxes.size == count and bar.y + bar.height <= F64(height)
    expect boxes.all(
      it => it.y >= 0.0 and it.y + it.height <= bar.y and it.x + it.width <= F64(width)
    )
  }
}

test "a long list of offers is drawn as the driver scrolls, down to the last"
    with scenarios, test_tabs {
  set_time_limit(2m)
  play(() => {
    Morning { ann, .. } = one_load()
    for i in 0..3 {
      owner = restaurant("diner{i}", hills)
      for n in 0..20 { _ = post_drum(owner, 201 + 20 * i + n) }
    }

    tab = ann.open_tab("/")
    tab.resize(390, 800)
    tab.click("On your way (61)")
    expect tab.bounding_boxes(css(".offer")).size < 61 and tab.is_visible("300 L for +51 min")
    tab.scroll_by(css("main"), 0.0, 20_000.0)
    tab.click("Take 201 L at diner0")
    expect plan_of(ann).liters == 1001
  })
}
