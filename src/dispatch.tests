import calls { Edit }
import test_tabs { BrowserTab, css }
import server/scenarios { wait }
import ../share/clock { hours }
import ./driving
import ./drums { Posting }
import ./helpers/scenes {
  collect_from, driver, first_drum, harbor, hills, invited, market, news_of, open_town, plan_of,
  post_drum, restaurant, set_liters, signed_in, take_offer,
}
import ./helpers/screens { check_searches, hide_column, search }
import ./main { play }
import ./restaurants { Profile }
import ./state { Entrance }

test "a new board tells its dispatcher how to begin" with scenarios, test_tabs {
  play(() => {
    tab = signed_in("admin").open_tab("/")
    expect tab.is_visible("To open the board") and tab.is_visible("No driver is out.")
  })
}

test "a dispatcher reads the day, releases a drum, ends a route and withdraws a drum"
    with scenarios, test_tabs {
  play(() => {
    (admin, luigi) = (open_town(), restaurant("luigi", harbor))
    (_, ann, first) = (driver("bo", tank: 500), driver("ann"), post_drum(luigi, 70))
    take_offer(ann, first)
    ann.send(Server.driving.collect(first, 70))
    take_offer(ann, post_drum(restaurant("wong", market), 200))
    _ = post_drum(luigi, 30)
    _ = post_drum(restaurant("peak", hills), 1500)

    tab = admin.open_tab("/")
    expect tab.texts(css(".stats dd"))
      == ["1,530 L", "2 drums", "200 L", "1 drum", "70 L", "so far today"]
    expect tab.texts(css(".route h3, .route p")) == [
      "bo",
      "0 of 500 L aboard · day's total 0 L · 0 min · 0 collected · back by 10:00",
      "ann",
      "70 of 1,000 L aboard · day's total 270 L · 66 min · 1 collected · back by 10:36",
    ]
    expect tab.texts(css(".route time")) == ["10:15"]
    expect tab.texts(css("td b, .fit")) == ["luigi", "ann, +10 min", "peak", "Fits no route"]

    tab.click("Release 200 L at wong")
    tab.click("Release it")
    expect news_of(ann)[0] == "200 L at wong is off your route. A dispatcher released it."
    tab.click("End ann's route")
    tab.click("End it")
    tab.click("Withdraw 1500 L at peak")
    tab.click("Withdraw it")
    expect tab.texts(css("td b, .fit")) == ["wong", "bo, +31 min", "luigi", "bo, +52 min"]
  })
}

test "a dispatcher's old screen can't undo what a driver has done since" with scenarios {
  play(() => {
    (admin, drum) = (open_town(), post_drum(restaurant("luigi", harbor), 200))
    (ann, bo) = (driver("ann"), driver("bo"))
    posting = Posting { liters: 200, door: hours("08:00", "18:00") }
    withdrawal = Server.dispatch.withdraw(drum, Seen.of(posting))
    take_offer(bo, drum)
    expect admin.send(Server.dispatch.release(plan_of(ann).driver_id, drum)) fails e
      and e.kind is :not_found
    no_stops = RouteAndStops { route_id: plan_of(bo).route_id }
    ending = Server.dispatch.end_route(plan_of(bo).driver_id, Seen.of(no_stops))
    expect admin.send(ending) fails e and e.code == "changed_elsewhere"
    expect admin.send(withdrawal) fails e and e.message.contains("just taken")
    expect plan_of(bo).liters == 200
  })
}

test "a dispatcher who agreed to withdraw 20 L doesn't withdraw 900" with scenarios, test_tabs {
  play(() => {
    (admin, luigi) = (open_town(), restaurant("luigi", harbor))
    _ = post_drum(luigi, 20)
    tab = admin.open_tab("/")
    tab.click("Withdraw 20 L at luigi")
    set_liters(luigi, first_drum(luigi), 900)
    wait(2s)
    tab.click("Withdraw it")
    expect luigi.send(Server.drums.mine()).size == 1

    tab.click("Withdraw 900 L at luigi")
    tab.click("Withdraw it")
    expect luigi.send(Server.drums.mine()).is_empty()
  })
}

type Upset = liters | door | taken | taken_and_collected

test "a dispatcher's yes does nothing if the drum or the route has changed since they were asked"
    with scenarios, test_tabs {
  set_time_limit(2m)
  play(() => {
    (admin, luigi, ann) = (open_town(), restaurant("luigi", harbor), driver("ann"))
    (id, _) = (post_drum(luigi, 20), post_drum(restaurant("wong", harbor), 20))
    (question, answer, upset) = each(
      ("End ann's route", "End it", Upset.taken),
      ("End ann's route", "End it", Upset.taken_and_collected),
      ("Withdraw 20 L at luigi", "Withdraw it", Upset.liters),
      ("Withdraw 20 L at luigi", "Withdraw it", Upset.door),
      ("Withdraw 20 L at luigi", "Withdraw it", Upset.taken),
    )

    tab = admin.open_tab("/")
    tab.click(question)
    if each(false, true) { tab.set_network(:offline) }
    was = first_drum(luigi).posting
    match upset {
      :liters => set_liters(luigi, first_drum(luigi), 900)
      :door => {
        later = Posting { ..was, door: hours("12:00", "18:00") }
        _ = luigi.send(Server.drums.update(id, Edit.of(was, later)))
      }
      :taken | :taken_and_collected => take_offer(ann, id)
    }

    if upset is :taken_and_collected { ann.send(Server.driving.collect(id, 20)) }
    wait(1s)
    expected = admin.send(Server.dispatch.overview())
    if tab.is_visible(answer) { tab.click(answer) }
    tab.set_network(:ok)
    wait(20s)
    expect admin.send(Server.dispatch.overview()) == expected
  })
}

test "the driver, the restaurant and the dispatcher are all given the time that loading begins"
    with scenarios, test_tabs {
  play(() => {
    (admin, luigi, ann) = (open_town(), restaurant("luigi", harbor), driver("ann"))
    collect_from(luigi, ann, 70)
    take_offer(ann, post_drum(luigi, 200, from: "13:00"))
    expect ann.open_tab("/").texts(css(".stops .marker, .stops time")).filter(it => it != "")
      == ["2", "13:00", "13:32"]
    expect luigi.open_tab("/").is_visible("ann is coming at about 13:00")
    expect admin.open_tab("/").texts(css(".route time")) == ["13:00"]
  })
}

// ## Searching the waiting drums

// Only Ann has a route. Luigi has posted 20 L, and Rosa 300 L with a door from 11:00.
fn open_waiting_drums() -> BrowserTab {
  (admin, _) = (open_town(), driver("ann", from: "08:00"))
  for (name, district, entrance, liters, opens) in [
    ("luigi", harbor, Entrance { address: "1 Quay Lane", phone: "555 0100" }, 20, "08:00"),
    (
      "rosa",
      market,
      Entrance { address: "4 Corn Row", phone: "555 0188", directions: "Jinx 7" },
      300,
      "11:00",
    ),
  ] {
    owner = invited(name)
    profile = Profile { name, district, entrance }
    _ = owner.send(Server.restaurants.save(Edit.of(none, some(profile))))
    _ = post_drum(owner, liters, from: opens)
  }

  admin.open_tab("/")
}

test "a waiting drum is found by what its row shows" with scenarios, test_tabs {
  play(() => {
    tab = open_waiting_drums()
    expect tab.texts(css(".fit")) == ["ann, +52 min", "ann, +31 min"]
    for (typed, found) in [
      ("corn", "rosa"),
      ("0188", "rosa"),
      ("11:00", "rosa"),
      ("Mar", "rosa"),
      ("20", "luigi"),
      ("ann", "luigi rosa"),
      ("555", "luigi rosa"),
      ("2027", ""),
    ] {
      search(tab, typed)
      expect (typed, tab.texts(css("td b")).join(" ")) == (typed, found)
    }
  })
}

test "a search of the waiting drums goes by all that a row shows, but for when it was posted"
    with scenarios, test_tabs {
  set_time_limit(5m)
  play(() => {
    tab = open_waiting_drums()
    peak = restaurant("peak", hills)
    take_offer(signed_in("ann"), post_drum(peak, 800))
    _ = post_drum(peak, 1500, until: "17:45")
    wait(2s)
    expect tab.texts(css(".fit"))
      == ["ann, +25 min", "ann, +51 min, with an unloading", "Fits no route"]

    hidden = each("", "District", "Liters", "Door open", "Smallest detour")
    if hidden != "" { hide_column(tab, hidden) }
    check_searches(tab, cells: "td:not(:has(time))")
  })
}
