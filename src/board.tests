import calls { Edit }
import tasks
import test_tabs { css }
import server/scenarios { TestClient, becomes_true, kill, start, wait }
import ./dispatch
import ./driving
import ./drums
import ./helpers/openings { ann_and_luigi }
import ./helpers/scenes {
  change_shift, driver, first_drum, first_wins, harbor, hills, market, open_town, plan_of,
  post_drum, quote_for, restaurant, set_depot_drive, set_liters, take_offer, withdraw_drum,
}
import ./main { play }

test "of four drivers who take a drum at once, one gets it and the rest are told" with scenarios {
  set_time_limit(2m)
  play(() => {
    (_, drum) = (open_town(), post_drum(restaurant("luigi", harbor), 200))
    drivers = ["ann", "bo", "cy", "di"].map(name => driver(name))
    taking = Server.board.take_drum(quote_for(drivers[0], drum))
    replies = simulate(only: [], () => tasks.map_index(4, i => drivers[i].post_call(taking)))
    expect replies.count(reply => reply.contains("Another driver has just taken that drum.")) == 3
    expect drivers.map(it => plan_of(it).ahead.size == 1) == replies.map(it => it.status() == 200)
    expect drivers.sum(it => plan_of(it).liters) == 200
  })
}

test "a driver who takes two drums at once can't overfill their tank" with scenarios {
  set_time_limit(2m)
  play(() => {
    (_, luigi, ann) = (open_town(), restaurant("luigi", harbor), driver("ann"))
    takings = [600, 700].map(liters => {
      ann.new_call(Server.board.take_drum(quote_for(ann, post_drum(luigi, liters))))
    })

    first_won = first_wins(takings[0], takings[1])
    expect plan_of(ann).liters == if first_won { 600 } else { 700 }
  })
}

test "a drum that's taken just as it's edited or withdrawn is taken as quoted, or not at all"
    with scenarios {
  set_time_limit(2m)
  play(() => {
    (_, luigi, ann) = (open_town(), restaurant("luigi", harbor), driver("ann"))
    taking = ann.new_call(Server.board.take_drum(quote_for(ann, post_drum(luigi, 200))))
    drum = first_drum(luigi)
    change = Edit.of(drum.posting, drums.Posting { ..drum.posting, liters: 900 })
    upset = if each(false, true) {
      luigi.new_call(Server.drums.update(drum.id, change))
    } else {
      luigi.new_call(Server.drums.withdraw(Seen.of(drum)))
    }

    is_taken = first_wins(taking, upset)
    expect plan_of(ann).liters == if is_taken { 200 } else { 0 }
  })
}

test "a drum that's collected just as a dispatcher releases it isn't offered again" with scenarios {
  set_time_limit(2m)
  play(() => {
    (admin, ann) = (open_town(), driver("ann"))
    drum = post_drum(restaurant("luigi", harbor), 200)
    take_offer(ann, drum)
    is_collected = first_wins(
      ann.new_call(Server.driving.collect(drum, 200)),
      admin.new_call(Server.dispatch.release(plan_of(ann).driver_id, drum)),
    )

    expect (plan_of(ann).liters, ann.send(Server.board.mine()).listings.size)
      == if is_collected { (200, 0) } else { (0, 1) }
  })
}

test "a drum is taken once, even if the server crashes or its disk fails" with scenarios {
  set_time_limit(2m)
  play(() => {
    (_, drum) = (open_town(), post_drum(restaurant("luigi", harbor), 200))
    (ann, bo) = (driver("ann"), driver("bo"))
    taking = Server.board.take_drum(quote_for(ann, drum))
    same_call = ann.with_header("idempotency-key", "first-take")
    _ = simulate(() => same_call.post_call(taking))
    same_call.send(taking)
    kill()
    start([])
    expect plan_of(ann).liters == 200 and bo.send(Server.board.mine()) == Board {}
  })
}

test "a released drum is offered again, and only its driver can release it" with scenarios {
  play(() => {
    (_, drum) = (open_town(), post_drum(restaurant("luigi", harbor), 200))
    (ann, bo) = (driver("ann"), driver("bo"))
    taking = Server.board.take_drum(quote_for(ann, drum))
    ann.send(taking)
    expect ann.send(taking) fails e and e.message == "That drum is already on your route."
    expect bo.send(Server.board.release(drum)) fails e and e.kind is :not_found
    ann.send(Server.board.release(drum))
    take_offer(bo, drum)
    expect (plan_of(ann).minutes, plan_of(bo).minutes) == (0, 52)
  })
}

type Upset = liters | travel_time | route | forgery

test "a quote that isn't the true one is refused, and the new one is exact" with scenarios {
  play(() => {
    (admin, luigi, ann) = (open_town(), restaurant("luigi", harbor), driver("ann"))
    drum = post_drum(luigi, 200)
    var seen = quote_for(ann, drum)
    match each(Upset.liters, Upset.travel_time, Upset.route, Upset.forgery) {
      :liters => set_liters(luigi, first_drum(luigi), 900)
      :travel_time => set_depot_drive(admin, harbor, 45)
      :route => take_offer(ann, post_drum(restaurant("wong", market), 50))
      :forgery => seen = Seen.of(Quote { ..seen.value, position: 7 })
    }

    minutes_before = plan_of(ann).minutes
    expect ann.send(Server.board.take_drum(seen)) fails e and e.message.contains("has just changed")
    fresh = quote_for(ann, drum)
    ann.send(Server.board.take_drum(fresh))
    expect plan_of(ann).minutes == minutes_before + fresh.value.extra_minutes
  })
}

test "an offer lapses once there's no time left to reach its door" with scenarios {
  play(() => {
    (_, drum) = (open_town(), post_drum(restaurant("luigi", hills), 200, until: "11:00"))
    ann = driver("ann")
    wait(70m)
    seen = quote_for(ann, drum)
    wait(1m)
    expect ann.send(Server.board.mine()).listings.is_empty()
    expect ann.send(Server.board.take_drum(seen)) fails e
      and e.message == "That drum no longer fits. You couldn't load it while its door is open."
  })
}

test "neither a driver nor a restaurant can edit a route into one that doesn't work"
    with scenarios {
  play(() => {
    (_, luigi, ann) = (open_town(), restaurant("luigi", harbor), driver("ann"))
    drum = post_drum(luigi, 200)
    take_offer(ann, drum)
    expect set_liters(luigi, first_drum(luigi), 5000) fails e and e.message.contains("has taken")
    expect change_shift(ann, 199, "10:00", "16:00") fails e and e.field == "tank"
    expect change_shift(ann, 200, "10:00", "10:51") fails e and e.message.contains("doesn't fit")
    change_shift(ann, 200, "10:00", "10:52")

    withdraw_drum(luigi, drum)
    expect plan_of(ann).ahead.is_empty()
  })
}

// ## Through the page

test "a driver reads each offer, takes two, and sees the route grow by just the quotes"
    with scenarios, test_tabs {
  play(() => {
    _ = open_town()
    _ = post_drum(restaurant("wong", market), 62, from: "11:00")
    _ = post_drum(restaurant("luigi", harbor), 208, until: "11:00")
    peak = restaurant("peak", hills)
    _ = (post_drum(peak, 270), post_drum(peak, 501))
    tab = driver("ann", tank: 500).open_tab("/")
    expect tab.texts(css(".offer h3")) == ["luigi", "peak", "wong"]
    expect tab.texts(css(".rate b")) == ["4.0", "3.0", "2.0"]
    expect tab.texts(css(".deal")) == ["208 L for +52 min", "270 L for +90 min", "62 L for +31 min"]

    tab.click("Take 208 L at luigi")
    expect tab.texts(css(".deal")) == ["62 L for +14 min", "270 L for +63 min"]
    expect tab.texts(css(".slot"))
      == ["After luigi, at 11:00 · back by 11:21", "After luigi, at 11:05 · back by 11:55"]
    expect tab.texts(css(".offer .badge")) == ["15 min wait for the door"]

    tab.click("Take 62 L at wong")
    expect tab.texts(css(".stats dd")) == [
      "66 min",
      "driving and loading",
      "0 L",
      "room for 230 L in this load",
      "270 L",
      "0 L collected",
      "11:21",
      "279 min to spare",
    ]
    expect tab.texts(css(".stops h3"))[1..3] == ["luigi · 208 L", "wong · 62 L"]
    expect tab.texts(css(".stops time")) == ["10:00", "10:20", "11:00", "11:21"]
    expect tab.texts(css(".door"))
      == ["Harbor · door open 08:00–11:00", "Market · door open 11:00–18:00"]
    expect tab.texts(css(".leg")) == [
      "20 min drive · 10 min to load",
      "15 min drive · 15 min wait · 10 min to load",
      "11 min drive",
    ]
    expect tab.is_visible("1 luigi Street")
    expect tab.texts(css(".deal, .unloads"))
      == ["270 L for +100 min", "Unload at the depot after it, at 11:55"]
    tab.click("1 drum doesn't fit")
    expect tab.is_visible("Hills, 08:00–18:00. It would overfill your tank.")

    tab.click("Release 208 L at luigi")
    expect tab.is_visible("31 min") and tab.texts(css(".offer h3")) == ["luigi", "peak"]
  })
}

test "a driver whose press comes second is told that the drum has gone" with scenarios, test_tabs {
  play(() => {
    (_, _) = (open_town(), post_drum(restaurant("luigi", harbor), 200))
    (ann, bo) = (driver("ann").open_tab("/"), driver("bo").open_tab("/"))
    bo.set_network(:late_request(2s))
    bo.click("Take 200 L at luigi")
    ann.click("Take 200 L at luigi")
    expect becomes_true(5s, () => bo.is_visible("Another driver has just taken that drum."))
    expect ann.is_visible("luigi · 200 L") and bo.count(css(".offer, .stops")) == 0
  })
}

test "a slower road is flagged, and a drum that avoids it is offered as free"
    with scenarios, test_tabs {
  play(() => {
    (admin, ann) = (open_town(), driver("ann"))
    take_offer(ann, post_drum(restaurant("peak", hills), 270, until: "11:00"))
    _ = post_drum(restaurant("wong", market), 62)
    tab = ann.open_tab("/")
    set_depot_drive(admin, hills, 70)
    expect becomes_true(5s, () => tab.has_text(css("main"), "now misses the door at peak"))
    expect tab.texts(css(".rate b, .deal")) == ["Free", "62 L for −20 min"]
    tab.click("Take 62 L at wong")
    expect tab.count(css(".alert")) == 0 and tab.is_visible("130 min")
  })
}

test "an open screen drops an offer whose time has passed" with scenarios, test_tabs {
  play(() => {
    (_, _) = (open_town(), post_drum(restaurant("luigi", harbor), 200, until: "09:32"))
    tab = driver("ann", from: "08:00").open_tab("/")
    expect tab.count(css(".offer")) == 1
    wait(4m)
    expect tab.is_visible("None of the waiting drums fits your route.")
  })
}

test "the day's bar draws each drive, wait and loading to scale" with scenarios, test_tabs {
  play(() => {
    // The day is 100 minutes long, so a minute is one percent.
    (_, ann) = (open_town(), driver("ann", until: "11:40"))
    take_offer(ann, post_drum(restaurant("luigi", harbor), 200, from: "10:35"))
    tab = ann.open_tab("/")
    expect tab.texts(css(".ticks small")) == ["10:00", "11:00"]
    expect tab.attribute(css(".ticks small", text: "11:00"), "style") == "left: 60%;"
    expect tab.count(css(".track .driving")) == 2
    for (part, left, width) in [
      (".past + .driving", 0, 20),
      (".waiting", 20, 15),
      (".loading", 35, 10),
      (".loading + .driving", 45, 22),
    ] {
      expect tab.attribute(css(".track {part}"), "style") == "left: {left}%; width: {width}%;"
    }
  })
}

test "a driver who falls behind is warned, and can work later" with scenarios, test_tabs {
  play(() => {
    (_, luigi) = (open_town(), restaurant("luigi", harbor))
    ann = driver("ann", from: "08:00", until: "10:00")
    take_offer(ann, post_drum(luigi, 200))
    _ = post_drum(luigi, 50)
    wait(20m)
    change_shift(ann, 1000, "08:00", "10:05")
    tab = ann.open_tab("/")
    expect tab.is_visible("7 min late") and tab.has_text(css(".alert"), "now ends after 10:05")
    expect tab.count(css(".offer")) == 0

    tab.click("Change tank or hours")
    tab.type("Finish by", "10:22")
    tab.click("Save")
    tab.click("Take 50 L at luigi")
    expect tab.is_visible("0 min to spare") and tab.count(css(".alert")) == 0
  })
}

test "a stop is flagged once its loading would end after the door closes" with scenarios {
  play(() => {
    (_, ann) = (open_town(), driver("ann", from: "08:00"))
    take_offer(ann, post_drum(restaurant("luigi", harbor), 200, until: "09:30"))
    expect not plan_of(ann).ahead[0].is_late
    wait(1m)
    expect plan_of(ann).ahead[0].is_late
  })
}

test "a route that's running late can't have its hours cut" with scenarios {
  play(() => {
    (_, luigi) = (open_town(), restaurant("luigi", harbor))
    ann = driver("ann", from: "08:00", until: "10:00")
    take_offer(ann, post_drum(luigi, 200))
    wait(9m)
    expect plan_of(ann).ends_late and not plan_of(ann).ahead[0].is_late

    (from, until) = each(("20:00", "20:01"), ("08:00", "09:59"))
    expect change_shift(ann, 1000, from, until) fails e and e.message.contains("doesn't fit")
  })
}

test "a driver reads why each drum doesn't fit, until the route itself is out of time"
    with scenarios, test_tabs {
  play(() => {
    cast = ann_and_luigi()
    change_shift(cast.ann, 1000, "08:00", "10:05")
    _ = cast.take_at_luigis(200, until: "09:30")
    _ = post_drum(restaurant("rosa", market), 100, until: "09:20")
    _ = post_drum(restaurant("wong", market), 100)
    expect misfits_shown(cast.ann) == [
      "Market, 08:00–09:20. You'd miss the door at another stop.",
      "Market, 08:00–18:00. You'd be back after your hours.",
    ]

    wait(1m)
    expect misfits_shown(cast.ann) == [
      "Market, 08:00–09:20. Your route is already out of time.",
      "Market, 08:00–18:00. Your route is already out of time.",
    ]
  })
}

fn misfits_shown(client: TestClient) -> List<Text> {
  tab = client.open_tab("/")
  tab.click("2 drums don't fit")
  tab.texts(css("details small"))
}
