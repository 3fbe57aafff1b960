// Routes on the days when the depot's clocks change.
import test_tabs { css }
import server/scenarios { becomes_true, move_clock, wait }
import ../share/clock { hours }
import ./board
import ./drums
import ./helpers/scenes {
  driver, has_route, hills, market, open_town, plan_of, post_drum, restaurant, set_up_depot,
  take_offer,
}
import ./main { play }
import ./route { Route, Shift }

fn moment_of(text: Str) -> Moment { time.parse(text) else panic("that isn't a moment") }

fn play_at(zone_name: Str, start: Str, scene: fn()) {
  play(() => {
    move_clock(moment_of(start) - Clock.now())
    set_up_depot(open_town(), Settings { zone: zone_name })
    scene()
  })
}

// It's 40 minutes to the Hills, 10 to load and 40 back.
test "an hour that the clocks skip is no time to drive in" with scenarios, test_tabs {
  set_time_limit(2m)

  // At 02:00 it will be 03:00.
  play_at("Europe/Berlin", "2027-03-28T01:30:00+01:00", () => {
    luigi = restaurant("luigi", hills)
    _ = post_drum(luigi, 100, from: "00:00", until: "03:19")
    _ = post_drum(luigi, 200, from: "00:00", until: "03:20")
    expect driver("bo", from: "01:00", until: "03:59").send(Server.board.mine()).listings.is_empty()

    tab = driver("ann", from: "01:00", until: "04:00").open_tab("/")
    expect tab.texts(css(".deal, .slot"))
      == ["200 L for +90 min", "Next stop, at 03:10 · back by 04:00"]
    tab.click("Take 200 L at luigi")
    expect tab.texts(css(".stops time")) == ["01:30", "03:10", "04:00"]
    expect tab.texts(css(".stats dd"))[6..] == ["04:00", "0 min to spare"]
    expect tab.texts(css(".ticks small")) == ["01:00", "03:00"]
    expect luigi.open_tab("/").is_visible("ann is coming at about 03:10")

    // The truck is no further on for the clocks' having changed while it was driving.
    tab.click("Set off for 200 L at luigi")
    wait(35m)
    tab.reload()
    expect tab.texts(css(".stops time")) == ["03:10", "04:00"] and tab.count(css(".alert")) == 0
    wait(6m)
    tab.reload()
    expect tab.is_visible("1 min late") and tab.has_text(css(".alert"), "misses the door at luigi")
  })
}

test "an hour that the clocks repeat is time to drive in" with scenarios, test_tabs {
  set_time_limit(2m)

  // At 03:00 it will be 02:00.
  play_at("Europe/Berlin", "2027-10-31T02:30:00+02:00", () => {
    luigi = restaurant("luigi", hills)
    _ = post_drum(luigi, 100, from: "00:00", until: "02:59")
    _ = post_drum(luigi, 200, from: "00:00", until: "03:00")
    tab = driver("ann", from: "01:00", until: "03:00").open_tab("/")
    expect tab.texts(css(".deal, .slot"))
      == ["200 L for +90 min", "Next stop, at 02:10 · back by 03:00"]

    // It's 02:10 for the second time, and hours end when the clock first reaches their end.
    wait(40m)
    expect driver("bo", from: "01:00", until: "02:30") fails e
      and e.message == "Those hours are over. It's 02:10 at the depot."
  })
}

test "hours that the clocks skip altogether leave no time for any drum" with scenarios, test_tabs {
  set_time_limit(2m)
  play_at("Europe/Berlin", "2027-03-28T01:30:00+01:00", () => {
    _ = post_drum(restaurant("luigi", market), 100, from: "00:00")
    tab = driver("ann", from: "02:00", until: "02:59").open_tab("/")
    expect tab.is_visible("None of the waiting drums fits your route.")
    expect tab.attribute(css(".track .past"), "style") == "width: 0%;"
  })
}

test "a door is too short by its real minutes, and just when its drum isn't offered"
    with scenarios {
  set_time_limit(2m)
  (start, from, until, is_too_short) = each(
    ("2027-03-28T01:30:00+01:00", "01:55", "03:04", true),
    ("2027-10-31T02:30:00+02:00", "02:55", "03:04", false),
  )

  play_at("Europe/Berlin", start, () => {
    (luigi, ann) = (restaurant("luigi", market), driver("ann", from: "01:00"))
    _ = post_drum(luigi, 100, from: from, until: until)
    expect (luigi.send(Server.drums.mine())[0].needs_minutes is not none) == is_too_short
    expect ann.send(Server.board.mine()).listings.is_empty() == is_too_short
  })
}

test "a route ends with its date, however long that day is" with scenarios {
  set_time_limit(2m)
  (zone_name, start, end) = each(
    ("Europe/Berlin", "2027-03-28T00:10:00+01:00", "2027-03-29T00:00:00+02:00"),
    ("Europe/Berlin", "2027-10-31T00:10:00+02:00", "2027-11-01T00:00:00+01:00"),
    ("America/Santiago", "2027-04-03T09:00:00-03:00", "2027-04-04T00:00:00-04:00"),  // two 23:00s
    ("America/Santiago", "2027-09-04T09:00:00-04:00", "2027-09-05T01:00:00-03:00"),  // no midnight
  )

  play_at(zone_name, start, () => {
    (ann, drum) = (driver("ann"), post_drum(restaurant("luigi", hills), 200))
    take_offer(ann, drum)
    wait(moment_of(end) - moment_of(start) - 1m)
    expect plan_of(ann).liters == 200
    wait(1m)
    expect becomes_true(5s, () => not has_route(ann))
    take_offer(driver("bo"), drum)
  })
}

test "a route's minutes follow the real clock, around each of a year's changes in every zone" {
  set_time_limit(2m)
  var changes = 0
  for name in tzdata.names() {
    place = Town { settings: Settings { zone: name } }
    var latest = moment_of("2027-01-01T00:00:00Z")
    check_day(place, latest)
    while place.zone().next_change(latest) is some(change) and time.date(change).year == 2027 {
      for offset in [-24h, -1m, 0m, 24h] { check_day(place, change + offset) }
      latest = change
      changes += 1
    }
  }

  expect changes > 300
}

// Goes through the day that has that moment, trying each side of every half hour.
fn check_day(place: Town, during: Moment) {
  real = place.zone()
  date = real.to_local(during).date
  route = Route.empty(place, "any", date, Shift { tank: 1, hours: hours("00:00", "23:59") })
  var moment = real.start_of_day(date), passed = 0
  while real.to_local(moment).date == date {
    for (later, minute) in [(0m, passed), (30m - 1ms, passed + 29)] {
      expect route.minute_at(moment + later) == minute
      expect route.clock.text_at(minute) == real.format("%H:%M", moment + later)
    }

    moment += 30m
    passed += 30
  }

  expect route.closes_at == moment
}
