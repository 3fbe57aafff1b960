import test_tabs { css }
import server/scenarios { becomes_true, move_clock }
import ../share/clock { hours }
import ./helpers/scenes { driver, end_route_of, finish_route, invited, open_town }
import ./main { play }

test "a driver enters their tank and hours, and then changes them" with scenarios, test_tabs {
  play(() => {
    tab = invited("ann", :driver).open_tab("/")
    tab.type("Tank size in liters", "900")
    tab.type("Start work", "06:00")
    tab.type("Finish by", "08:30")
    tab.click("Start my route")
    expect tab.is_visible("Those hours are over. It's 09:00 at the depot.")
    tab.type("Finish by", "15:00")
    tab.click("Start my route")
    expect tab.has_text(css("main > header"), "06:00–15:00 · 900 L tank")

    tab.click("Change tank or hours")
    tab.type("Tank size in liters", "1200")
    tab.click("Save")
    expect tab.has_text(css("main > header"), "06:00–15:00 · 1,200 L tank")
  })
}

type Ending = dispatcher | other_device | midnight

test "a dialog that was open on one route doesn't come back on the next" with scenarios, test_tabs {
  play(() => {
    (admin, ann) = (open_town(), driver("ann"))
    tab = ann.open_tab("/")
    tab.click("Change tank or hours")
    match each(Ending.dispatcher, Ending.other_device, Ending.midnight) {
      :dispatcher => end_route_of(admin, ann)
      :other_device => finish_route(ann)
      :midnight => move_clock(15h)
    }

    expect becomes_true(2m, () => tab.is_visible("Start my route"))
    tab.click("Start my route")
    expect tab.is_visible("Finish route") and not tab.is_visible("Tank and hours")
  })
}

test "only a driver has a route, and only one" with scenarios {
  play(() => {
    starting = Server.shifts.start(Shift { tank: 500, hours: hours("10:00", "12:00") })
    for other in [open_town(), invited("luigi")] {
      expect other.send(starting) fails e and e.message == "That's only for drivers."
    }

    expect driver("ann").send(starting) fails e and e.message.contains("already started")
  })
}
