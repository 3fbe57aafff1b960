import test_tabs { css }
import server/scenarios { TestClient, becomes_true, move_clock }
import ../share/clock { hours }
import ./dispatch { end_route_of }
import ./districts { open_town }
import ./driving { finish_route }
import ./main { play }
import ./people { invited }
import ./route { Liters }

// Returns a driver who has started a route. A scene begins at 09:00.
pub fn driver(
  name: Str,
  tank: Liters = 1000,
  from: Str = "10:00",
  until: Str = "16:00",
) -> TestClient {
  client = invited(name, :driver)
  client.send(Server.shifts.start(Shift { tank, hours: hours(from, until) }))
  client
}

pub fn plan_of(client: TestClient) -> Plan {
  client.send(Server.shifts.today()).plan else panic("they have no route")
}

pub fn change_shift(client: TestClient, tank: Liters, from: Str, until: Str) {
  change = Edit.of(plan_of(client).shift, Shift { tank, hours: hours(from, until) })
  _ = client.send(Server.shifts.update(change))
}

test "a driver enters their tank and hours, and then changes them" with scenarios, test_tabs {
  play(() => {
    tab = invited("ann", :driver).open_tab("/")
    tab.type("Tank size in liters", "900")
    tab.type("Start work", "06:00")
    tab.type("Finish by", "08:30")
    tab.click("Start my route")
    expect tab.is_visible("Those hours are over. It's 09:00 at the depot.")
    tab.type("Finish by", "15:00")
    tab.click("Start my route")
    expect tab.has_text(css("main > header"), "06:00–15:00 · 900 L tank")

    tab.click("Change tank or hours")
    tab.type("Tank size in liters", "1200")
    tab.click("Save")
    expect tab.has_text(css("main > header"), "06:00–15:00 · 1,200 L tank")
  })
}

type Ending = dispatcher | other_device | midnight

test "a dialog that was open on one route doesn't come back on the next" with scenarios, test_tabs {
  play(() => {
    (admin, ann) = (open_town(), driver("ann"))
    tab = ann.open_tab("/")
    tab.click("Change tank or hours")
    match each(Ending.dispatcher, Ending.other_device, Ending.midnight) {
      :dispatcher => end_route_of(admin, ann)
      :other_device => finish_route(ann)
      :midnight => move_clock(15h)
    }

    expect becomes_true(2m, () => tab.is_visible("Start my route"))
    tab.click("Start my route")
    expect tab.is_visible("Finish route") and not tab.is_visible("Tank and hours")
  })
}

test "only a driver has a route, and only one" with scenarios {
  play(() => {
    starting = Server.shifts.start(Shift { tank: 500, hours: hours("10:00", "12:00") })
    for other in [open_town(), invited("luigi")] {
      expect other.send(starting) fails e and e.message == "That's only for drivers."
    }

    expect driver("ann").send(starting) fails e and e.message.contains("already started")
  })
}
