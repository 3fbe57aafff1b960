import test_tabs { css }
import server/scenarios { becomes_true, kill, start, wait }
import ./board
import ./dispatch
import ./helpers/scenes {
  collect_from, driver, end_route_of, harbor, has_route, id_of, news_of, open_town, plan_of,
  post_drum, restaurant, set_up_depot, take_offer, withdraw_drum,
}
import ./main { play }
import ./people
import ./town { Settings }

test "a driver is told when a restaurant withdraws one of their stops" with scenarios, test_tabs {
  play(() => {
    (_, luigi, ann) = (open_town(), restaurant("luigi", harbor), driver("ann"))
    drum = post_drum(luigi, 200)
    take_offer(ann, drum)
    tab = ann.open_tab("/")
    withdraw_drum(luigi, drum)
    expect becomes_true(
      5s,
      () => tab.is_visible("200 L at luigi is off your route. It was withdrawn."),
    )
    expect news_of(driver("bo")).is_empty()
    tab.click("Got it")
    expect tab.count(css(".alert, .stops")) == 0
  })
}

test "a driver who takes a drum again is no longer told that it's off their route" with scenarios {
  play(() => {
    (admin, drum) = (open_town(), post_drum(restaurant("luigi", harbor), 200))
    ann = driver("ann")
    take_offer(ann, drum)
    admin.send(Server.dispatch.release(plan_of(ann).driver_id, drum))
    take_offer(ann, drum)
    expect news_of(ann).is_empty()
  })
}

test "a driver whose route is ended for them is told to empty the tank" with scenarios {
  play(() => {
    (admin, ann) = (open_town(), driver("ann"))
    collect_from(restaurant("luigi", harbor), ann, 700)
    end_route_of(admin, ann)
    expect news_of(ann)
      == ["Your route ended with 700 L in the tank. Empty it before you start another."]
  })
}

test "what's left on a route is offered again at the depot's midnight, even after an outage"
    with scenarios {
  set_time_limit(2m)
  play(() => {
    admin = open_town()
    set_up_depot(admin, Settings { zone: "Pacific/Auckland" })

    // It's 22:00 there.
    ann = driver("ann", until: "23:59")
    drum = post_drum(restaurant("luigi", harbor), 200, until: "23:59")
    take_offer(ann, drum)
    wait(119m)
    expect plan_of(ann).liters == 200

    is_down = each(false, true)
    if is_down { kill() }
    wait(2m)
    if is_down { start([]) }
    expect becomes_true(5s, () => not has_route(ann))
    expect news_of(ann)[0].ends_with("It wasn't collected by midnight.")
    take_offer(driver("bo"), drum)
  })
}

test "a driver who leaves frees their drums, and a restaurant takes its own away" with scenarios {
  play(() => {
    (admin, drum) = (open_town(), post_drum(restaurant("luigi", harbor), 200))
    (ann, bo, is_disabled) = (driver("ann"), driver("bo"), each(false, true))
    take_offer(ann, drum)
    admin.send(Server.people.set_role(id_of(admin, "ann"), :driver))
    expect plan_of(ann).liters == 200

    for name in ["ann", "luigi"] {
      id = id_of(admin, name)
      admin.send(
        if is_disabled {
          Server.people.set_disabled(id, true)
        } else {
          Server.people.set_role(id, :dispatcher)
        }
      )
      if name == "ann" { take_offer(bo, drum) }
    }

    expect plan_of(bo).ahead.is_empty() and bo.send(Server.board.mine()).listings.is_empty()
  })
}
