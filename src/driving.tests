import calls { Seen }
import test_tabs { css }
import server/scenarios { wait }
import ./board { take_offer }
import ./districts { harbor, hills, market, open_town }
import ./drums { first_drum, post_drum }
import ./main { play }
import ./restaurants { move_to, restaurant }
import ./shifts { driver, plan_of }

test "a driver sets off, collects, finishes and goes out again with an empty tank"
    with scenarios, test_tabs {
  play(() => {
    (_, luigi, ann) = (open_town(), restaurant("luigi", harbor), driver("ann", from: "08:00"))
    take_offer(ann, post_drum(luigi, 600))
    _ = post_drum(luigi, 500)
    tab = ann.open_tab("/")
    tab.click("Set off for 600 L at luigi")
    wait(12m)
    expect tab.is_visible("On the way") and tab.texts(css(".stops time")) == ["09:20", "09:52"]

    tab.click("Mark collected: 600 L at luigi")
    tab.click("Yes, it's in the tank")
    expect tab.texts(css(".done h3")) == ["luigi · 600 L"]
    expect tab.texts(css(".stops time")) == ["09:34"]
    expect tab.is_visible("52 min") and tab.count(css(".offer")) == 0

    tab.click("Finish route")
    tab.click("Yes, I'm back")
    expect tab.value("Tank size in liters") == "1000"
    tab.click("Start my route")
    expect tab.texts(css(".deal")) == ["500 L for +52 min"]
  })
}

test "a driver gets no head start once they undo setting off, or drop that stop"
    with scenarios, test_tabs {
  play(() => {
    (_, ann) = (open_town(), driver("ann", from: "08:00"))
    (near, far) =
      (post_drum(restaurant("wong", harbor), 50), post_drum(restaurant("luigi", hills), 200))
    for drum in [copy near, far] { take_offer(ann, drum) }
    ann.send(Server.driving.set_off(near))
    wait(15m)
    tab = ann.open_tab("/")
    tab.click(each("I haven't left", "Release 50 L at wong"))
    expect tab.texts(css(".stops time"))[0] == "09:15" and not tab.is_visible("On the way")
  })
}

test "a drum is collected once, by its own driver, in any order" with scenarios {
  play(() => {
    (_, luigi, ann) = (open_town(), restaurant("luigi", hills), driver("ann"))
    (near, far) = (post_drum(restaurant("wong", harbor), 50), post_drum(luigi, 200))
    for drum in [copy near, copy far] { take_offer(ann, drum) }
    withdrawal = Server.drums.withdraw(Seen.of(first_drum(luigi)))
    expect driver("bo").send(Server.driving.collect(far)) fails e and e.kind is :not_found
    expect ann.send(Server.driving.set_off(far)) fails e and e.message.contains("next stop")
    expect ann.send(Server.driving.finish()) fails e and e.message.contains("stops ahead")

    ann.send(Server.driving.set_off(near))
    ann.send(Server.driving.collect(far))
    expect plan_of(ann).ahead[0].drive_minutes == 37 and plan_of(ann).progress is :parked
    expect ann.send(Server.driving.collect(far)) fails e and e.kind is :not_found
    expect ann.send(Server.board.release(far)) fails e and e.kind is :not_found
    expect luigi.send(withdrawal) fails e and e.message == "That drum is no longer on the board."
  })
}

test "a district isn't removed while a route has been through it" with scenarios {
  play(() => {
    (admin, luigi, ann) = (open_town(), restaurant("luigi", harbor), driver("ann"))
    drum = post_drum(luigi, 200)
    take_offer(ann, drum)
    ann.send(Server.driving.collect(drum))
    move_to(luigi, market)
    expect admin.send(Server.districts.remove(harbor)) fails e and e.message.contains("route")
    ann.send(Server.driving.finish())
    admin.send(Server.districts.remove(harbor))
  })
}
