// Presses on a screen that shows an earlier drive or route. The numbered cases are the ticket's.
import test_tabs { BrowserTab, css }
import server/scenarios { TestClient, becomes_true, wait }
import ./board { take_offer }
import ./districts { harbor, market, open_town }
import ./driving
import ./drums { post_drum }
import ./history { collect_from }
import ./main { play }
import ./restaurants { restaurant }
import ./shifts { driver, plan_of }
import ./unloading { offer_of }

const drive_is_over =
  "You're no longer on the drive that this screen showed, so nothing was undone."

const route_is_over = "The route that this screen showed has already ended, so nothing was changed."

fn is_told_once_online(tab: BrowserTab, message: Str) -> Bool {
  tab.set_network(:ok)
  becomes_true(10s, () => tab.is_visible(message))
}

// Presses those buttons on a screen that's up to date.
fn press(client: TestClient, buttons: [Str]) {
  tab = client.open_tab("/")
  for button in buttons { tab.click(button) }
  tab.close()
}

test "case 4: an old \"I haven't left\" doesn't cancel the next drive" with scenarios, test_tabs {
  set_time_limit(2m)
  play(() => {
    (_, luigi, ann) = (open_town(), restaurant("luigi", harbor), driver("ann", from: "08:00"))
    wait(30m)
    first = post_drum(restaurant("rosa", market), 300, until: "09:55")
    second = post_drum(luigi, 200)
    for drum in [copy first, copy second] { take_offer(ann, drum) }
    ann.send(Server.driving.set_off(first))
    stale = ann.open_tab("/", browser: "second")
    stale.set_network(:offline)
    wait(20m)
    ann.send(Server.driving.collect(first, 300))
    ann.send(Server.driving.set_off(second))
    wait(12m)
    third = post_drum(restaurant("wong", market), 100, until: "10:20")

    stale.click("I haven't left")
    expect is_told_once_online(stale, drive_is_over)
    expect luigi.open_tab("/").is_visible("ann is on the way, due at 10:04")
    expect ann.send(Server.board.mine()).listings.is_empty()

    press(ann, ["I haven't left"])
    expect offer_of(ann, third).starts_with("+15 at 10:07")
  })
}

test "case 5: an old \"Yes, I'm back\" doesn't end the next route, whether or not it was offline"
    with scenarios, test_tabs {
  set_time_limit(2m)
  play(() => {
    (_, luigi, ann) = (open_town(), restaurant("luigi", harbor), driver("ann", from: "08:00"))
    wait(29m)
    stale = ann.open_tab("/", browser: "second")
    stale.click("Finish route")
    if each(true, false) { stale.set_network(:offline) }
    press(ann, ["Finish route", "Yes, I'm back", "Start my route"])
    wait(1m)
    collect_from(luigi, ann, 900)
    wait(2s)

    stale.click("Yes, I'm back")
    expect is_told_once_online(stale, route_is_over)
    expect plan_of(ann).liters_aboard == 900

    press(ann, ["Finish route", "Yes, I'm back"])
    expect ann.send(Server.shifts.today()).plan is none
  })
}
