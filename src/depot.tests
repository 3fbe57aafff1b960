import test_tabs { css }
import server/scenarios
import ./helpers/scenes { driver, set_up_depot, signed_in }
import ./main { play }

test "a dispatcher sets the depot's clock and the loading time" with scenarios, test_tabs {
  play(() => {
    admin = signed_in("admin")
    tab = admin.open_tab("/travel")
    expect tab.has_text(css("#depot"), "It's 09:00 at the depot")
    tab.type("Time zone", "Atlantis")
    tab.click("Save settings")
    expect tab.is_visible("Choose a time zone from the list, such as Europe/Berlin.")

    tab.type("Time zone", "honol")
    tab.click("Pacific/Honolulu")
    tab.type("Minutes to load a drum", "7")
    tab.click("Save settings")
    expect tab.has_text(css("#depot"), "It's 23:00 at the depot")
    expect "{admin.send(Server.depot.time_now()).date}" == "2027-02-28"
    expect admin.send(Server.depot.settings()).loading_minutes == 7
  })
}

test "the clock can't be moved under a driver's route" with scenarios {
  play(() => {
    (admin, _) = (signed_in("admin"), driver("ann"))
    expect set_up_depot(admin, Settings { zone: "Asia/Tokyo" }) fails e and e.field == "zone"
  })
}

test "a dispatcher sets the unloading time, from 0 to 120 minutes" with scenarios, test_tabs {
  play(() => {
    (admin, minutes) = (signed_in("admin"), each(0, 120))
    tab = admin.open_tab("/travel")
    expect tab.value("Minutes to unload") == "20"
    tab.type("Minutes to unload", if minutes == 0 { "-1" } else { "121" })
    tab.click("Save settings")
    expect tab.is_visible("Enter whole minutes, from 0 to 120.")

    tab.type("Minutes to unload", "{minutes}")
    tab.click("Save settings")
    expect admin.send(Server.depot.settings()) == Settings { unloading_minutes: minutes }
  })
}
