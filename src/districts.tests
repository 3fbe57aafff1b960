import test_tabs { BrowserTab, css }
import server/scenarios { wait }
import ./helpers/scenes { harbor, market, new_district, open_town, saved_details, signed_in }
import ./main { play }

test "a dispatcher adds districts, and the table shows each direction" with scenarios, test_tabs {
  play(() => {
    tab = signed_in("admin").open_tab("/travel")
    expect tab.has_text(css(".empty"), "Add your first district")
    tab.click("Add a district")
    tab.type("Name", "Harbor")
    tab.type("Minutes between its stops", "4")
    tab.type("Minutes to Depot", "22")
    tab.type("Back from Depot", "20")
    tab.click("Save district")

    tab.click("Add a district")
    tab.type("Name", " harbor")
    tab.type("Minutes between its stops", "5")
    tab.type("Minutes to Depot", "10")
    tab.type("Minutes to Harbor", "-3")
    tab.click("Save district")
    expect tab.is_visible("Enter whole minutes, from 0 to 1,440.")
    tab.type("Minutes to Harbor", "15")
    tab.click("Save district")
    expect tab.is_visible("That name is already in use.")
    tab.type("Name", "Market")
    tab.click("Save district")

    expect tab.texts(css("td b")) == ["Depot", "Harbor", "Market"]
    expect tab.texts(css(".minutes")).join(" ") == "0 20 10 22 4 15 10 15 5"
  })
}

test "a dispatcher edits one district and removes another" with scenarios, test_tabs {
  play(() => {
    tab = open_town().open_tab("/travel")
    tab.click("Edit Hills")
    expect tab.value("Minutes to Harbor") == "37" and tab.value("Back from Harbor") == "35"
    tab.type("Name", "Heights")
    tab.type("Minutes to Depot", "45")
    tab.click("Save district")
    tab.click("Edit Market")
    tab.click("Remove")
    tab.click("Remove it")

    expect tab.texts(css("td b")) == ["Depot", "Harbor", "Heights"]
    expect tab.texts(css(".minutes")).join(" ") == "0 20 45 22 4 35 45 37 8"
  })
}

test "a form that's out of date can't leave a gap, or undo someone's change" with scenarios {
  play(() => {
    admin = open_town()
    expect admin.send(Server.districts.add(new_district("Docks", 4, [(9, 9)]))) fails e
      and e.message.contains("just added or removed a district")

    seen = saved_details(admin, harbor)
    _ = admin.send(Server.districts.update(harbor, Edit.of(seen, Details { ..seen, within: 6 })))
    late_change = Server.districts.update(harbor, Edit.of(seen, Details { ..seen, within: 7 }))
    expect admin.send(late_change) fails e and e.code == "changed_elsewhere"
    admin.send(Server.districts.remove(harbor))
    expect admin.send(late_change) fails e and e.message == "That district has been removed."
    expect admin.send(Server.districts.remove(depot)) fails e and e.kind is :invalid
  })
}

fn type_docks(tab: BrowserTab) {
  tab.click("Add a district")
  tab.type("Name", "Docks")
  tab.type("Minutes between its stops", "6")
  for (place, minutes) in [("Depot", 1), ("Harbor", 2), ("Market", 3), ("Hills", 4)] {
    tab.type("Minutes to {place}", "{minutes}")
  }
}

test "a new district's times aren't lost when someone removes another" with scenarios, test_tabs {
  play(() => {
    admin = open_town()
    tab = admin.open_tab("/travel")
    type_docks(tab)
    admin.send(Server.districts.remove(market))
    wait(2s)
    tab.click("Save district")
    expect tab.texts(css(".minutes")).join(" ") == "0 20 40 1 22 4 35 2 40 37 8 4 1 2 4 6"
  })
}

test "a district's form keeps what was typed, whichever districts come and go"
    with scenarios, test_tabs {
  set_time_limit(2m)
  play(() => {
    (admin, is_new) = (open_town(), each(true, false))
    tab = admin.open_tab("/travel")
    if is_new {
      type_docks(tab)
    } else {
      tab.click("Edit Hills")
      tab.type("Minutes to Depot", "1")
    }

    (gains_one, removed) =
      each<(Bool, Int?)>((true, none), (false, some(harbor)), (true, some(market)))
    if gains_one {
      _ = admin.send(Server.districts.add(new_district("Zoo", 9, [(9, 9), (9, 9), (9, 9), (9, 9)])))
    }

    if removed is some(id) { admin.send(Server.districts.remove(id)) }
    wait(2s)
    if gains_one and is_new { tab.type("Minutes to Zoo", "5") }

    // An edit's first press is stopped, to show what has changed.
    for _ in 0..if is_new { 1 } else { 2 } { tab.click("Save district") }
    name = if is_new { "Docks" } else { "Hills" }
    saved = admin.send(Server.districts.travel_times()).first_where(it => it.district.name == name)
    typed = if is_new { [1, 2, 3, 4, 5] } else { [1, 37, 30, 8, 9] }
    legs = saved?.details?.legs else panic("it wasn't saved")
    expect legs.all(leg => leg.there == typed[leg.other])
  })
}
