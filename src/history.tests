import calls { Edit }
import test_tabs { BrowserTab, css }
import server/scenarios { becomes_true, move_clock, wait }
import ../share/clock { hours }
import ./driving
import ./helpers/openings { ann_and_luigi, Cast }
import ./helpers/scenes {
  change_shift, collect_from, driver, harbor, has_route, id_of, liters_listed, market, open_town,
  post_drum, profile, restaurant, set_up_depot, signed_in, take_offer,
}
import ./helpers/screens { check_searches, hide_column, search }
import ./main { play }
import ./people
import ./restaurants
import ./route { Liters, Shift }
import ./shifts
import ./town { Settings }

test "each person sees their own collections, by the depot's months" with scenarios, test_tabs {
  play(() => {
    (admin, luigi, wong) = (open_town(), restaurant("luigi", harbor), restaurant("wong", market))

    // There it's 23:00 on the last day of February.
    set_up_depot(admin, Settings { zone: "Pacific/Honolulu" })
    collect_from(wong, driver("ann", until: "23:59"), 40)
    wait(2h)
    (bo, cy) = (driver("bo"), driver("cy"))
    collect_from(luigi, bo, 900)
    wait(5m)
    collect_from(wong, cy, 300)
    expect liters_listed(luigi) == [900] and liters_listed(cy) == [300]

    tab = admin.open_tab("/collected")
    expect tab.texts(css(".stats dd")) == ["1,200 L", "2"]
    expect tab.texts(css("td"))
      == ["Mar 1, 01:05", "wong", "cy", "300", "Mar 1, 01:00", "luigi", "bo", "900"]
    tab.type("Search", "wong")
    wait(1s)
    expect tab.texts(css(".stats dd")) == ["300 L", "1"]
    tab.click("February 2027")
    expect tab.texts(css("td")) == ["Feb 28, 23:00", "wong", "ann", "40"]
    tab.visit("/dispatch")
    expect tab.texts(css(".stats dd"))[4] == "1,200 L"
  })
}

test "the record has a restaurant's present name, and a former driver keeps theirs"
    with scenarios, test_tabs {
  play(() => {
    (Cast { admin, ann, .. }, rosa) = (ann_and_luigi(), restaurant("rosa", market))
    wait(20m)
    collect_from(rosa, ann, 300)
    renaming = Edit.of(some(profile("rosa", market)), some(profile("Corn Grill", market)))
    _ = rosa.send(Server.restaurants.save(renaming))
    admin.send(Server.people.set_role(id_of(admin, "ann"), :restaurant))
    for client in [admin, ann] {
      expect client.open_tab("/collected").texts(css("td"))
        == ["Mar 1, 09:20", "Corn Grill", "ann", "300"]
    }
  })
}

// ## Searching and sorting

fn totals_for(tab: BrowserTab, typed: Str) -> Text {
  search(tab, typed)
  tab.texts(css(".stats dd")).join(" in ")
}

fn times_shown(tab: BrowserTab) -> List<Text> { tab.texts(css("td:first-child")) }

// Ann starts a route first, if midnight has ended hers.
fn collect_after(later: Duration, name: Str, pumped: Liters, posted: Liters? = none) {
  move_clock(later)
  ann = signed_in("ann")
  if later > 12h {
    expect becomes_true(2m, () => not has_route(ann))
    ann.send(Server.shifts.start(Shift { tank: 2000, hours: hours("08:00", "16:00") }))
  }

  drum = post_drum(signed_in(name), posted else pumped)
  take_offer(ann, drum)
  ann.send(Server.driving.collect(drum, pumped))
}

test "the record's When is searched and sorted as it's shown" with scenarios, test_tabs {
  set_time_limit(2m)
  play(() => {
    _ = (open_town(), restaurant("luigi", harbor), driver("ann"))
    for (later, liters) in [(30m, 100), (1h, 200), (23h, 400), (24h * 18, 500)] {
      collect_after(later, "luigi", liters)
    }

    tab = signed_in("admin").open_tab("/collected")
    expect ["Mar 1", "Mar 2", "Mar 20", "09:30", "luigi", "Mar 7", "2027"].map(
      typed => totals_for(tab, typed)
    )
      == [
        "300 L in 2", "400 L in 1", "500 L in 1", "1,000 L in 3", "1,200 L in 4", "0 L in 0",
        "0 L in 0",
      ]

    search(tab, "")
    oldest_first: List<Text> = ["Mar 1, 09:30", "Mar 1, 10:30", "Mar 2, 09:30", "Mar 20, 09:30"]
    tab.click("When")
    expect times_shown(tab) == oldest_first
    tab.click("When")
    expect times_shown(tab) == oldest_first.reversed()
  })
}

// A name here has a day in it, and several days, times and liters have each other's digits.
fn open_record() -> BrowserTab {
  _ = (open_town(), restaurant("luigi", harbor), restaurant("Bar May 5", market), driver("ann"))
  collect_after(12m, "luigi", 200)
  collect_after(24h, "bar-may-5", 170, posted: 1210)
  collect_after(1h, "luigi", 1000)
  collect_after(24h * 10, "luigi", 21)
  collect_after(24h * 9 - 1h, "bar-may-5", 2)
  signed_in("admin").open_tab("/collected")
}

test "a search of the record finds just the rows that show it, whichever columns are hidden"
    with scenarios, test_tabs {
  set_time_limit(5m)
  play(() => {
    tab = open_record()
    check_searches(tab)
    hide_column(tab, each("Restaurant", "Driver", "Liters"))
    check_searches(tab)
  })
}

test "a search for any day finds just that day's rows" with scenarios, test_tabs {
  set_time_limit(5m)
  play(() => {
    tab = open_record()
    all = times_shown(tab)
    for day in 1..=31 {
      search(tab, "Mar {day}")
      expect times_shown(tab) == all.filter(it => it.starts_with("Mar {day},"))
    }

    for (typed, totals) in [
      ("  mar  2, ", "1,170 L in 2"),
      ("Mar 2, 10:12", "1,000 L in 1"),
      ("luigi Mar 2", "1,000 L in 1"),
      ("May 5", "0 L in 0"),
      ("Bar May 5", "172 L in 2"),
    ] {
      expect (typed, totals_for(tab, typed)) == (typed, totals)
    }
  })
}

test "a filter still holds on a day that it has no rows for" with scenarios, test_tabs {
  set_time_limit(2m)
  play(() => {
    tab = open_record()
    tab.click("Filter by Restaurant")
    tab.click(css("label", showing: "Bar May 5"))
    tab.press("escape")
    expect ["Mar 2", "Mar 1", ""].map(typed => totals_for(tab, typed))
      == ["170 L in 1", "0 L in 0", "172 L in 2"]

    search(tab, "Mar 7")
    expect not tab.is_visible("Nothing was collected in this month.")
    tab.click("Clear filters")
    expect times_shown(tab).size == 5
  })
}

test "the waiting drums and the record are sorted by their liters as numbers"
    with scenarios, test_tabs {
  play(() => {
    Cast { admin, ann, luigi } = ann_and_luigi()
    change_shift(ann, 2000, "08:00", "16:00")
    posted = [200, 1000, 90].map(liters => post_drum(luigi, liters))
    tab = admin.open_tab("/")
    tab.click("Liters")
    expect tab.texts(css("td:nth-child(3)")) == ["90", "200", "1000"]

    for i, pumped in [70, 1000, 90] {
      take_offer(ann, posted[i])
      ann.send(Server.driving.collect(posted[i], pumped))
    }

    tab.visit("/collected")
    fewest_first: List<Text> = ["70 posted as 200 L", "90", "1000"]
    tab.click("Liters")
    expect tab.texts(css("td:last-child")) == fewest_first
    tab.click("Liters")
    expect tab.texts(css("td:last-child")) == fewest_first.reversed()
  })
}
