import test_tabs { BrowserTab, css }
import server/scenarios
import ./dispatch
import ./districts
import ./helpers/scenes {
  driver, harbor, hills, id_of, invited, market, move_to, open_town, post_drum, restaurant,
  signed_in, take_offer,
}
import ./main { play }
import ./people

test "a restaurant fills in its details, once there are districts" with scenarios, test_tabs {
  play(() => {
    tab = invited("luigi").open_tab("/restaurant")
    expect tab.has_text(css(".empty"), "hasn't added any districts")
    _ = open_town()
    tab.reload()
    expect tab.texts(css("option")) == ["Choose…", "Harbor", "Market", "Hills"]
    tab.type("Restaurant's name", "Luigi's")
    tab.type("District", "Market")
    tab.type("Street address", "4 Corn Row")
    tab.click("Save details")
    tab.reload()
    expect tab.value("Street address") == "4 Corn Row" and tab.value("District") == "2"
  })
}

test "a restaurant is always in a district that exists" with scenarios {
  play(() => {
    (admin, luigi) = (open_town(), restaurant("luigi", harbor))
    for district in [town.depot, 99] {
      expect move_to(luigi, district) fails e and e.field == "district"
    }

    expect admin.send(Server.districts.remove(harbor)) fails e
      and e.message == "That district can't be removed, since luigi is in it."
  })
}

test "a restaurant that has left doesn't keep its district from being removed" with scenarios {
  play(() => {
    (admin, _) = (open_town(), restaurant("luigi", harbor))
    id = id_of(admin, "luigi")
    admin.send(each(Server.people.set_disabled(id, true), Server.people.set_role(id, :driver)))
    admin.send(Server.districts.remove(harbor))
  })
}

test "a restaurant that comes back to find its district gone chooses another"
    with scenarios, test_tabs {
  play(() => {
    (admin, luigi) = (open_town(), restaurant("luigi", harbor))
    admin.send(Server.people.set_role(id_of(admin, "luigi"), :driver))
    admin.send(Server.districts.remove(harbor))
    admin.send(Server.people.set_role(id_of(admin, "luigi"), :restaurant))
    admin.send(Server.districts.remove(harbor))  // as from a screen that's out of date
    expect post_drum(luigi, 50) fails e and e.message.starts_with("Your district has been removed.")

    tab = luigi.open_tab("/restaurant")
    tab.click("Save details")
    expect tab.is_visible("Choose one of the districts on the list.")
    tab.type("District", "Market")
    tab.click("Save details")
    _ = post_drum(luigi, 50)
    expect admin.send(Server.dispatch.overview()).waiting[0].pickup.district == "Market"
  })
}

type Place = Int where harbor <= it <= hills
type Step = disable | enable | make_driver | make_restaurant | post | move(Place) | remove(Place)
type Steps = List<Step> where it.size <= 8

test "a district can be removed just when nobody can post a drum in it" (steps: Steps)
    with scenarios {
  set_time_limit(2m)
  play(() => {
    admin = open_town()
    var luigi = restaurant("luigi", harbor)
    id = id_of(admin, "luigi")
    var places: List<Int> = [harbor, market, hills], home = harbor, drums = 0
    var is_enabled = true, is_restaurant = true

    // Each run ends by emptying the town while Luigi is away, and then bringing Luigi back.
    ending: List<Step> = [
      :disable,
      :remove(harbor),
      :remove(market),
      :remove(hills),
      :enable,
      :make_restaurant,
      :post,
    ]
    for step in steps + ending {
      is_there = is_enabled and is_restaurant
      match step {
        :disable | :enable => {
          is_enabled = step is :enable
          admin.send(Server.people.set_disabled(id, not is_enabled))
          if is_enabled { luigi = signed_in("luigi") }
        }
        :make_driver | :make_restaurant => {
          is_restaurant = step is :make_restaurant
          admin.send(Server.people.set_role(id, if is_restaurant { :restaurant } else { :driver }))
        }
        :post => if is_there and places.has(home) {
          _ = post_drum(luigi, 50)
          drums += 1
        } else if is_there {
          expect post_drum(luigi, 50) fails e and e.kind is :invalid
        }
        :move(place) => if is_there and drums == 0 and places.has(place) {
          move_to(luigi, place)
          home = place
        }
        :remove(place) => if is_there and place == home and places.has(place) {
          expect admin.send(Server.districts.remove(place)) fails e and e.kind is :invalid
        } else {
          admin.send(Server.districts.remove(place))
          places.retain(it => it != place)
        }
      }

      if not (is_enabled and is_restaurant) { drums = 0 }
      expect admin.send(Server.dispatch.overview()).waiting.size == drums
    }
  })
}

// ## Directions

// Luigi saves those directions, and Ann takes his drum. Returns her screen.
fn read_by_driver(directions: Str) -> BrowserTab {
  (_, luigi, ann) = (open_town(), restaurant("luigi", harbor), driver("ann"))
  form = luigi.open_tab("/restaurant")
  form.type("How to find the back door (optional)", directions)
  form.click("Save details")
  form.close()
  take_offer(ann, post_drum(luigi, 200))
  ann.open_tab("/")
}

// The address above them takes one line.
fn lines_of_directions(tab: BrowserTab, width: Int) -> F64 {
  tab.resize(width, 800)
  expect not tab.overflows_horizontally(css("html, .directions"))
  boxes = tab.bounding_boxes(css(".directions p"))
  (boxes[1].height / boxes[0].height).round()
}

test "a driver reads directions on the lines that they were entered on" with scenarios, test_tabs {
  set_time_limit(2m)
  play(() => {
    tab = read_by_driver("1. Green gate, code 4412\n2. Second door on the left")
    expect [390, 1280].map(width => lines_of_directions(tab, width)) == [2.0, 2.0]
  })
}

test "a line of 150 characters wraps, with spaces or without" with scenarios, test_tabs {
  set_time_limit(2m)
  play(() => {
    tab = read_by_driver(each("past the bins, ", "0123456789abcde").repeat(10))
    expect lines_of_directions(tab, 390) >= 4.0 and lines_of_directions(tab, 1280) >= 2.0
  })
}

test "directions take as many lines as were entered, at any width" with scenarios, test_tabs {
  set_time_limit(2m)
  play(() => {
    // Each kind of line follows each other. None is long enough to wrap.
    kinds: List<Text> = ["", "4412", "  2. Left"]
    lines = kinds.flat_map(first => kinds.flat_map(second => [first, second]))
    tab = read_by_driver("Gate\n{lines.join("\n")}\nRing")
    for width in [320, 390, 1280] {
      expect lines_of_directions(tab, width) == F64(lines.size + 2)
    }
  })
}
