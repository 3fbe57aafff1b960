// A drum that its driver has arrived for, and may be pumping.
import calls { Seen }
import test_tabs { css }
import server/scenarios { becomes_true, move_clock, wait }
import ./board
import ./dispatch
import ./driving
import ./drums
import ./helpers/openings { ann_and_luigi, Cast, Morning, two_loads }
import ./helpers/scenes {
  driver, end_route_of, first_drum, first_wins, harbor, has_route, id_of, liters_listed, market,
  news_of, offer_of, plan_of, post_drum, restaurant, route_of, signed_in, withdraw_drum,
}
import ./helpers/screens { press }
import ./main { play }
import ./news
import ./people

// Ann has taken 800 L at Luigi's, and has set off for it. Returns that drum too.
fn to_luigis() -> (Cast, Text) {
  cast = ann_and_luigi()
  drum = cast.take_at_luigis(800)
  cast.ann.send(Server.driving.set_off(drum))
  (cast, drum)
}

// ## Keeping it on the route

const she_is_there = "ann is at the door for that drum, so it stays on their route."

test "a drum that's being pumped isn't withdrawn or released, even from an old screen"
    with scenarios, test_tabs {
  set_time_limit(2m)
  play(() => {
    (Cast { admin, ann, luigi }, drum) = to_luigis()
    bo = driver("bo", from: "08:00")
    wait(10m)
    (kitchen, office) = (luigi.open_tab("/"), admin.open_tab("/"))
    if each(false, true) {
      for tab in [copy kitchen, copy office] { tab.set_network(:offline) }
    }

    wait(10m)
    ann.send(Server.driving.arrive(drum))
    second = post_drum(restaurant("rosa", market), 900)
    wait(10m)
    for (tab, question, answer) in [
      (kitchen, "Withdraw 800 L", "Withdraw it"),
      (office, "Release 800 L at luigi", "Release it"),
    ] {
      tab.click(question)
      tab.click(answer)
      tab.set_network(:ok)
      expect becomes_true(10s, () => tab.is_visible(she_is_there))
    }

    expect bo.send(Server.board.mine()).listings.map(it => it.quote.pickup.liters) == [900]
    ann.send(Server.driving.collect(drum, 800))
    expect liters_listed(admin) == [800] and news_of(ann) == []
    expect offer_of(ann, second) == "+51 at 10:22, unloading at 09:52, back by 10:43"
  })
}

// Ann says at 09:20 that she has arrived for the first of two drums at Luigi's. Returns that drum,
// and the other.
fn at_two_drums() -> (Cast, Text, Text) {
  cast = ann_and_luigi()
  for liters in [300, 200] { _ = cast.take_at_luigis(liters) }
  wait(20m)
  ids = plan_of(cast.ann).ahead.map(it => it.id)
  cast.ann.send(Server.driving.arrive(ids[0]))
  (cast, ids[0], ids[1])
}

test "only the drum that a driver has arrived for is kept, and only until she gives a place"
    with scenarios {
  play(() => {
    (Cast { admin, ann, luigi }, drum, other) = at_two_drums()
    if each(false, true) {
      admin.send(Server.dispatch.release(plan_of(ann).driver_id, other))
    } else {
      withdraw_drum(luigi, other)
    }

    expect plan_of(ann).progress is :arrived(_) and plan_of(ann).ahead.map(it => it.id) == [drum]
    expect withdraw_drum(luigi, drum) fails e and e.message == she_is_there

    ann.send(Server.driving.give_place(harbor))
    withdraw_drum(luigi, drum)
    expect plan_of(ann).ahead.is_empty()
    expect news_of(ann).map(it => it.contains("pumped")) == [false, false]
  })
}

test "a driver can release the drum that she has arrived for, and is then planned from there"
    with scenarios {
  play(() => {
    (Cast { ann, luigi, .. }, drum, _) = at_two_drums()
    ann.send(Server.board.release(drum))
    expect luigi.send(Server.drums.mine()).any(it => it.drum.id == drum and it.drum.driver is none)
    expect plan_of(ann).planned_from == "Harbor" and news_of(ann) == []
  })
}

test "of arriving for a drum and taking it away at the same moment, just one counts"
    with scenarios {
  set_time_limit(2m)
  play(() => {
    (Cast { admin, ann, luigi }, drum) = to_luigis()
    taking_away = if each(false, true) {
      admin.new_call(Server.dispatch.release(plan_of(ann).driver_id, drum))
    } else {
      luigi.new_call(Server.drums.withdraw(Seen.of(first_drum(luigi))))
    }

    has_arrived = first_wins(ann.new_call(Server.driving.arrive(drum)), taking_away)
    expect plan_of(ann).ahead.size == if has_arrived { 1 } else { 0 }
  })
}

// ## Losing it all the same

const oil_warning = "Any oil pumped from it is in no record, and isn't counted in your tank."

test "a driver whose route is ended is told of the oil only if she had arrived"
    with scenarios, test_tabs {
  play(() => {
    (Cast { admin, ann, luigi }, drum) = to_luigis()
    has_arrived = each(false, true)
    wait(20m)
    if has_arrived { ann.send(Server.driving.arrive(drum)) }
    wait(10m)
    end_route_of(admin, ann)
    expect first_drum(luigi).driver is none and liters_listed(admin) == []
    told = "800 L at luigi is off your route. A dispatcher ended the route."
    expect ann.open_tab("/").texts(css(".news span"))
      == [if has_arrived { "{told} {oil_warning}" } else { told }]
  })
}

test "a driver is told of the oil if its restaurant is disabled, and goes on from its district"
    with scenarios {
  play(() => {
    (Cast { admin, ann, .. }, drum) = to_luigis()
    wait(20m)
    ann.send(Server.driving.arrive(drum))
    wait(10m)
    admin.send(Server.people.set_disabled(id_of(admin, "luigi"), true))
    expect news_of(ann) == ["800 L at luigi is off your route. It was withdrawn. {oil_warning}"]
    expect plan_of(ann).planned_from == "Harbor" and not plan_of(ann).is_between_places
  })
}

type Upheaval = midnight | route_ended | disabled(name: Text) | made_dispatcher(name: Text)

test "whatever takes both of her drums, she's told of the oil in just the one that she was at"
    with scenarios {
  set_time_limit(2m)
  play(() => {
    (Cast { admin, ann, .. }, drum, other) = at_two_drums()
    upheaval = each<Upheaval>(
      :midnight,
      :route_ended,
      :disabled("luigi"),
      :disabled("ann"),
      :made_dispatcher("luigi"),
      :made_dispatcher("ann"),
    )

    match upheaval {
      :midnight => {
        move_clock(15h)
        expect becomes_true(2m, () => not has_route(ann))
      }
      :route_ended => end_route_of(admin, ann)
      :disabled(name) => admin.send(Server.people.set_disabled(id_of(admin, name), true))
      :made_dispatcher(name) => admin.send(Server.people.set_role(id_of(admin, name), :dispatcher))
    }

    // Only a driver who can sign in is shown news.
    admin.send(Server.people.set_disabled(id_of(admin, "ann"), false))
    admin.send(Server.people.set_role(id_of(admin, "ann"), :driver))
    told = signed_in("ann").send(Server.news.mine())
    expect told.map(it => (it.id, it.text.ends_with(oil_warning))).sorted()
      == [(drum, true), (other, false)].sorted()
  })
}

// ## The dispatcher's card

test "the dispatcher's card shows which drum a driver is at the door for, while she's there"
    with scenarios, test_tabs {
  play(() => {
    (Cast { admin, ann, .. }, _, _) = at_two_drums()
    tab = admin.open_tab("/")
    expect tab.texts(css(".route li .status")) == ["ann is at the door"]
    expect tab.texts(css(".route li")).map(it => it.contains("ann is at")) == [true, false]

    ann.send(Server.driving.give_place(harbor))
    ann.send(Server.driving.set_off(plan_of(ann).ahead[0].id))
    expect becomes_true(5s, () => tab.count(css(".route li .status")) == 0)
  })
}

test "a driver who has arrived for an unloading is at no door, and the drum after it can be released"
    with scenarios, test_tabs {
  play(() => {
    Morning { admin, ann, rosa, first, .. } = two_loads()
    wait(30m)
    ann.send(Server.driving.collect(first, 800))
    wait(22m)
    press(ann, ["I've arrived for the unloading"])
    office = admin.open_tab("/")
    expect office.count(css(".route li")) == 2 and office.count(css(".route li .status")) == 0
    expect rosa.open_tab("/").texts(css(".drum .status")) == ["ann is coming at about 10:22"]

    office.click("Release 300 L at rosa")
    office.click("Release it")
    expect news_of(ann) == ["300 L at rosa is off your route. A dispatcher released it."]
    tab = ann.open_tab("/")
    expect tab.is_visible("Not needed")
    expect tab.texts(css(".leg"))[0] == "Arrived at 09:52 · leaving at 10:12"
    expect route_of(ann) == "72 min, back by 10:12"
  })
}

// ## The restaurant's screen

test "a restaurant reads that a driver is here for one drum, and still coming for the other"
    with scenarios, test_tabs {
  play(() => {
    (Cast { luigi, .. }, _, _) = at_two_drums()
    tab = luigi.open_tab("/")
    expect tab.texts(css(".drum h3, .drum .status"))
      == ["300 L", "ann is coming at about 09:30", "200 L", "ann is here"]
    for (liters, is_told) in [(300, true), (200, false)] {
      tab.click("Withdraw {liters} L")
      expect tab.is_visible("Withdraw this {liters} L drum?")
      expect tab.is_visible("ann will be told not to come.") == is_told
      tab.click("Cancel")
    }
  })
}
