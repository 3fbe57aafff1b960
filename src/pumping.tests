// The liters that were really pumped, through the server and the page.
import test_tabs { BrowserTab, css }
import server/scenarios { TestClient, becomes_true, kill, start, wait }
import ./board
import ./driving
import ./helpers/openings { ann_and_luigi, Cast, Morning, two_loads }
import ./helpers/scenes {
  driver, end_route_of, first_wins, harbor, liters_listed, market, news_of, offer_of, open_town,
  plan_of, post_drum, quote_for, restaurant, route_of, take_offer,
}
import ./main { play }
import ./route { Liters }

// Ann has taken Luigi's drum, and it's 09:30. Returns that drum too.
fn at_luigis(posted: Liters = 200) -> (Cast, Text) {
  cast = ann_and_luigi()
  drum = cast.take_at_luigis(posted)
  wait(30m)
  (cast, drum)
}

// ## Entering them

const box = "Liters pumped"
const yes = "Yes, it's in the tank"

fn enter(tab: BrowserTab, typed: Str) {
  tab.type(box, typed)
  tab.click(yes)
}

test "a right guess takes two presses, and on a phone no scrolling or keyboard"
    with scenarios, test_tabs {
  set_time_limit(2m)
  play(() => {
    (Cast { ann, luigi, .. }, _) = at_luigis()
    tab = ann.open_tab("/")
    tab.resize(320, 568)
    tab.click("Mark collected: 200 L at luigi")
    button = tab.bounding_box(yes)
    expect tab.value(box) == "200" and tab.is_focused(yes)
    expect button.y >= 0.0 and button.y + button.height <= 568.0
    tab.click(yes)
    expect liters_listed(luigi) == [200] and tab.texts(css(".stats dd"))[2] == "200 L"
  })
}

test "what's entered is recorded once, even if the reply is lost" with scenarios, test_tabs {
  play(() => {
    (Cast { ann, luigi, .. }, _) = at_luigis()
    (tab, pumped) = (ann.open_tab("/"), each(170, 230))
    tab.click("Mark collected: 200 L at luigi")
    if each(false, true) { tab.set_network(:lost_reply(1)) }
    enter(tab, "{pumped}")
    wait(20s)
    expect liters_listed(luigi) == [pumped] and tab.texts(css(".stats dd"))[2] == "{pumped} L"
    expect not tab.is_visible(yes) and not tab.is_visible("Dismiss")
  })
}

test "a refused entry is given a reason, and the drum stays" with scenarios, test_tabs {
  play(() => {
    (Cast { ann, luigi, .. }, drum) = at_luigis()
    tab = ann.open_tab("/")
    tab.click("Mark collected: 200 L at luigi")
    for (typed, reason) in [
      ("0", "Enter whole liters, from 1 to 100,000."),
      ("-5", "Enter whole liters, from 1 to 100,000."),
      ("12.5", "Enter a whole number."),
      ("", "This is required."),
      ("1001", "Your tank only has room for 1,000 L. Check the figure, and your tank's size."),
    ] {
      enter(tab, typed)
      expect tab.texts(css(".field-error")) == [reason]
      expect plan_of(ann).ahead[0].id == drum and liters_listed(luigi) == []
    }

    enter(tab, "1")
    expect liters_listed(luigi) == [1]
  })
}

test "the server refuses an entry that isn't a whole number from 1, whatever the page sends"
    with scenarios {
  play(() => {
    (Cast { ann, luigi, .. }, drum) = at_luigis()
    for (rest, status) in [
      (`,"pumped":0`, 400),
      (`,"pumped":-5`, 400),
      (`,"pumped":12.5`, 400),
      (`,"pumped":null`, 400),
      ("", 400),
      (`,"pumped":170`, 200),
    ] {
      reply = ann.post("/_calls/driving/collect", "\{\"drum_id\":\"{drum}\"{rest}}")
      expect reply.status() == status
    }

    expect liters_listed(luigi) == [170]
  })
}

test "a second screen can't change the liters that were entered" with scenarios, test_tabs {
  play(() => {
    (Cast { ann, luigi, .. }, drum) = at_luigis()
    tab = ann.open_tab("/")
    tab.set_network(:offline)
    ann.send(Server.driving.collect(drum, 170))
    tab.click("Mark collected: 200 L at luigi")
    enter(tab, "190")
    tab.set_network(:ok)
    expect becomes_true(20s, () => tab.is_visible("That drum is no longer on this route."))
    expect liters_listed(luigi) == [170] and plan_of(ann).liters_aboard == 170
  })
}

test "each box starts at its own drum's liters, and keeps what's typed as the route changes"
    with scenarios, test_tabs {
  play(() => {
    (Cast { ann, luigi, .. }, _) = at_luigis()
    take_offer(ann, post_drum(luigi, 300))
    tab = ann.open_tab("/")
    for liters in [200, 300, 200] {
      tab.click("Mark collected: {liters} L at luigi")
      expect tab.value(box) == "{liters}"
      tab.type(box, "5")
      tab.click("Cancel")
    }

    tab.click("Mark collected: 200 L at luigi")
    tab.type(box, "170")
    take_offer(ann, post_drum(restaurant("rosa", market), 50))
    wait(1m)
    tab.click(yes)
    expect tab.texts(css(".done h3")) == ["luigi · 170 L"] and liters_listed(luigi) == [170]
    tab.click("Mark collected: 300 L at luigi")
    expect tab.value(box) == "300"
  })
}

test "the box stays in sight when a phone is turned upright" with scenarios, test_tabs {
  set_time_limit(2m)
  play(() => {
    (_, luigi, ann) = (open_town(), restaurant("luigi", harbor), driver("ann"))
    _ = post_drum(luigi, 200)
    tab = ann.open_tab("/")
    tab.resize(844, 390)
    tab.click("Take 200 L at luigi")
    tab.click("Mark collected: 200 L at luigi")
    tab.resize(390, 844)
    enter(tab, "170")
    expect liters_listed(luigi) == [170]
  })
}

// ## What the liters stand for

test "the pumped liters are in every total, and loading takes as long" with scenarios, test_tabs {
  play(() => {
    (Cast { admin, ann, .. }, drum) = at_luigis()
    ann.send(Server.driving.collect(drum, 170))
    if each(false, true) {
      kill()
      start([])
    }

    (tab, office) = (ann.open_tab("/"), admin.open_tab("/"))
    expect tab.texts(css(".done h3")) == ["luigi · 170 L"]
    expect tab.texts(css(".stats dd"))[2..6]
      == ["170 L", "room for 830 L in this load", "170 L", "170 L collected"]
    expect office.texts(css(".stats dd"))[4..] == ["170 L", "so far today"]
    expect office.texts(css(".route p"))
      == ["170 of 1,000 L aboard · day's total 170 L · 52 min · 1 collected · back by 09:52"]

    end_route_of(admin, ann)
    expect news_of(ann)
      == ["Your route ended with 170 L in the tank. Empty it before you start another."]
  })
}

test "offers are worked out from the pumped liters" with scenarios {
  play(() => {
    (Cast { ann, .. }, drum) = at_luigis(posted: 800)
    waiting = post_drum(restaurant("rosa", market), 300)
    (pumped, offer) = each(
      (700, "+14 at 09:45, back by 10:06"),
      (701, "+51 at 10:22, unloading at 09:52, back by 10:43"),
    )

    ann.send(Server.driving.collect(drum, pumped))
    expect offer_of(ann, waiting) == offer
  })
}

test "an unloading has the pumped liters, and may no longer be needed" with scenarios, test_tabs {
  play(() => {
    Morning { ann, first, .. } = two_loads()
    wait(30m)
    ann.send(Server.driving.collect(first, 650))
    tab = ann.open_tab("/")
    expect tab.texts(css(".stops h3"))[1..4]
      == ["luigi · 650 L", "Unload at the depot · 650 L", "rosa · 300 L"]
    expect tab.texts(css(".stops time"))[0] == "09:52" and tab.is_visible("Not needed")
    expect tab.texts(css(".stats dd"))[4] == "950 L" and route_of(ann) == "103 min, back by 10:43"

    tab.click("Mark unloaded")
    tab.click("Yes, the tank is empty")
    expect tab.texts(css(".done h3")) == ["luigi · 650 L", "Unloaded at the depot · 650 L"]
    expect tab.texts(css(".stats dd"))[2..5] == ["0 L", "room for 700 L in this load", "950 L"]
  })
}

// ## The record

fn record_shown(client: TestClient) -> List<Text> {
  client.open_tab("/collected").texts(css(".stats dd, td"))
}

test "everyone's record has the pumped liters, and the posted ones if they differ"
    with scenarios, test_tabs {
  play(() => {
    (Cast { admin, ann, luigi }, drum) = at_luigis()
    (pumped, shown) = each((200, "200"), (170, "170 posted as 200 L"), (230, "230 posted as 200 L"))
    ann.send(Server.driving.collect(drum, pumped))
    if each(false, true) {
      kill()
      start([])
    }

    for client in [ann, luigi, admin] {
      expect record_shown(client) == ["{pumped} L", "1", "Mar 1, 09:30", "luigi", "ann", shown]
    }
  })
}

test "of two figures that are sent at once for one drum, one is recorded and aboard"
    with scenarios {
  set_time_limit(2m)
  play(() => {
    (Cast { ann, luigi, .. }, drum) = at_luigis()
    is_first = first_wins(
      ann.new_call(Server.driving.collect(drum, 170)),
      ann.new_call(Server.driving.collect(drum, 190)),
    )

    pumped = if is_first { 170 } else { 190 }
    expect liters_listed(luigi) == [pumped] and plan_of(ann).liters_aboard == pumped
  })
}

// ## More than there's room for

// Checks that nothing is recorded and that the route stays as it was, and returns the reason.
fn refusal_of(client: TestClient, drum_id: Str, pumped: Liters) -> Text {
  (plan, record) = (plan_of(client), liters_listed(client))
  client.send(Server.driving.collect(drum_id, pumped)) catch e {
    expect plan_of(client) == plan and liters_listed(client) == record
    return "{e.message}"
  }

  panic("it was accepted")
}

test "an entry may fill the tank, and no more" with scenarios {
  play(() => {
    (Cast { ann, luigi, .. }, drum) = at_luigis()
    ann.send(Server.driving.collect(drum, 170))
    second = post_drum(luigi, 100)
    take_offer(ann, second)
    expect refusal_of(ann, second, each(831, 100_000))
      == "Your tank only has room for 830 L. Check the figure, and your tank's size."
    ann.send(Server.driving.collect(second, 830))
    expect plan_of(ann).liters_aboard == 1000
  })
}

test "an entry that leaves no room for the rest of its load is refused until a drum is released"
    with scenarios {
  play(() => {
    (Cast { ann, .. }, drum) = at_luigis(posted: 700)
    other = post_drum(restaurant("rosa", market), 300)
    take_offer(ann, other)
    expect refusal_of(ann, drum, 730)
      == "With the drums still ahead, this load would be 30 L too much for your tank. Release one of them first."
    ann.send(Server.board.release(other))
    ann.send(Server.driving.collect(drum, 730))
    expect offer_of(ann, other) == "+51 at 10:22, unloading at 09:52, back by 10:43"
  })
}

test "a drum beyond an unloading needs room in this load for just what was pumped" with scenarios {
  play(() => {
    Morning { ann, second, .. } = two_loads()
    expect refusal_of(ann, second, 201).ends_with("Unload first.")
    expect refusal_of(ann, second, 1001).starts_with("Your tank only has room for 1,000 L.")
    ann.send(Server.driving.collect(second, 200))
    expect plan_of(ann).ahead[1].task == :unload(1000, false)
  })
}

test "a driver who is told to unload first, with an empty tank, can release a drum instead"
    with scenarios, test_tabs {
  play(() => {
    cast = ann_and_luigi()
    (ann, drum) = (cast.ann, cast.take_at_luigis(800))
    other = post_drum(restaurant("rosa", market), 300)
    take_offer(ann, other)
    wait(30m)
    tab = ann.open_tab("/")
    expect tab.texts(css(".stops h3"))[1..4]
      == ["rosa · 300 L", "Unload at the depot · 300 L", "luigi · 800 L"]
    expect refusal_of(ann, drum, 800) == "There's no room for that drum in this load. Unload first."

    tab.click("Release 300 L at rosa")
    tab.click("Mark collected: 800 L at luigi")
    enter(tab, "800")
    expect tab.texts(css(".stops h3"))[1..3] == ["luigi · 800 L", "Unload at the depot · 800 L"]
    expect tab.texts(css(".stops time"))[0] == "09:52" and tab.is_visible("Not needed")
    expect tab.texts(css(".deal, .slot"))
      == ["300 L for +31 min", "After the depot, at 10:22 · back by 10:43"]
  })
}

test "a driver who pumps extra just as they take a drum that needs the room can't do both"
    with scenarios {
  set_time_limit(2m)
  play(() => {
    (Cast { ann, luigi, .. }, drum) = at_luigis(posted: 700)
    is_collected = first_wins(
      ann.new_call(Server.driving.collect(drum, 701)),
      ann.new_call(Server.board.take_drum(quote_for(ann, post_drum(luigi, 300)))),
    )

    expect plan_of(ann).liters == if is_collected { 701 } else { 1000 }
  })
}
