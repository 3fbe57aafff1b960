import test_tabs { css }
import server/scenarios { wait }
import ./driving
import ./helpers/openings { ann_and_luigi, Cast }
import ./helpers/scenes {
  driver, first_drum, harbor, invited, market, move_to, open_town, post_drum, restaurant,
  set_liters, set_up_depot, take_offer, withdraw_drum,
}
import ./main { play }
import ./town { Settings }

test "a restaurant posts a drum, corrects it and withdraws it" with scenarios, test_tabs {
  play(() => {
    _ = open_town()
    tab = restaurant("luigi", harbor).open_tab("/")
    tab.type("Liters", "0")
    tab.type("Back door opens", "14:00")
    tab.type("Back door closes", "11:30")
    tab.click("Post drum")
    expect tab.is_visible("Enter whole liters, from 1 to 100,000.")
    tab.type("Liters", "120")
    tab.click("Post drum")
    expect tab.has_text(css("form"), "The hours have to end after they start, on the same day.")
    tab.type("Back door opens", "09:15")
    tab.click("Post drum")
    expect tab.has_text(css(".drum"), "Door open 09:15–11:30")

    tab.click("Edit 120 L")
    tab.type("Liters in it", "150")
    tab.click("Save drum")
    expect tab.texts(css(".drum h3")) == ["150 L"]
    tab.click("Withdraw 150 L")
    tab.click("Withdraw it")
    expect tab.has_text(css(".empty"), "Nothing is waiting.")
  })
}

test "a drum is posted once, whatever the network does" with scenarios, test_tabs {
  play(() => {
    (_, luigi) = (open_town(), restaurant("luigi", harbor))
    tab = luigi.open_tab("/")
    tab.type("Liters", "120")
    tab.type("Back door opens", "09:00")
    tab.type("Back door closes", "11:30")
    tab.set_network(each(:lost_request(1), :lost_reply(1), :repeat(5s)))
    tab.click("Post drum")
    wait(45s)
    expect tab.texts(css(".drum h3")) == ["120 L"]
  })
}

test "only a restaurant with details can post, and only so many" with scenarios {
  play(() => {
    (_, luigi) = (open_town(), restaurant("luigi", harbor))
    expect post_drum(invited("ann", :driver), 50) fails e and e.kind is :forbidden
    expect post_drum(invited("wong"), 50) fails e and e.message.contains("details first")
    for _ in 0..20 { _ = post_drum(luigi, 50) }
    expect post_drum(luigi, 50) fails e and e.message.contains("already have 20 drums")
  })
}

test "a restaurant can't touch another's drum, or move away from its own" with scenarios {
  play(() => {
    (_, luigi, wong) = (open_town(), restaurant("luigi", harbor), restaurant("wong", harbor))
    _ = post_drum(luigi, 50)
    drum = first_drum(luigi)
    expect set_liters(wong, drum, 1) fails e and e.kind is :not_found
    expect wong.send(Server.drums.withdraw(Seen.of(drum))) fails e and e.kind is :not_found
    expect move_to(luigi, market) fails e and e.field == "district"
    withdraw_drum(luigi, drum.id)
    move_to(luigi, market)
  })
}

test "a restaurant sees who is coming and when, and keeps its usual hours"
    with scenarios, test_tabs {
  play(() => {
    Cast { ann, luigi, .. } = ann_and_luigi()
    (first, second) =
      (post_drum(restaurant("wong", market), 50), post_drum(luigi, 200, until: "09:45"))
    take_offer(ann, first)
    ann.send(Server.driving.set_off(first))
    take_offer(ann, second)
    tab = luigi.open_tab("/")
    expect tab.texts(css(".drum .status")) == ["ann is coming at about 09:34"]
    expect not tab.is_visible("Edit 200 L") and tab.value("Back door closes") == "09:45"

    ann.send(Server.driving.collect(first, 50))
    ann.send(Server.driving.set_off(second))
    wait(1m)
    expect tab.texts(css(".drum .status")) == ["ann is on the way, due at 09:14"]
    tab.close()
    wait(35m)
    expect luigi.open_tab("/").texts(css(".drum .status"))
      == ["ann is running late, now due at 09:36"]
  })
}

test "a drum isn't withdrawn by someone who hasn't seen that a driver is coming" with scenarios {
  play(() => {
    (_, luigi) = (open_town(), restaurant("luigi", harbor))
    drum = post_drum(luigi, 200)
    withdrawal = Server.drums.withdraw(Seen.of(first_drum(luigi)))
    take_offer(driver("ann"), drum)
    expect luigi.send(withdrawal) fails e and e.code == "changed_elsewhere"
  })
}

test "a restaurant is warned while a waiting drum's door is too short to load it"
    with scenarios, test_tabs {
  play(() => {
    (admin, luigi) = (open_town(), restaurant("luigi", harbor))
    _ = post_drum(luigi, 90, from: "12:00", until: "12:09")
    just_fits = post_drum(luigi, 100, from: "12:00", until: "12:10")
    (tab, ann) = (luigi.open_tab("/"), driver("ann"))
    expect tab.texts(css(".drum:first-of-type .alert")) == tab.texts(css(".alert"))
    expect tab.texts(css(".alert")) == [too_short(10)]

    is_taken = each(false, true)
    if is_taken { take_offer(ann, just_fits) }
    set_up_depot(admin, Settings { loading_minutes: 11 })
    wait(2s)
    expect tab.texts(css(".alert")) == List.filled(if is_taken { 1 } else { 2 }, too_short(11))
  })
}

fn too_short(minutes: Int) -> Text {
  "No driver can be offered this drum. Loading takes {minutes} minutes, and the door isn't open for that long."
}

test "hours that end at 00:00 are refused, with what to enter for midnight"
    with scenarios, test_tabs {
  play(() => {
    (_, luigi) = (open_town(), restaurant("luigi", harbor))
    advice = "Hours can't end at 00:00. For midnight, enter 23:59."
    tab = luigi.open_tab("/")
    tab.type("Liters", "120")
    tab.type("Back door opens", "17:00")
    tab.type("Back door closes", "00:00")
    tab.click("Post drum")
    expect tab.is_visible(advice) and luigi.send(Server.drums.mine()).is_empty()
    tab.type("Back door closes", "23:59")
    tab.click("Post drum")
    expect tab.has_text(css(".drum"), "Door open 17:00–23:59")

    reply = invited("ann", :driver)
      .post("/_calls/shifts/start", `{"shift":{"tank":9,"hours":{"from":"17:00","until":"00:00"}}}`)
    expect reply.status() == 400 and reply.contains(advice)
  })
}
