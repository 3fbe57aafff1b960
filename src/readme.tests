// The example in README.md, step by step. Change the two together.
import test_tabs { BrowserTab, css, open_tab }
import server/scenarios { Checkpoint, checkpoint, move_clock }
import ./helpers/scenes { mailed_code }
import ./helpers/screens { sign_in_by_form }
import ./main { play }

fn accept_invitation(tab: BrowserTab, name: Str, since: Checkpoint) {
  tab.visit("/reset#{mailed_code(name, since)}")
  tab.type("Password", "a-long-password")
  tab.click("Set password")
  tab.click("Sign in with it")
  sign_in_by_form(tab, name, "a-long-password")
}

test "README.md's example works as it's written, at either end of its hours"
    with scenarios, test_tabs {
  set_time_limit(2m)
  play(() => {
    (later, time) = each((13h + 30m, "Mar 1, 22:30"), (15h, "Mar 2, 00:00"))
    move_clock(later)
    (tab, since) = (open_tab("/"), checkpoint())
    sign_in_by_form(tab, "admin", "a-password")

    tab.click("Travel times")
    tab.click("Add a district")
    tab.type("Name", "Harbor")
    tab.type("Minutes between its stops", "4")
    tab.type("Minutes to Depot", "22")
    tab.type("Back from Depot", "20")
    tab.click("Save district")

    tab.click("People")
    for (name, role) in [("Luigi", "restaurant"), ("Ann", "driver")] {
      tab.click("Invite someone")
      email = "{name.lower_ascii()}@example.com"
      tab.type("Their name", name)
      tab.type("Their email", email)
      tab.type("Their role", role)
      tab.click("Invite")
    }

    accept_invitation(tab, "luigi", since)
    tab.type("Restaurant's name", "Luigi's")
    tab.type("District", "Harbor")
    tab.type("Street address", "1 Quay Lane")
    tab.click("Save details")
    tab.type("Liters", "200")
    tab.type("Back door opens", "00:00")
    tab.type("Back door closes", "23:59")
    tab.click("Post drum")

    accept_invitation(tab, "ann", since)
    tab.type("Tank size in liters", "1000")
    tab.type("Start work", "00:00")
    tab.type("Finish by", "23:59")
    tab.click("Start my route")
    expect tab.texts(css(".rate b, .deal")) == ["3.8", "200 L for +52 min"]
    expect tab.texts(css(".stats dd"))[0] == "0 min"
    tab.click("Take 200 L at Luigi's")
    expect tab.texts(css(".stats dd"))[0] == "52 min"

    for button in ["Set off for", "I've arrived for", "Mark collected:"] {
      tab.click("{button} 200 L at Luigi's")
    }

    tab.type("Liters pumped", "180")
    tab.click("Yes, it's in the tank")
    tab.click(css("nav a", text: "Collected"))
    expect tab.texts(css("td")) == [time, "Luigi's", "Ann", "180 posted as 200 L"]
  })
}
