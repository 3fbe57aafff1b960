import test_tabs { css }
import server/scenarios { TestClient }
import ./account { joined }
import ./districts { harbor, open_town }
import ./main { play }
import ./people { id_of }

// Returns someone who has joined, and filled in their details.
pub fn restaurant(name: UserName, district: DistrictId) -> TestClient {
  owner = joined(name.lower_ascii().replace(" ", "-"))
  _ = owner.send(Server.restaurants.save(Edit.of(none, some(profile(name, district)))))
  owner
}

pub fn profile(name: UserName, district: DistrictId, gate_code: Int = 1234) -> Profile {
  entrance = Entrance {
    address: "1 {name} Street",
    phone: "555 0100",
    directions: "Gate {gate_code}",
  }

  Profile { name, district, entrance }
}

pub fn move_to(owner: TestClient, district: DistrictId) {
  seen = owner.send(Server.restaurants.mine())
  _ = owner.send(Server.restaurants.save(Edit.of(seen, seen.map(it => Profile { ..it, district }))))
}

test "a restaurant fills in its details, once there are districts" with scenarios, test_tabs {
  play(() => {
    tab = joined("luigi").open_tab("/restaurant")
    expect tab.has_text(css(".empty"), "hasn't added any districts")
    _ = open_town()
    tab.reload()
    expect tab.texts(css("option")) == ["Choose…", "Harbor", "Market", "Hills"]
    tab.type("Restaurant's name", "Luigi's")
    tab.type("District", "Market")
    tab.type("Street address", "4 Corn Row")
    tab.click("Save details")
    tab.reload()
    expect tab.value("Street address") == "4 Corn Row" and tab.value("District") == "2"
  })
}

test "a restaurant is always in a district that exists" with scenarios {
  play(() => {
    (admin, luigi) = (open_town(), restaurant("luigi", harbor))
    for district in [town.depot, 99] {
      expect move_to(luigi, district) fails e and e.field == "district"
    }

    expect admin.send(Server.districts.remove(harbor)) fails e
      and e.message == "That district can't be removed, since luigi is in it."
  })
}

test "a restaurant that has left doesn't keep its district from being removed" with scenarios {
  play(() => {
    (admin, _) = (open_town(), restaurant("luigi", harbor))
    id = id_of(admin, "luigi")
    admin.send(each(Server.people.set_disabled(id, true), Server.people.set_role(id, :driver)))
    admin.send(Server.districts.remove(harbor))
  })
}
