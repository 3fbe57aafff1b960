import test_tabs { open_tab }
import server/scenarios { anonymous, checkpoint }
import ../share/clock { hours }
import ./dispatch
import ./drums { Posting }
import ./helpers/scenes {
  driver, harbor, id_of, invited, mailed_code, open_town, race, restaurant, signed_in,
}
import ./helpers/screens { check_searches, hide_column }
import ./main { play }
import ./people
import ./reset
import ./roles { Role }
import ./route { Shift }
import ./shifts

test "an admin invites someone as a dispatcher, demotes them, and disables them"
    with scenarios, test_tabs {
  play(() => {
    (office, since) = (signed_in("admin").open_tab("/account"), checkpoint())
    office.click("People")
    office.click("Invite someone")
    office.type("Their name", "ann")
    office.type("Their email", "ann@example.com")
    office.type("Their role", "dispatcher")
    office.click("Invite")
    anonymous().send(Server.reset.set_password(mailed_code("ann", since), "a-password"))

    ann = signed_in("ann")
    expect ann.send(Server.people.list()).size == 2
    office.click("Change ann@example.com")
    office.click("Make driver")
    office.click("Yes")
    expect ann.send(Server.people.list()) fails e and e.kind is :forbidden
    office.click("Change ann@example.com")
    office.click("Disable")
    office.click("Yes")
    expect ann.send(Server.people.list()) fails e and e.kind is :signed_out
  })
}

test "a dispatcher can't appoint a dispatcher, or change their equals or an admin" with scenarios {
  play(() => {
    (ann, _) = (invited("ann", :dispatcher), invited("bo", :dispatcher))
    inviting = Server.people.invite("cy", "cy@example.com", :dispatcher)
    expect ann.send(inviting) fails e and e.kind is :forbidden
    for person in ann.send(Server.people.list()) {
      expect ann.send(Server.people.set_disabled(person.id, true)) fails e and e.kind is :forbidden
    }
  })
}

test "an admin can disable another, even the first, but not themselves" with scenarios {
  play(() => {
    (ann, first) = (invited("ann", :admin), signed_in("admin"))
    ann.send(Server.people.set_disabled(id_of(ann, "admin"), true))
    expect first.send(Server.people.list()) fails e and e.kind is :signed_out
    expect ann.send(Server.people.set_disabled(id_of(ann, "ann"), true)) fails e
      and e.kind is :forbidden
  })
}

test "someone who is invited as a restaurant is one, until a dispatcher makes them a driver"
    with scenarios {
  play(() => {
    (dee, ann) = (invited("dee", :dispatcher), invited("ann"))
    ann_id = id_of(dee, "ann")
    expect ann.send(Server.account.me()).role is :restaurant
    expect ann.send(Server.people.set_role(ann_id, :driver)) fails e and e.kind is :forbidden
    expect dee.send(Server.people.set_role(ann_id, :dispatcher)) fails e and e.kind is :forbidden
    dee.send(Server.people.set_role(ann_id, :driver))
    expect ann.send(Server.account.me()).role is :driver
  })
}

test "a restaurant that posts just as it's promoted or disabled leaves no drum" with scenarios {
  set_time_limit(2m)
  play(() => {
    (admin, luigi) = (open_town(), restaurant("luigi", harbor))
    id = id_of(admin, "luigi")
    (is_changed, _) = race(
      admin.new_call(
        each(Server.people.set_role(id, :driver), Server.people.set_disabled(id, true))
      ),
      luigi.new_call(Server.drums.post(Posting { liters: 50, door: hours("08:00", "18:00") })),
    )

    expect is_changed and admin.send(Server.dispatch.overview()).waiting.is_empty()
  })
}

test "a driver who starts just as their role changes is left with no route" with scenarios {
  set_time_limit(2m)
  play(() => {
    (admin, ann) = (signed_in("admin"), invited("ann", :driver))
    id = id_of(admin, "ann")
    (is_changed, _) = race(
      admin.new_call(Server.people.set_role(id, each(Role.dispatcher, Role.restaurant))),
      ann.new_call(Server.shifts.start(Shift { tank: 500, hours: hours("10:00", "16:00") })),
    )

    expect is_changed and admin.send(Server.dispatch.overview()).plans.is_empty()
  })
}

test "a search of the people goes by the columns that are shown" with scenarios, test_tabs {
  set_time_limit(5m)
  play(() => {
    (admin, _, _) = (open_town(), restaurant("luigi", harbor), driver("ann"))
    tab = admin.open_tab("/people")
    hide_column(tab, each("Email", "Role"))
    check_searches(tab)
  })
}
