import calls { Edit, Seen }
import test_tabs { css, open_tab }
import time
import server/access_test { Customer }
import server/scenarios { Reply, TestClient, anonymous, checkpoint, wait }
import server/two_worlds
import ../share/clock { hours }
import ./account
import ./board
import ./dispatch
import ./driving
import ./drums
import ./helpers/scenes {
  change_shift, collect_from, driver, finish_route, first_drum, harbor, id_of, invited, mailed_code,
  open_town, plan_of, post_drum, profile, restaurant, set_liters, signed_in, take_offer,
  withdraw_drum,
}
import ./history
import ./main { play }
import ./news
import ./people
import ./reset
import ./restaurants { Profile }
import ./route { Shift }
import ./shifts
import ./state { Entrance }

// This fails if a user can see or change what's another's, or use what's only for dispatchers. It
// finds each export by itself.
test "each route keeps users apart" with scenarios {
  set_time_limit(5m)
  access_test.run(play_in_town, set_up_users, [
    :shared("/_calls/account/join"),
    :shared("/_calls/reset/*"),
    :shared("/_calls/districts/list"),
    // Any driver may see and take any restaurant's drum.
    :shared("/_calls/board/mine /_calls/board/take_drum"),
  ])
}

// The test above lets a `:shared` route send anything. This one plays a scene twice, changing only
// a secret, and fails if any route then sends an outsider something different.
test "only dispatchers can tell what a member's email address is" with scenarios {
  set_time_limit(5m)
  two_worlds.run(play_in_town, worlds => {
    (admin, bo, cy) = (signed_in("admin"), restaurant("bo", harbor), driver("cy"))
    _ = worlds.secretly_either(
      owner: admin,
      outsiders: [copy bo, copy cy, anonymous()],
      () => admin.post_call(Server.people.invite("Ann", "ann@example.com", :restaurant)),
      () => admin.post_call(Server.people.invite("Ann", "amy@example.com", :restaurant)),
    )
    work_a_morning(bo, cy)
  })
}

// Taking one of the restaurant's drums makes someone that driver, so it's meant to tell them.
test "an address, a phone and a gate's code are hidden from all but the driver who is coming"
    with scenarios {
  set_time_limit(5m)
  two_worlds.run(
    play_in_town,
    worlds => {
      (luigi, wong, ann) = (restaurant("luigi", harbor), restaurant("wong", harbor), driver("ann"))

      // Ann has been there before, and is offered another of Luigi's drums, but has only Wong's.
      collect_from(luigi, ann, 60)
      _ = post_drum(luigi, 120)
      _ = worlds.secretly_either(
        owner: luigi,
        outsiders: [copy wong, copy ann, anonymous()],
        () => set_entrance(luigi, 1111),
        () => set_entrance(luigi, 2222),
      )
      work_a_morning(wong, ann)
    },
    except: ["POST /_calls/board/take_drum"],
  )
}

fn set_entrance(luigi: TestClient, number: Int) -> Reply {
  was = profile("luigi", harbor)
  entrance = Entrance {
    address: "{number} Quay",
    phone: "555 {number}",
    directions: "Gate {number}",
  }

  luigi.post_call(Server.restaurants.save(Edit.of(some(was), some(Profile { ..was, entrance }))))
}

fn play_in_town(scene: fn()) {
  play(() => {
    _ = open_town()
    scene()
  })
}

// Leaves a collection, some news, a drum that's taken and one that's waiting.
fn work_a_morning(owner: TestClient, trucker: TestClient) {
  collect_from(owner, trucker, 60)
  trucker.send(Server.board.remove_unloading(add_unloading(owner, trucker)))
  trucker.send(Server.driving.unload(add_unloading(owner, trucker)))
  shift = plan_of(trucker).shift
  trucker.send(Server.driving.set_off_for_depot())
  finish_route(trucker)
  trucker.send(Server.shifts.start(shift))
  change_shift(trucker, 900, "10:00", "17:00")
  drum = post_drum(owner, 70)
  set_liters(owner, first_drum(owner), 75)
  take_offer(trucker, drum)
  withdraw_drum(owner, drum)
  take_offer(trucker, post_drum(owner, 80))
  _ = post_drum(owner, 120)
  _ = owner.send(Server.history.ledger(time.YearMonth.parse("2027-03")))
}

// The truck has to have oil aboard. Returns the unloading, which is then its only stop ahead.
fn add_unloading(owner: TestClient, trucker: TestClient) -> Text {
  drum = post_drum(owner, 1000)
  take_offer(trucker, drum)
  withdraw_drum(owner, drum)
  trucker.send(Server.news.dismiss(drum))
  copy plan_of(trucker).ahead[0].id
}

const for_drivers = "/_calls/board/* /_calls/driving/* /_calls/news/* /_calls/shifts/*"
const for_restaurants = "/_calls/drums/* /_calls/restaurants/*"

// This is called for each of two users, on one server. If the test can't make an export work, it
// prints a line to add here, and a release waits for that.
fn set_up_users(name: Str) -> Customer {
  // Everyone comes first, so that they can all try each call that only works once.
  (admin, owner, signed_out) = (signed_in("admin"), invited(name), invited("old-{name}"))
  trucker = invited("driver-{name}", :driver)
  (clerk, leaver) = (invited("clerk-{name}", :dispatcher), invited("left-{name}", :dispatcher))
  (idle_user, idle_trucker) = (invited("idle-{name}"), invited("idle-driver-{name}", :driver))
  dismissed = invited("dismissed-{name}", :dispatcher)
  leaver_id = id_of(admin, "left-{name}")
  admin.send(Server.people.set_disabled(id_of(admin, "dismissed-{name}"), true))
  expect signed_out.post("/_calls/sign_out", "").status() == 204
  owner.send(Server.account.change_password("a-password", "a-password"))
  user = signed_in(name)

  _ = user.send(Server.restaurants.save(Edit.of(none, some(profile(name, harbor)))))
  trucker.send(Server.shifts.start(Shift { tank: 1000, hours: hours("10:00", "16:00") }))
  work_a_morning(user, trucker)
  Customer {
    people: [copy user, copy trucker],
    staff: [copy admin, clerk],  // They may see every user's data.
    staff_only: [
      "/_calls/people/*",
      "/_calls/depot/*",
      "/_calls/dispatch/*",
      "/_calls/districts/* except /_calls/districts/list",
    ],
    refused: [
      (signed_out, "/_calls/account/me"),
      // No call works with an id alone, so `leavers` has none to try. This tries whole calls.
      (dismissed, "/_calls/depot/* /_calls/dispatch/* /_calls/history/* /_calls/people/*"),
      (idle_user, for_drivers),
      (idle_trucker, for_restaurants),

      // These two are still busy when the calls that work once are sent. The next test has those.
      (
        user,
        "{for_drivers} except /_calls/shifts/start /_calls/shifts/update /_calls/driving/finish /_calls/driving/set_off_for_depot /_calls/driving/unload /_calls/board/remove_unloading",
      ),
      (
        trucker,
        "{for_restaurants} except /_calls/restaurants/save /_calls/drums/update /_calls/drums/withdraw",
      ),
    ],
    leavers: [(leaver, admin.new_call(Server.people.set_disabled(leaver_id, true)))],
  }
}

test "a restaurant and the driver who has its drum can't make each other's calls" with scenarios {
  play_in_town(() => {
    (luigi, ann) = (restaurant("luigi", harbor), driver("ann"))
    take_offer(ann, post_drum(luigi, 80))
    (drum, shift, details) = (first_drum(luigi), plan_of(ann).shift, some(profile("ann", harbor)))
    expect luigi.send(Server.shifts.start(shift)) fails e and e.kind is :forbidden
    expect luigi.send(Server.shifts.update(Edit.of(shift, shift))) fails e and e.kind is :forbidden
    expect luigi.send(Server.driving.finish("any")) fails e and e.kind is :forbidden
    expect luigi.send(Server.driving.set_off_for_depot()) fails e and e.kind is :forbidden
    expect luigi.send(Server.driving.unload("any")) fails e and e.kind is :forbidden
    expect luigi.send(Server.board.remove_unloading("any")) fails e and e.kind is :forbidden
    expect ann.send(Server.restaurants.save(Edit.of(none, details))) fails e
      and e.kind is :forbidden
    expect set_liters(ann, drum, 1) fails e and e.kind is :forbidden
    expect ann.send(Server.drums.withdraw(Seen.of(drum))) fails e and e.kind is :forbidden
  })
}

test "a stranger can't create an account, by the page or by a call" with scenarios, test_tabs {
  play(() => {
    (tab, since) = (open_tab("/"), checkpoint())
    expect tab.texts(css("button")) == ["Sign in"]
    expect tab.is_visible("To join, ask the dispatcher for an invitation.")

    joining =
      Server.account.join("eve", "eve@example.com", "a-password", each<Text?>(none, "123456"))
    expect anonymous().send(joining) fails e and e.message == "You need an invitation to join."
    anonymous().send(Server.reset.send_link("eve@example.com"))
    wait(1m)
    expect since.outgoing_calls("MAIL eve@example.com").is_empty()
    expect signed_in("admin").send(Server.people.list()).map(it => it.name) == ["Admin"]
  })
}

test "a dispatcher who has been disabled can't withdraw a drum that they had seen"
    with scenarios, test_tabs {
  play_in_town(() => {
    (dee, since) = (invited("dee", :dispatcher), checkpoint())
    dee_id = id_of(dee, "dee")
    dee.send(Server.people.invite("luigi", "luigi@example.com", :restaurant))
    anonymous().send(Server.reset.set_password(mailed_code("luigi", since), "a-password"))
    luigi = signed_in("luigi")
    _ = luigi.send(Server.restaurants.save(Edit.of(none, some(profile("luigi", harbor)))))
    _ = post_drum(luigi, 200)
    drum = first_drum(luigi)
    withdrawal = Server.dispatch.withdraw(drum.id, Seen.of(drum.posting))

    // Her screen has no signal, so it doesn't hear that she has been disabled.
    tab = dee.open_tab("/")
    tab.click("Withdraw 200 L at luigi")
    tab.set_network(:offline)
    signed_in("admin").send(Server.people.set_disabled(dee_id, true))
    disabled = checkpoint()
    tab.click("Withdraw it")
    tab.set_network(:ok)
    wait(20s)
    expect disabled.was_logged(`"POST /_calls/dispatch/withdraw" status 401`)
    expect tab.is_visible("Your session has ended.")
    expect dee.send(withdrawal) fails e and e.kind is :signed_out
    expect first_drum(luigi) == drum

    // Nothing was wrong with the call but who sent it.
    signed_in("admin").send(withdrawal)
    expect luigi.send(Server.drums.mine()).is_empty()
  })
}
