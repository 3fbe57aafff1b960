import calls { Edit, Seen }
import time
import server/access_test { Customer }
import server/scenarios { Reply, TestClient, anonymous }
import server/two_worlds
import ./account { joined, signed_in }
import ./board { take_offer }
import ./districts { harbor, open_town }
import ./drums { first_drum, post_drum, set_liters }
import ./history { collect_from }
import ./main { play }
import ./people { invited }
import ./restaurants { profile, restaurant }
import ./shifts { change_shift, driver, plan_of }
import ./driving

// This fails if a user can see or change what's another's, or use what's only for dispatchers. It
// finds each export by itself.
test "each route keeps users apart" with scenarios {
  set_time_limit(5m)
  access_test.run(play_in_town, set_up_users, [
    :shared("/_calls/account/join"),
    :shared("/_calls/reset/*"),
    :shared("/_calls/districts/list"),
    // Any driver may see and take any restaurant's drum.
    :shared("/_calls/board/mine /_calls/board/take_drum"),
  ])
}

// The test above lets a `:shared` route send anything. This one plays a scene twice, changing only
// a secret, and fails if any route then sends an outsider something different.
test "only dispatchers can tell what a member's email address is" with scenarios {
  set_time_limit(5m)
  two_worlds.run(play, worlds => {
    (admin, (bo, _)) = (signed_in("admin"), invited("bo"))
    _ = worlds.secretly_either(
      owner: admin,
      outsiders: [bo, anonymous()],
      () => admin.post_call(Server.people.invite("Ann", "ann@example.com", :restaurant)),
      () => admin.post_call(Server.people.invite("Ann", "amy@example.com", :restaurant)),
    )
  })
}

// Taking one of the restaurant's drums makes someone that driver, so it's meant to tell them.
test "a gate's code is hidden from all but the driver who is coming" with scenarios {
  set_time_limit(5m)
  two_worlds.run(
    play_in_town,
    worlds => {
      (luigi, wong, ann) = (restaurant("luigi", harbor), restaurant("wong", harbor), driver("ann"))

      // Ann has been there before, and is offered another of Luigi's drums, but has only Wong's.
      collect_from(luigi, ann, 60)
      _ = post_drum(luigi, 120)
      _ = worlds.secretly_either(
        owner: luigi,
        outsiders: [copy wong, copy ann, anonymous()],
        () => set_gate_code(luigi, 1111),
        () => set_gate_code(luigi, 2222),
      )
      work_a_morning(wong, ann)
    },
    except: ["POST /_calls/board/take_drum"],
  )
}

fn set_gate_code(luigi: TestClient, gate_code: Int) -> Reply {
  change = Edit.of(some(profile("luigi", harbor)), some(profile("luigi", harbor, gate_code)))
  luigi.post_call(Server.restaurants.save(change))
}

fn play_in_town(scene: fn()) {
  play(() => {
    _ = open_town()
    scene()
  })
}

// Leaves a collection, some news, a drum that's taken and one that's waiting.
fn work_a_morning(owner: TestClient, trucker: TestClient) {
  collect_from(owner, trucker, 60)
  shift = plan_of(trucker).shift
  trucker.send(Server.driving.finish())
  trucker.send(Server.shifts.start(shift))
  change_shift(trucker, 900, "10:00", "17:00")
  drum = post_drum(owner, 70)
  set_liters(owner, first_drum(owner), 75)
  take_offer(trucker, drum)
  owner.send(Server.drums.withdraw(Seen.of(first_drum(owner))))
  take_offer(trucker, post_drum(owner, 80))
  _ = post_drum(owner, 120)
  _ = owner.send(Server.history.ledger(time.YearMonth.parse("2027-03")))
}

// This is called for each of two users, on one server. If the test can't make an export work, it
// prints a line to add here, and a release waits for that.
fn set_up_users(name: Str) -> Customer {
  (admin, owner, signed_out) = (signed_in("admin"), restaurant(name, harbor), joined("old-{name}"))
  owner.send(Server.account.change_password("a-password", "a-password"))
  user = signed_in(name)
  trucker = driver("driver-{name}")
  work_a_morning(user, trucker)
  expect signed_out.post("/_calls/sign_out", "").status() == 204
  ((clerk, _), (leaver, leaver_id)) =
    (invited("clerk-{name}", :dispatcher), invited("left-{name}", :dispatcher))
  Customer {
    people: [copy user, copy trucker],
    staff: [copy admin, clerk],  // They may see every user's data.
    staff_only: [
      "/_calls/people/*",
      "/_calls/depot/*",
      "/_calls/dispatch/*",
      "/_calls/districts/* except /_calls/districts/list",
    ],
    refused: [
      (signed_out, "/_calls/account/me"),
      (user, "/_calls/board/* /_calls/driving/* /_calls/news/* /_calls/shifts/*"),
      (trucker, "/_calls/drums/* /_calls/restaurants/*"),
    ],
    leavers: [(leaver, admin.new_call(Server.people.set_disabled(leaver_id, true)))],
  }
}
