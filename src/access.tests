import server/access_test { Customer }
import server/scenarios { anonymous }
import server/two_worlds
import ./account { joined, signed_in }
import ./board { take_offer }
import ./districts { harbor, open_town }
import ./drums { post_drum }
import ./main { play }
import ./people { invited }
import ./restaurants { restaurant }
import ./shifts { driver }

// This fails if a user can see or change what's another's, or use what's only for dispatchers. It
// finds each export by itself.
test "each route keeps users apart" with scenarios {
  set_time_limit(5m)
  access_test.run(play_in_town, set_up_users, [
    :shared("/_calls/account/join"),
    :shared("/_calls/reset/*"),
    :shared("/_calls/districts/list"),
    // Any driver may see and take any restaurant's drum.
    :shared("/_calls/board/mine /_calls/board/take_drum"),
  ])
}

// The test above lets a `:shared` route send anything. This one plays a scene twice, changing only
// a secret, and fails if any route then sends an outsider something different.
test "only dispatchers can tell what a member's email address is" with scenarios {
  set_time_limit(5m)
  two_worlds.run(play, worlds => {
    (admin, (bo, _)) = (signed_in("admin"), invited("bo"))
    _ = worlds.secretly_either(
      owner: admin,
      outsiders: [bo, anonymous()],
      () => admin.post_call(Server.people.invite("Ann", "ann@example.com", :restaurant)),
      () => admin.post_call(Server.people.invite("Ann", "amy@example.com", :restaurant)),
    )
  })
}

fn play_in_town(scene: fn()) {
  play(() => {
    _ = open_town()
    scene()
  })
}

// This is called for each of two users, on one server. If the test can't make an export work, it
// prints a line to add here, and a release waits for that.
fn set_up_users(name: Str) -> Customer {
  (admin, user, signed_out) = (signed_in("admin"), restaurant(name, harbor), joined("old-{name}"))
  trucker = driver("driver-{name}")
  _ = post_drum(user, 120)
  take_offer(trucker, post_drum(user, 80))
  expect signed_out.post("/_calls/sign_out", "").status() == 204
  ((clerk, _), (leaver, leaver_id)) =
    (invited("clerk-{name}", :dispatcher), invited("left-{name}", :dispatcher))
  Customer {
    people: [copy user, copy trucker],
    staff: [copy admin, clerk],  // They may see every user's data.
    staff_only: [
      "/_calls/people/*",
      "/_calls/depot/*",
      "/_calls/dispatch/*",
      "/_calls/districts/* except /_calls/districts/list",
    ],
    refused: [
      (signed_out, "/_calls/account/me"),
      (user, "/_calls/board/* /_calls/driving/* /_calls/news/* /_calls/shifts/*"),
      (trucker, "/_calls/drums/* /_calls/restaurants/*"),
    ],
    leavers: [(leaver, admin.new_call(Server.people.set_disabled(leaver_id, true)))],
  }
}
