// How everything but a route may change. `State.rules` calls each `check_` function, and says how
// to read one.
import server/saved_state { Tx }
import ./roles { Role }
import ./route { DrumStop }
import ./state { Drum, State }
import ./valid_state { is_valid }

// ## Names, the town and restaurants

pub fn check_details(before: State, after: State, edit tx: Tx) {
  is_dispatcher = tx.role >= Role.dispatcher.rank()

  only_own_name = after.names.all_changes(before.names, (id, _, _) => id == tx.user_id)
  kept_names =
    tx.keeps_rule("only a dispatcher sets someone else's name", only_own_name or is_dispatcher)
  proved require kept_names

  kept_town =
    tx.keeps_rule("only a dispatcher changes the town", is_dispatcher or after.town == before.town)
  proved require kept_town

  only_own_details = after.restaurants.all_changes(
    before.restaurants,
    (id, _, _) => id == tx.user_id,
  ) and after.entrances.all_changes(before.entrances, (id, _, _) => id == tx.user_id)
  kept_details = tx.keeps_rule("only a restaurant changes its own details", only_own_details)
  proved require kept_details
}

// ## Posting, taking and releasing a drum

pub fn check_drums(before: State, after: State, edit tx: Tx) {
  kept_postings = tx.keeps_rule(
    "only its restaurant posts or edits a drum, and no stranger withdraws it",
    only_restaurant_edits(before, after, tx),
  )
  proved require kept_postings

  // Only guarded, since an honest call can break it. One that was on its way when its sender was
  // promoted gets past access.stet.
  tx.guard_rule(
    "only someone who is a restaurant now posts a drum, and only a driver starts a route",
    added_only_for_own_role(before, after, tx),
    message: "Your role has just changed, so that wasn't saved.",
  )

  kept_one_taker = tx.keeps_rule(
    "a drum is only taken while it's waiting, by the driver who gets it",
    taken_only_while_waiting(before, after, tx),
  )
  proved require kept_one_taker

  kept_workable = tx.keeps_rule(
    "a drum is only taken if the route then works",
    taken_only_if_route_works(before, after, tx),
  )
  proved require kept_workable

  // Proved from valid rows, for anyone who is signed in. The midnight job has no user, and the
  // prover isn't told that it only runs once a route has closed.
  by_right = released_only_by_right(before, after, tx)
  tx.guard_rule("only its driver or a dispatcher releases a drum before midnight", by_right)
  if not tx.skips_proof {
    proved require if tx.user_id != "" and is_valid(before) { by_right }
  }
}

// A driver's quote rests on what was posted, so a drum that's taken can only be withdrawn
// or collected.
fn only_restaurant_edits(before: State, after: State, tx: Tx) -> Bool {
  after.drums.all_changes(before.drums, (id, was, new) => match (was, new) {
    (some(old_drum), some(new_drum)) => {
      Drum { ..new_drum, driver_id: old_drum.driver_id } == old_drum
        or (old_drum.driver_id is none
          and old_drum.restaurant_id == tx.user_id
          and new_drum.restaurant_id == tx.user_id)
    }
    (none, some(drum)) => drum.restaurant_id == tx.user_id
    (some(drum), none) => {
      drum.restaurant_id == tx.user_id
        or tx.role >= Role.dispatcher.rank()
        or after.collections.has((after.town.time_at(tx.now).date, id))
    }
    (none, none) => true
  })
}

// This goes by the role that's saved now. `tx.role` is the one that the call arrived with.
fn added_only_for_own_role(before: State, after: State, tx: Tx) -> Bool {
  after.drums.all_changes(before.drums, (_, was, new) => {
    (none, some(drum)) = (was, new) else return true
    not has_another_role(tx, drum.restaurant_id, :restaurant)
  })
    and after.routes.all_changes(before.routes, (id, was, _) => {
      was is not none or not has_another_role(tx, id, :driver)
    })
}

fn has_another_role(tx: Tx, id: Str, role: Role) -> Bool {
  tx.members.get(id) is some(member) and member.role != role.rank()
}

fn taken_only_while_waiting(before: State, after: State, tx: Tx) -> Bool {
  after.drums.all_changes(before.drums, (_, was, new) => {
    taker = new_driver(was, new) else return true
    was is some(drum) and drum.driver_id is none and taker == tx.user_id
  })
}

fn taken_only_if_route_works(before: State, after: State, tx: Tx) -> Bool {
  after.drums.all_changes(before.drums, (_, was, new) => {
    taker = new_driver(was, new) else return true
    after.routes.get(taker) is some(route) and route.works(after.town, tx.now)
  })
}

// Who has the drum now, if they didn't before.
fn new_driver(was: Drum?, new: Drum?) -> Text? {
  if new?.driver_id == was?.driver_id { none } else { new?.driver_id }
}

fn released_only_by_right(before: State, after: State, tx: Tx) -> Bool {
  after.drums.all_changes(before.drums, (_, was, new) => {
    holder = was?.driver_id else return true
    drum = new else return true
    drum.driver_id == holder
      or holder == tx.user_id
      or tx.role >= Role.dispatcher.rank()
      or (before.routes.get(holder) is some(route) and route.closes_at <= tx.now)
  })
}

// ## Collections

pub fn check_collections(before: State, after: State, edit tx: Tx) {
  // Proved from valid rows.
  are_real = collections_are_real(before, after, tx)
  tx.guard_rule("a collection records a drum that its driver had, once", are_real)
  if not tx.skips_proof {
    proved require if is_valid(before) { are_real }
  }

  kept_collections = tx.keeps_rule(
    "a collection is never changed",
    after.collections.all_old_rows(before.collections, _ => false),
  )
  proved require kept_collections
}

fn collections_are_real(before: State, after: State, tx: Tx) -> Bool {
  after.collections.all_changes(before.collections, (key, _, new) => {
    record = new else return true
    drum = before.drums.get(key.1) else return false
    not after.drums.has(key.1)
      and key.0 == after.town.time_at(tx.now).date
      and drum.driver_id == tx.user_id
      and record.driver_id == tx.user_id
      and record.restaurant_id == drum.restaurant_id
      and record.posted_liters == drum.liters
      and after.routes.get(tx.user_id) is some(route)
      and route.aboard.last() == DrumStop { ..drum.stop(key.1), liters: record.liters }
  })
}
