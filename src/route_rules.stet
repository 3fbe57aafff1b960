// How a route may change, for `State.rules`. Offers are planned from these fields, so a write that
// bent one would make room or time that the truck doesn't have.
import server/saved_state { Tx }
import ./news { oil_warning }
import ./roles { Role }
import ./route { DrumStop, Route, Stop }
import ./state { State }
import ./valid_state { is_valid }

// Tests each route that the change has edited, and not one that it began or ended. `holds` is given
// its driver's id, the route as it was, and the new one.
fn all_edits(before: State, after: State, holds: fn(Str, Route, Route) -> Bool) -> Bool {
  after.routes.all_changes(before.routes, (id, old_route, new_route) => {
    (some(was), some(new)) = (old_route, new_route) else return true
    holds(id, was, new)
  })
}

// ## Beginning a route, changing its hours and ending it

pub fn check_days(before: State, after: State, edit tx: Tx) {
  kept_day = tx.keeps_rule(
    "a route begins empty, on the depot's date, and keeps that day",
    begins_empty_and_keeps_its_day(before, after, tx),
  )
  proved require kept_day

  kept_shifts = tx.keeps_rule(
    "only its driver sets a route's tank and hours",
    only_driver_sets_shift(before, after, tx),
  )
  proved require kept_shifts

  kept_hours = tx.keeps_rule(
    "a route's hours are only cut if it then works",
    hours_are_only_cut_if_it_works(before, after, tx),
  )
  proved require kept_hours

  // Proved for anyone who is signed in. The midnight job has no user, and the prover isn't told
  // that it only runs once a route has closed.
  by_right = ended_only_by_right(before, after, tx)
  tx.guard_rule("only its driver or a dispatcher ends a route before midnight", by_right)
  if not tx.skips_proof {
    proved require if tx.user_id != "" { by_right }
  }
}

fn begins_empty_and_keeps_its_day(before: State, after: State, tx: Tx) -> Bool {
  after.routes.all_changes(before.routes, (_, old_route, new_route) => {
    new = new_route else return true
    if old_route is some(was) {
      return new.date == was.date and new.closes_at == was.closes_at and new.clock == was.clock
    }

    today = after.town.time_at(tx.now).date
    new == Route {
      id: new.id,
      date: today,
      closes_at: after.town.end_of(today),
      clock: after.town.clock_on(today),
      shift: new.shift,
      drives: 0,
    }
  })
}

fn only_driver_sets_shift(before: State, after: State, tx: Tx) -> Bool {
  after.usual_shifts.all_changes(before.usual_shifts, (id, _, _) => id == tx.user_id)
    and after.routes.all_changes(before.routes, (id, was, new) => {
      id == tx.user_id or new is none or new?.shift == was?.shift
    })
}

// Hours are cut if they end sooner, or if they make the truck leave later.
fn hours_are_only_cut_if_it_works(before: State, after: State, tx: Tx) -> Bool {
  all_edits(before, after, (_, was, new) => {
    if new.shift.hours == was.shift.hours { return true }
    minute = was.minute_at(tx.now)
    new.works(after.town, tx.now)
      or (new.departure(after.town, minute).minute <= was.departure(before.town, minute).minute
        and new.shift.hours.end(new.clock) >= was.shift.hours.end(was.clock))
  })
}

fn ended_only_by_right(before: State, after: State, tx: Tx) -> Bool {
  after.routes.all_changes(before.routes, (id, old_route, new_route) => {
    (some(was), none) = (old_route, new_route) else return true
    id == tx.user_id or tx.role >= Role.dispatcher.rank() or was.closes_at <= tx.now
  })
}

// ## The oil that's aboard, and the stops ahead

pub fn check_loads_and_stops(before: State, after: State, edit tx: Tx) {
  kept_oil = tx.keeps_rule(
    "until it's unloaded, what's aboard only grows, by the drum that's just been collected",
    oil_stays_in_the_tank(before, after, tx),
  )
  proved require kept_oil

  kept_unloadings = tx.keeps_rule(
    "only its driver finishes an unloading, when it's next, and it takes just what was aboard",
    unloads_what_is_aboard(before, after, tx),
  )
  proved require kept_unloadings

  kept_own_unloadings = tx.keeps_rule(
    "only its driver adds or removes an unloading",
    only_driver_changes_unloadings(before, after, tx),
  )
  proved require kept_own_unloadings

  // Proved from valid rows.
  in_order = stops_keep_their_order(before, after)
  tx.guard_rule("the stops ahead keep their order", in_order)
  if not tx.skips_proof {
    proved require if is_valid(before) { in_order }
  }
}

fn oil_stays_in_the_tank(before: State, after: State, tx: Tx) -> Bool {
  all_edits(before, after, (id, was, new) => {
    if new.aboard == was.aboard or new.unloaded != was.unloaded { return true }
    latest = new.aboard.last() else return false
    id == tx.user_id
      and new.aboard[..new.aboard.size - 1] == was.aboard
      and after.collections.get((after.town.time_at(tx.now).date, latest.drum_id)) is some(record)
      and record.liters == latest.liters
      and record.posted_liters is some(posted)
      and was.ahead.has(:drum(DrumStop { ..latest, liters: posted }))
  })
}

fn unloads_what_is_aboard(before: State, after: State, tx: Tx) -> Bool {
  all_edits(before, after, (id, was, new) => {
    if new.unloaded == was.unloaded { return true }
    latest = new.unloaded.last() else return false
    id == tx.user_id
      and new.unloaded[..new.unloaded.size - 1] == was.unloaded
      and was.ahead.first() == :unloading(latest.id)
      and new.ahead == was.ahead[1..]
      and latest.minute == was.minute_at(tx.now)
      and latest.drums == was.aboard
      and new.aboard.is_empty()
  })
}

fn only_driver_changes_unloadings(before: State, after: State, tx: Tx) -> Bool {
  all_edits(before, after, (id, was, new) => {
    id == tx.user_id
      or (was.ahead.all(stop => stop is :drum(_) or new.ahead.has(stop))
        and new.ahead.all(stop => stop is :drum(_) or was.ahead.has(stop)))
  })
}

// The rules about drums say who may add a stop or remove one.
fn stops_keep_their_order(before: State, after: State) -> Bool {
  all_edits(before, after, (_, was, new) => {
    new.ahead == was.ahead.filter(stop => new.ahead.has(stop))
      or was.ahead == new.ahead.filter(stop => was.ahead.has(stop))
  })
}

// ## Where the truck is

pub fn check_reports(before: State, after: State, edit tx: Tx) {
  kept_progress = tx.keeps_rule(
    "only its driver says when a truck sets off or arrives, and that counts for one drive",
    reports_count_for_one_drive(before, after, tx),
  )
  proved require kept_progress

  kept_numbers = tx.keeps_rule(
    "a route keeps its id, and each of its drives has a new number",
    each_drive_has_its_own_number(before, after),
  )
  proved require kept_numbers

  kept_place = tx.keeps_rule(
    "only its driver gives a truck's place, which holds until their next place or finished stop",
    only_driver_gives_place(before, after, tx),
  )
  proved require kept_place

  kept_waiting = tx.keeps_rule(
    "a truck that's between places takes no drum",
    gains_no_stop_between_places(before, after),
  )
  proved require kept_waiting
}

fn reports_count_for_one_drive(before: State, after: State, tx: Tx) -> Bool {
  all_edits(before, after, (id, was, new) => {
    if has_finished_a_stop(was, new) { return new.progress is :parked }
    if new.ahead.first() != was.ahead.first() {
      return match was.progress {
        :set_off(_) | :lost_its_stop => new.progress is :lost_its_stop
        :parked | :arrived(_) => new.progress is :parked
      }
    }

    new.progress == was.progress
      or (id == tx.user_id and may_report(was, new, was.minute_at(tx.now)))
  })
}

fn has_finished_a_stop(was: Route, new: Route) -> Bool {
  new.aboard != was.aboard or new.unloaded != was.unloaded
}

fn may_report(was: Route, new: Route, minute: Int) -> Bool {
  match (was.progress, new.progress) {
    (:parked, :set_off(left)) => left == minute
    (:parked | :set_off(_) | :lost_its_stop, :arrived(since)) => {
      since == minute and not new.ahead.is_empty()
    }
    (:set_off(_), :parked) => true
    (_, :parked) => new.place is not none
    else => false
  }
}

// With `reports_count_for_one_drive`, an id and a number stand for one drive to one stop, for
// good.
fn each_drive_has_its_own_number(before: State, after: State) -> Bool {
  all_edits(before, after, (_, was, new) => {
    has_set_off = new.progress is :set_off(_) and new.progress != was.progress
    new.id == was.id
      and if has_set_off { new.drives > was.drives } else { new.drives == was.drives }
  })
}

fn only_driver_gives_place(before: State, after: State, tx: Tx) -> Bool {
  all_edits(before, after, (id, was, new) => {
    if has_finished_a_stop(was, new) { return new.place is none }

    // By arriving, they've given that stop's district.
    if was.progress is :arrived(_) and new.ahead.first() != was.ahead.first() {
      return new.place == was.ahead.first()?.spot().district
    }

    new.place == was.place
      or (id == tx.user_id and new.place is not none and new.progress is :parked)
  })
}

fn gains_no_stop_between_places(before: State, after: State) -> Bool {
  all_edits(before, after, (_, was, new) => {
    not was.is_between_places() or new.ahead.all(stop => was.ahead.has(stop))
  })
}

// ## A drum that its driver has arrived for

pub fn check_doors(before: State, after: State, edit tx: Tx) {
  // Only guarded, since the prover can't tell that a member has been disabled.
  tx.guard_rule(
    "nobody else takes away a drum that its driver has arrived for, unless its route or restaurant goes",
    drum_stays_while_its_driver_is_there(before, after, tx),
  )

  // Only guarded, since assignments.stet claims nothing about the news. That would take a proof
  // that no drum is both aboard and ahead, or `end_route`'s note about the tank could replace the
  // warning.
  tx.guard_rule(
    "a driver who loses a drum that they had arrived for is told that its oil isn't counted",
    driver_is_told_of_lost_oil(before, after, tx),
  )
}

// Its oil may already be in the tank.
fn drum_stays_while_its_driver_is_there(before: State, after: State, tx: Tx) -> Bool {
  after.routes.all_changes(before.routes, (id, old_route, new_route) => {
    drum = lost_at_its_door(old_route, new_route) else return true
    id == tx.user_id
      or new_route is none
      or (tx.members.get(drum.restaurant_id) is some(owner)
        and (owner.disabled or owner.role != Role.restaurant.rank()))
  })
}

fn driver_is_told_of_lost_oil(before: State, after: State, tx: Tx) -> Bool {
  after.routes.all_changes(before.routes, (id, old_route, new_route) => {
    drum = lost_at_its_door(old_route, new_route) else return true
    id == tx.user_id
      or (after.news.get((id, drum.drum_id)) is some(told) and told.ends_with(oil_warning))
  })
}

// The drum that the driver had arrived for, if this change takes it off their route.
fn lost_at_its_door(old_route: Route?, new_route: Route?) -> DrumStop? {
  was = try old_route
  (:arrived(_), some(:drum(drum))) = (was.progress, was.ahead.first()) else return none
  if new_route is some(new) and new.ahead.has(:drum(drum)) { none } else { drum }
}
