// How a route may change, for `State.rules`. Offers are planned from these fields, so a write that
// bent one would make room or time that the truck doesn't have.
import server/saved_state { Tx }
import ./news { oil_warning }
import ./roles { Role }
import ./route { DrumStop, Route, Stop }
import ./state { State }

pub fn begins_empty_and_keeps_its_day(before: State, after: State, tx: Tx) -> Bool {
  after.routes.all_changes(before.routes, (_, old_route, new_route) => {
    now = new_route else return true
    if old_route is some(was) {
      return now.date == was.date and now.closes_at == was.closes_at and now.clock == was.clock
    }

    today = after.town.time_at(tx.now).date
    now == Route {
      id: now.id,
      date: today,
      closes_at: after.town.end_of(today),
      clock: after.town.clock_on(today),
      shift: now.shift,
      drives: 0,
    }
  })
}

// Hours are cut if they end sooner, or if they make the truck leave later.
pub fn hours_are_only_cut_if_it_works(before: State, after: State, tx: Tx) -> Bool {
  after.routes.all_changes(before.routes, (_, old_route, new_route) => {
    (some(was), some(now)) = (old_route, new_route) else return true
    if now.shift.hours == was.shift.hours { return true }
    minute = was.minute_at(tx.now)
    now.works(after.town, tx.now)
      or (now.departure(after.town, minute).minute <= was.departure(before.town, minute).minute
        and now.shift.hours.end(now.clock) >= was.shift.hours.end(was.clock))
  })
}

pub fn ended_only_by_right(before: State, after: State, tx: Tx) -> Bool {
  after.routes.all_changes(before.routes, (id, old_route, new_route) => {
    (some(was), none) = (old_route, new_route) else return true
    id == tx.user_id or tx.role >= Role.dispatcher.rank() or was.closes_at <= tx.now
  })
}

pub fn oil_stays_in_the_tank(before: State, after: State, tx: Tx) -> Bool {
  after.routes.all_changes(before.routes, (id, old_route, new_route) => {
    (some(was), some(now)) = (old_route, new_route) else return true
    if now.aboard == was.aboard or now.unloaded != was.unloaded { return true }
    latest = now.aboard.last() else return false
    id == tx.user_id
      and now.aboard[..now.aboard.size - 1] == was.aboard
      and after.collections.get((after.town.time_at(tx.now).date, latest.drum_id)) is some(record)
      and record.liters == latest.liters
      and record.posted_liters is some(posted)
      and was.ahead.has(:drum(DrumStop { ..latest, liters: posted }))
  })
}

pub fn unloads_what_is_aboard(before: State, after: State, tx: Tx) -> Bool {
  after.routes.all_changes(before.routes, (id, old_route, new_route) => {
    (some(was), some(now)) = (old_route, new_route) else return true
    if now.unloaded == was.unloaded { return true }
    latest = now.unloaded.last() else return false
    id == tx.user_id
      and now.unloaded[..now.unloaded.size - 1] == was.unloaded
      and was.ahead.first() == :unloading(latest.id)
      and now.ahead == was.ahead[1..]
      and latest.minute == was.minute_at(tx.now)
      and latest.drums == was.aboard
      and now.aboard.is_empty()
  })
}

pub fn only_driver_changes_unloadings(before: State, after: State, tx: Tx) -> Bool {
  after.routes.all_changes(before.routes, (id, old_route, new_route) => {
    (some(was), some(now)) = (old_route, new_route) else return true
    id == tx.user_id
      or (was.ahead.all(stop => stop is :drum(_) or now.ahead.has(stop))
        and now.ahead.all(stop => stop is :drum(_) or was.ahead.has(stop)))
  })
}

// The drum that the driver had arrived for, if this change takes it off their route.
fn lost_at_its_door(old_route: Route?, new_route: Route?) -> DrumStop? {
  was = try old_route
  (:arrived(_), some(:drum(drum))) = (was.progress, was.ahead.first()) else return none
  if new_route is some(now) and now.ahead.has(:drum(drum)) { none } else { drum }
}

// Its oil may already be in the tank.
pub fn drum_stays_while_its_driver_is_there(before: State, after: State, tx: Tx) -> Bool {
  after.routes.all_changes(before.routes, (id, old_route, new_route) => {
    drum = lost_at_its_door(old_route, new_route) else return true
    id == tx.user_id
      or new_route is none
      or (tx.members.get(drum.restaurant_id) is some(owner)
        and (owner.disabled or owner.role != Role.restaurant.rank()))
  })
}

pub fn driver_is_told_of_lost_oil(before: State, after: State, tx: Tx) -> Bool {
  after.routes.all_changes(before.routes, (id, old_route, new_route) => {
    drum = lost_at_its_door(old_route, new_route) else return true
    id == tx.user_id
      or (after.news.get((id, drum.drum_id)) is some(told) and told.ends_with(oil_warning))
  })
}

fn has_finished_a_stop(was: Route, now: Route) -> Bool {
  now.aboard != was.aboard or now.unloaded != was.unloaded
}

// The rules about drums say who may add a stop or remove one.
pub fn stops_keep_their_order(before: State, after: State) -> Bool {
  after.routes.all_changes(before.routes, (_, old_route, new_route) => {
    (some(was), some(now)) = (old_route, new_route) else return true
    now.ahead == was.ahead.filter(stop => now.ahead.has(stop))
      or was.ahead == now.ahead.filter(stop => was.ahead.has(stop))
  })
}

pub fn reports_count_for_one_drive(before: State, after: State, tx: Tx) -> Bool {
  after.routes.all_changes(before.routes, (id, old_route, new_route) => {
    (some(was), some(now)) = (old_route, new_route) else return true
    if has_finished_a_stop(was, now) { return now.progress is :parked }
    if now.ahead.first() != was.ahead.first() {
      return match was.progress {
        :set_off(_) | :lost_its_stop => now.progress is :lost_its_stop
        :parked | :arrived(_) => now.progress is :parked
      }
    }

    now.progress == was.progress
      or (id == tx.user_id and may_report(was, now, was.minute_at(tx.now)))
  })
}

fn may_report(was: Route, now: Route, minute: Int) -> Bool {
  match (was.progress, now.progress) {
    (:parked, :set_off(left)) => left == minute
    (:parked | :set_off(_) | :lost_its_stop, :arrived(since)) => {
      since == minute and not now.ahead.is_empty()
    }
    (:set_off(_), :parked) => true
    (_, :parked) => now.place is not none
    else => false
  }
}

// With `reports_count_for_one_drive`, an id and a number stand for one drive to one stop, for
// good.
pub fn each_drive_has_its_own_number(before: State, after: State) -> Bool {
  after.routes.all_changes(before.routes, (_, old_route, new_route) => {
    (some(was), some(now)) = (old_route, new_route) else return true
    has_set_off = now.progress is :set_off(_) and now.progress != was.progress
    now.id == was.id
      and if has_set_off { now.drives > was.drives } else { now.drives == was.drives }
  })
}

pub fn gains_no_stop_between_places(before: State, after: State) -> Bool {
  after.routes.all_changes(before.routes, (_, old_route, new_route) => {
    (some(was), some(now)) = (old_route, new_route) else return true
    not was.is_between_places() or now.ahead.all(stop => was.ahead.has(stop))
  })
}

pub fn only_driver_gives_place(before: State, after: State, tx: Tx) -> Bool {
  after.routes.all_changes(before.routes, (id, old_route, new_route) => {
    (some(was), some(now)) = (old_route, new_route) else return true
    if has_finished_a_stop(was, now) { return now.place is none }

    // By arriving, they've given that stop's district.
    if was.progress is :arrived(_) and now.ahead.first() != was.ahead.first() {
      return now.place == was.ahead.first()?.spot().district
    }

    now.place == was.place
      or (id == tx.user_id and now.place is not none and now.progress is :parked)
  })
}
