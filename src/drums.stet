// A restaurant's own drums, from posting until they're collected or withdrawn.
import calls { Edit, Seen }
import server/backend { Now, Tx, User }
import ../share/clock { DayClock, Hours }
import ./access
import ./account
import ./arrival_definitions { is_loading_in_time, keeps_any_stop_reached }
import ./assignments
import ./route { Liters }
import ./state { Drum, Restaurant, State }

// One account mustn't be able to bury the board.
const max_drums_each = 20

pub data Posting { liters: Liters, door: Hours }

// `driver` is the name of whoever has taken it.
pub data OwnDrum { key id: Text, posting: Posting, posted_at: Moment, driver: Text? }

// What the depot's clock should show when loading begins. This moves as time passes, so it isn't
// part of what a restaurant has to have seen before it withdraws a drum.
pub data Arrival { minute: Int, is_on_the_way: Bool, is_there: Bool, is_late: Bool }

// `needs_minutes` is the loading time, if the drum is waiting and its door is open for less than
// that.
pub data TrackedDrum { drum: OwnDrum, arrival: Arrival?, needs_minutes: Int? }

export query mine(user: User, db: State, now: Now) -> List<TrackedDrum> {
  today = db.town.clock_on(db.town.time_at(now).date)
  access.own_drums(db, user).map(((id, drum)) => TrackedDrum {
    drum: shown(db, id, drum),
    arrival: arrival(db, id, drum, now),
    needs_minutes: needs_minutes(drum, today, db.town.settings.loading_minutes),
  })
}

// The hours on the drum that they posted last, to save typing them again.
export query usual_door(user: User, db: State) -> Hours? {
  access.check_restaurant(user)
  db.restaurants.get(user.id)?.usual_door
}

export mutation post(user: User, edit db: State, edit tx: Tx, posting: Posting) -> Text {
  if access.own_drums(db, user).size >= max_drums_each {
    fail calls.invalid("You already have {max_drums_each} drums on the board, which is the most.")
  }

  restaurant =
    db.restaurants.get(user.id) else fail calls.invalid("Fill in your restaurant's details first.")
  if not db.town.has_district(restaurant.district) {
    fail calls.invalid("Your district has been removed. Choose another, under Restaurant.")
  }

  db.restaurants.put(user.id, Restaurant { ..restaurant, usual_door: posting.door })
  id = tx.new_id()
  db.drums.insert(id, Drum {
    restaurant_id: user.id,
    district: restaurant.district,
    liters: posting.liters,
    door: posting.door,
    posted_at: tx.now,
  })

  id
}

export mutation update(user: User, edit db: State, id: Text, change: Edit<Posting>) -> Posting {
  drum = access.own_drum(db, user, id)
  if drum.driver_id is not none {
    fail calls.invalid(
      "A driver has taken this drum as it is. To change it, withdraw it and post it again."
    )
  }

  posting = change.over(posting_of(drum))
  db.drums.put(id, Drum { ..drum, liters: posting.liters, door: posting.door })
  posting
}

export mutation withdraw(user: User, edit db: State, seen: Seen<OwnDrum>) {
  claim every driver_id: Text { keeps_any_stop_reached(old db, db, driver_id) }

  id = seen.value.id
  drum = access.own_drum(db, user, id)
  if drum.driver_id is some(holder) { assignments.check_driver_is_not_there(db, holder, id) }
  seen.check_unchanged(shown(db, id, drum))
  assignments.withdraw(edit db, id)
}

pub fn posting_of(drum: Drum) -> Posting { Posting { liters: drum.liters, door: drum.door } }

fn shown(db: State, id: Str, drum: Drum) -> OwnDrum {
  driver = drum.driver_id.map(it => account.name_of(db, it))
  OwnDrum { id, posting: posting_of(drum), posted_at: drum.posted_at, driver }
}

fn needs_minutes(drum: Drum, today: DayClock, loading_minutes: Int) -> Int? {
  is_too_short = drum.door.end(today) - drum.door.start(today) < loading_minutes
  if drum.driver_id is none and is_too_short { loading_minutes } else { none }
}

fn arrival(db: State, id: Str, drum: Drum, now: Moment) -> Arrival? {
  claim if drum.driver_id is some(holder) and db.routes.row(holder) is some(own) {
    if is_loading_in_time(db.town, own, now) and own.ahead[0] == :drum(drum.stop(id)) {
      result?.is_late == false
    }
  }

  route = try db.routes.get(try drum.driver_id)
  index = try route.ahead.find_where(stop => stop.is_drum(id))
  visit = route.timetable(db.town, route.minute_at(now)).visits[index]
  Arrival {
    minute: route.clock.shows(visit.begins),
    is_on_the_way: route.progress.is_on_the_way_to(index),
    is_there: route.progress.is_at(index),
    is_late: route.ahead[index].is_closed_by(route.clock, visit.leaves),
  }
}
