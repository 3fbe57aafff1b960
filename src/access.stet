// Who may see and do what. Queries and mutations get their rows from these functions, and don't
// test the user themselves.
import calls
import time { Date, YearMonth }
import server/backend { Staff, Tx, User }
import server/private_rows
import ./roles { Role }
import ./route { DrumStop, Route }
import ./state { Collection, Drum, Entrance, State }

// ## Roles

pub fn check_restaurant(user: User) {
  if user.role != Role.restaurant.rank() { fail calls.forbidden("That's only for restaurants.") }
}

pub fn check_driver(user: User) {
  if user.role != Role.driver.rank() { fail calls.forbidden("That's only for drivers.") }
}

fn is_dispatcher(user: User) -> Bool { user.role >= Role.dispatcher.rank() }

// Dispatchers say who drives, but only an admin appoints dispatchers and admins.
pub fn roles_to_give(staff: Staff) -> List<Role> {
  Role.all.filter(role => role.rank() < staff.role or staff.role >= Role.admin.rank())
}

pub fn check_may_give(staff: Staff, role: Role) {
  if not roles_to_give(staff).has(role) {
    fail calls.forbidden("Only an admin can appoint a dispatcher or an admin.")
  }
}

// ## Restaurants

// A restaurant's row stays after it's disabled or given another role, since collections name it.
pub fn is_active_restaurant(tx: Tx, id: Str) -> Bool {
  tx.members.get(id) is some(member)
    and member.role == Role.restaurant.rank()
    and not member.disabled
}

// This is the only way to read an entrance (main.stet). It's none if the user may not see it.
pub fn entrance(db: State, user: User, restaurant_id: Str) -> Entrance? {
  claim if result is not none {
    user.id == restaurant_id
      or user.role >= Role.dispatcher.rank()
      or (db.routes.row(user.id) is some(route)
        and any stop in route.ahead { stop is :drum(drum) and drum.restaurant_id == restaurant_id })
  }

  is_coming = db.routes.get(user.id) is some(route)
    and route.ahead.any(stop => stop is :drum(drum) and drum.restaurant_id == restaurant_id)
  if not (user.id == restaurant_id or is_dispatcher(user) or is_coming) { return none }
  stored = try db.entrances.get(restaurant_id)
  stored.read(private_rows.read_as(restaurant_id))
}

// ## Drums

// With their ids, oldest first.
pub fn own_drums(db: State, user: User) -> List<(Text, Drum)> {
  check_restaurant(user)
  db.drums.all_with_key(it => it.restaurant, user.id).to_list()
}

pub fn own_drum(db: State, user: User, id: Str) -> Drum {
  check_restaurant(user)
  if db.drums.get(id) is some(drum) and drum.restaurant_id == user.id { return drum }
  fail calls.not_found("That drum is no longer on the board.")
}

// The drums that nobody has taken, oldest first.
pub fn waiting_drums(db: State, user: User) -> List<(Text, Drum)> {
  if not is_dispatcher(user) { check_driver(user) }
  db.drums.all().to_list().filter(((_, drum)) => drum.driver_id is none)
}

pub fn waiting_drum(db: State, user: User, id: Str) -> Drum {
  check_driver(user)
  drum = db.drums.get(id) else fail calls.not_found("That drum is no longer on the board.")
  if drum.driver_id == user.id { fail calls.invalid("That drum is already on your route.") }
  if drum.driver_id is not none {
    fail calls.invalid("Another driver has just taken that drum.")
  }

  drum
}

// ## Routes

pub fn route_if_any(db: State, user: User) -> Route? {
  check_driver(user)
  db.routes.get(user.id)
}

pub fn own_route(db: State, user: User) -> Route {
  route_if_any(db, user)
    else fail calls.invalid("You have no route now. Enter your tank and hours to start one.")
}

pub fn stop_on(route: Route, drum_id: Str) -> DrumStop {
  some(:drum(drum)) = route.ahead.first_where(stop => stop.is_drum(drum_id))
    else fail calls.not_found("That drum is no longer on this route.")
  drum
}

// ## Collections

pub fn collections(db: State, user: User, month: YearMonth) -> List<((Date, Text), Collection)> {
  claim every row in result {
    user.id == row.1.restaurant_id
      or user.id == row.1.driver_id
      or user.role >= Role.dispatcher.rank()
  }

  claim every row in result { db.collections.row(row.0) == row.1 }

  days = month.first_day().through(month.last_day())
  days.flat_map(day => db.collections.all().under(day).to_list()).filter(((_, saved)) => {
    is_dispatcher(user) or saved.restaurant_id == user.id or saved.driver_id == user.id
  })
}
