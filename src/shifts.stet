// A driver's tank and hours, which begin their route for the day.
import calls { Edit }
import server/backend { Now, Tx, User }
import ../share/clock { clock_text }
import ./access
import ./plans
import ./plans { Plan }
import ./route { Route, Shift }
import ./state { State }
import ./town { DepotTime, District }

// `usual` is what they entered last, and `plan` is none until they've started a route. `places`
// are those that they can say they're in.
pub data Day { now: DepotTime, usual: Shift?, plan: Plan?, places: List<District> }

export query today(user: User, db: State, now: Now) -> Day {
  plan = access.route_if_any(db, user).map(route => plans.describe(db, user, user.id, route, now))
  Day {
    now: db.town.time_at(now),
    usual: db.usual_shifts.get(user.id),
    plan,
    places: db.town.districts,
  }
}

// allow(mass-assignment): every part of a Shift is the driver's to set.
export mutation start(user: User, edit db: State, edit tx: Tx, shift: Shift) {
  if access.route_if_any(db, user) is not none {
    fail calls.invalid("You've already started a route today.")
  }

  now = db.town.time_at(tx.now)
  route = Route.empty(db.town, tx.new_id(), now.date, shift)
  if shift.hours.end(route.clock) <= route.minute_at(tx.now) {
    fail calls.invalid("Those hours are over. It's {clock_text(now.minute)} at the depot.")
  }

  db.routes.insert(user.id, route)
  db.usual_shifts.put(user.id, shift)
}

// A route that's running late can still be given more time, even if that doesn't mend it.
// allow(mass-assignment): every part of a Shift is the driver's to set.
export mutation update(user: User, edit db: State, edit tx: Tx, change: Edit<Shift>) -> Shift {
  route = access.own_route(db, user)
  changed = Route { ..route, shift: change.over(route.shift) }
  if not changed.loads_fit() {
    most = route.loads().max() else panic("every route has a load")
    fail calls.invalid("Your route already has a load of {most.with_commas()} L.", field: "tank")
  }

  now = route.minute_at(tx.now)
  has_less_time = changed.shift.hours.end(route.clock) < route.shift.hours.end(route.clock)
    or changed.departure(db.town, now).minute > route.departure(db.town, now).minute
  if has_less_time and not changed.works(db.town, tx.now) {
    fail calls.invalid("Your route doesn't fit in those hours. Release a drum, or finish it.")
  }

  db.routes.put(user.id, changed)
  db.usual_shifts.put(user.id, changed.shift)
  changed.shift
}
