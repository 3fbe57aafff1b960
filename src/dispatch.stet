// The dispatcher's view of the day, and what they can do when it goes wrong.
import calls { Seen }
import server/backend { Now, Staff, User }
import ./access
import ./account
import ./arrival_definitions { keeps_any_stop_reached }
import ./assignments
import ./drums
import ./drums { Posting }
import ./gaps
import ./gaps { Gap }
import ./offers
import ./plans
import ./plans { Pickup, Plan }
import ./route { DrumStop, Route }
import ./state { Entrance, State }
import ./town { DepotTime }

pub data BestFit { driver: Text, extra_minutes: Int, adds_unloading: Bool }

// `best_fit` is the driver with the smallest detour, or none if it fits nobody's route.
pub data WaitingDrum { pickup: Pickup, entrance: Entrance?, posted_at: Moment, best_fit: BestFit? }

pub data Overview {
  now: DepotTime,
  plans: List<Plan>,
  waiting: List<WaitingDrum>,
  liters_collected: Int,
}

data Truck { driver: Text, route: read Route, minute: Int, open: List<Gap?> }

export query overview(staff: Staff, db: State, now: Now) -> Overview {
  (user, local) = (User.of_staff(staff), db.town.time_at(now))
  routes = db.routes.all().to_list()
  var trucks = List<Truck>()
  for (driver_id, route) in routes {
    minute = route.minute_at(now)
    open = gaps.find(db.town, route, minute)
    trucks.push(Truck { driver: account.name_of(db, driver_id), route, minute, open })
  }

  Overview {
    now: local,
    plans: routes.map(((driver_id, route)) => plans.describe(db, user, driver_id, route, now)),
    waiting: access.waiting_drums(db, user).map(((id, drum)) => WaitingDrum {
      pickup: plans.pickup(db, drum.stop(id)),
      entrance: access.entrance(db, user, drum.restaurant_id),
      posted_at: drum.posted_at,
      best_fit: best_fit(db, trucks, drum.stop(id)),
    }),
    liters_collected: db.collections.all().under(local.date).values().sum(it => it.liters),
  }
}

fn best_fit(db: State, trucks: [Truck], stop: DrumStop) -> BestFit? {
  proved require every truck in trucks {
    gaps.are_gaps_of(db.town, truck.route, truck.minute, truck.open)
  }

  fits = trucks.filter_map(truck => {
    offer = try offers.best(db.town, truck.route, truck.minute, truck.open, stop)
    some(BestFit {
      driver: truck.driver,
      extra_minutes: offer.extra_minutes,
      adds_unloading: offer.unloading is not :without,
    })
  })

  fits.min_by(fit => fit.extra_minutes)
}

// Naming the driver keeps a screen that's out of date from taking the drum off someone else.
export mutation release(_: Staff, edit db: State, driver_id: Text, drum_id: Text) {
  claim every id: Text { keeps_any_stop_reached(old db, db, id) }

  // Any other drum on that route can be released.
  claim if (old db).routes.row(driver_id) is some(was) {
    succeeds
      == (was.ahead.any(stop => stop.is_drum(drum_id))
        and not (was.progress is :arrived(_) and was.ahead[0].is_drum(drum_id)))
  }

  stop = access.stop_on(route_of(db, driver_id), drum_id)
  assignments.check_driver_is_not_there(db, driver_id, drum_id)
  assignments.take_away(edit db, driver_id, stop, "A dispatcher released it.")
}

// The ids of a route, of the drums that it has collected, and of its stops ahead.
pub data RouteAndStops { route_id: Text, collected: List<Text> = [], ahead: List<Text> = [] }

export mutation end_route(_: Staff, edit db: State, driver_id: Text, seen: Seen<RouteAndStops>) {
  claim if succeeds { (old db).routes.row(driver_id)?.id == seen.value.route_id }

  route = route_of(db, driver_id)
  seen.check_unchanged(RouteAndStops {
    route_id: route.id,
    collected: route.collected().map(stop => stop.drum_id),
    ahead: route.ahead.map(stop => Text(stop.id())),
  })

  assignments.end_route(edit db, driver_id)
}

// For a drum that isn't really there.
export mutation withdraw(_: Staff, edit db: State, drum_id: Text, seen: Seen<Posting>) {
  drum = db.drums.get(drum_id) else fail calls.not_found("That drum is no longer on the board.")
  if drum.driver_id is not none { fail calls.invalid("A driver has just taken that drum.") }
  seen.check_unchanged(drums.posting_of(drum))
  db.drums.remove(drum_id)
}

fn route_of(db: State, driver_id: Str) -> Route {
  db.routes.get(driver_id) else fail calls.not_found("That route has already ended.")
}
