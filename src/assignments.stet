// Taking drums off a route, which drivers, restaurants and dispatchers can all cause. A drum and
// the route that it's on always change together.
import calls
import ./route { Stop }
import ./state { State }

// Takes a drum off its driver's route, so that it's waiting again.
pub fn put_back(edit db: State, driver_id: Str, drum_id: Str) -> Stop {
  route = db.routes.get(driver_id) else fail not_on_route()
  stop = route.stop_for(drum_id) else fail not_on_route()
  db.routes.put(driver_id, route.without(drum_id))
  _ = db.drums.update(drum_id, drum => { drum.driver_id = none })
  stop
}

pub fn not_on_route() -> calls.CallError {
  calls.not_found("That drum is no longer on this route.")
}
