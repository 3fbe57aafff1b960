// What the spec's words mean, written for the prover. None of this runs. The claims in route.stet
// and offers.stet hold the code to it, so don't merge the two.
import ./route { Route, Stop }
import ./town { depot, DistrictId, Town }

// A route's minutes are its driving and its loading, from the depot back to the depot.
pub spec fn route_minutes(town: Town, route: Route) -> Int {
  minutes_home(town, depot, route.collected + route.ahead)
}

pub spec fn minutes_home(town: Town, from: DistrictId, stops: [Stop]) -> Int {
  next = stops.first() else return town.drive(from, depot)
  town.drive(from, next.district)
    + town.settings.loading_minutes
    + minutes_home(town, next.district, stops[1..])
}

// Every stop stays within its hours, the tank never overfills, and the driver finishes on time.
pub spec fn is_workable(town: Town, route: Route, now: Int) -> Bool {
  start = route.departure(town, now)
  (route.collected + route.ahead).sum(stop => stop.liters) <= route.shift.tank
    and is_on_time(town, start.district, start.minute, route.ahead, route.shift.hours.end())
}

// Whether a truck that leaves `from` at `minute` can load at each stop in turn while its door is
// open, and then be back by `deadline`.
pub spec fn is_on_time(
  town: Town,
  from: DistrictId,
  minute: Int,
  stops: [Stop],
  deadline: Int,
) -> Bool {
  next = stops.first() else return minute + town.drive(from, depot) <= deadline
  begins = max(minute + town.drive(from, next.district), next.door.start())
  ends = begins + town.settings.loading_minutes
  ends <= next.door.end() and is_on_time(town, next.district, ends, stops[1..], deadline)
}
