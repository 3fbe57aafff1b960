// What a driver who has arrived at a stop is promised, written for the prover. The claims in
// dispatch.stet, drums.stet and plans.stet hold the code to it, so don't merge the two.
import ./definitions { first_reaches, minutes_passed }
import ./route { Route }
import ./state { State }
import ./town { Town }

// A driver who has arrived with time to load is on time for as long as the door stays open.
pub spec fn is_loading_in_time(town: Town, route: Route, moment: Moment) -> Bool {
  (:arrived(minute), some(:drum(here))) = (route.progress, route.ahead.first()) else return false
  closes = first_reaches(route.clock, here.door.until)
  latest_start = closes - town.settings.loading_minutes
  minute <= latest_start
    and first_reaches(route.clock, here.door.from) <= latest_start
    and first_reaches(route.clock, route.shift.hours.from) <= latest_start
    and minutes_passed(route, moment) <= closes
}

// A driver who had arrived at a stop is still at it, since the same minute.
pub spec fn keeps_any_stop_reached(before: State, after: State, driver_id: Str) -> Bool {
  was = before.routes.row(driver_id) else return true
  was.progress is not :arrived(_)
    or (after.routes.row(driver_id) is some(now)
      and now.progress == was.progress
      and now.ahead.first() == was.ahead.first())
}
