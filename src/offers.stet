// Which drums fit into a route, where, and for how many more minutes.
import ./definitions { added_minutes, inserted, is_between_places, is_workable }
import ./gaps
import ./gaps { Gap }
import ./route { DrumStop, Route, Stop }
import ./town { Town }

// `position` is how many of the stops ahead come before it, and `back_at` is when the route would
// then end.
pub data Offer { stop: DrumStop, position: Int, extra_minutes: Int, back_at: Int }

// The drums that fit, with the most liters per extra minute first. Ties keep their order.
pub fn ranked(town: Town, route: Route, now: Int, drums: [DrumStop]) -> List<Offer> {
  claim is_permutation(
    result,
    drums.filter_map(stop => best(town, route, now, gaps.find(town, route, now), stop)),
  )
  claim every stop in drums { is_offered_if_it_fits(town, route, now, stop, result) }
  claim every id: Text {
    result.count(offer => offer.stop.drum_id == id) <= drums.count(stop => stop.drum_id == id)
  }

  claim every i in 1..result.size {
    result[i - 1].stop.liters * max(result[i].extra_minutes, 0)
      >= result[i].stop.liters * max(result[i - 1].extra_minutes, 0)
  }

  // A drum is only above another if it has more liters or a smaller detour, or if they tie.
  claim every later in 0..result.size {
    every earlier in 0..later {
      (a, b) = (result[earlier], result[later])
      a.stop.liters > b.stop.liters
        or a.extra_minutes < b.extra_minutes
        or (a.stop.liters == b.stop.liters and a.extra_minutes == b.extra_minutes)
    }
  }

  open = gaps.find(town, route, now)
  var found = drums.filter_map(stop => best(town, route, now, open, stop))
  found.sort_with(pays_better)
  found
}

pub spec fn is_offered_if_it_fits(
  town: Town,
  route: Route,
  now: Int,
  stop: DrumStop,
  found: [Offer],
) -> Bool {
  every position in route.first_open_position()..=route.ahead.size {
    if not is_between_places(route)
        and is_workable(town, route, inserted(route.ahead, position, :drum(stop)), now) {
      any offer in found {
        offer.stop == stop
          and offer.extra_minutes <= added_minutes(town, route, position, :drum(stop))
      }
    }
  }
}

// Multiplying across compares the two rates exactly. It also puts first any drum that adds no
// minutes, or that saves some because the way through its district is quicker than the direct one.
// Those have no rate, so they go by their liters, and then by the minutes that they save.
fn pays_better(a: Offer, b: Offer) -> Bool {
  if a.extra_minutes <= 0 and b.extra_minutes <= 0 {
    return (a.stop.liters, b.extra_minutes) > (b.stop.liters, a.extra_minutes)
  }

  i128(a.stop.liters) * max(b.extra_minutes, 0) > i128(b.stop.liters) * max(a.extra_minutes, 0)
}

// Tries the drum at every position, and gives the one with the smallest detour. Two often tie,
// as when a loop is driven either way round, and then the one that waits less for doors wins.
pub fn best(town: Town, route: Route, now: Int, open: [Gap?], stop: DrumStop) -> Offer? {
  proved require open == gaps.find(town, route, now)

  // What's offered works, and its detour is exactly the change in the route's minutes.
  claim if result is some(offer) {
    offer.stop == stop
      and not is_between_places(route)
      and route.first_open_position() <= offer.position <= route.ahead.size
      and is_workable(town, route, inserted(route.ahead, offer.position, :drum(stop)), now)
      and offer.extra_minutes == added_minutes(town, route, offer.position, :drum(stop))
  }

  // If any position works then the drum is offered, for no more than that position's detour.
  claim every position in route.first_open_position()..=route.ahead.size {
    if not is_between_places(route)
        and is_workable(town, route, inserted(route.ahead, position, :drum(stop)), now) {
      result is some(offer)
        and offer.extra_minutes <= added_minutes(town, route, position, :drum(stop))
    }
  }

  added: List<Stop> = [:drum(stop)]
  var found: Offer? = none
  for position, opening in open {
    gap = opening else continue
    if not gap.has_room(route, added) { continue }
    :on_time(back_at) = gap.timing(town, route, added) else continue
    extra_minutes = gap.detour(town, added)
    if found is some(earlier)
        and (earlier.extra_minutes, earlier.back_at) <= (extra_minutes, back_at) {
      continue
    }

    found = Offer { stop, position, extra_minutes, back_at }
  }

  found
}

pub type Obstacle = between_places | tank | route_is_late | own_door | other_door | end_of_shift

// Why a drum that isn't offered doesn't fit. It goes by the position that comes nearest to working.
pub fn obstacle(town: Town, route: Route, now: Int, open: [Gap?], stop: DrumStop) -> Obstacle {
  if route.is_between_places() { return :between_places }
  if route.loads().all(liters => liters + stop.liters > route.shift.tank) { return :tank }
  if route.problem(town, now) is not none { return :route_is_late }

  added: List<Stop> = [:drum(stop)]
  timings = open.filter_map(gap => gap?.timing(town, route, added))
  if timings.has(:ends_late) { return :end_of_shift }
  if timings.has(:misses_other_door) { :other_door } else { :own_door }
}
