// Which drums fit into a route, where, and for how many more minutes.
import ./definitions
import ./definitions { added_minutes, fits_at, may_be_offered, stops_for }
import ./gaps
import ./gaps { Gap }
import ./route { DrumStop, Route, Stop }
import ./town { Town }

// Whether an offer adds an unloading, and on which side of its drum.
pub type NewUnloading = without | after_drum | before_drum

// `position` is how many of the stops ahead come before what it adds, and `back_at` is when the
// route would then end.
pub data Offer {
  stop: DrumStop,
  position: Int,
  unloading: NewUnloading,
  extra_minutes: Int,
  back_at: Int,
}

// An unloading has no id until it's taken.
pub fn stops_to_add(drum: DrumStop, unloading: NewUnloading, id: Str = "") -> List<Stop> {
  claim result == definitions.stops_with_id(drum, unloading, id)
  claim every other: Text {
    result.count(stop => stop.is_drum(other)) == (if other == drum.drum_id { 1 } else { 0 })
      and result.count(stop => stop == :unloading(other)) <= (if other == id { 1 } else { 0 })
  }

  var stops: List<Stop> = [:drum(drum)]
  if unloading is :after_drum { stops.push(:unloading(id)) }
  if unloading is :before_drum { stops.insert(0, :unloading(id)) }
  stops
}

// The drums that fit, with the most liters per extra minute first. Ties keep their order.
pub fn ranked(town: Town, route: Route, now: Int, open: [Gap?], drums: [DrumStop]) -> List<Offer> {
  proved require gaps.are_gaps_of(town, route, now, open)
  claim is_permutation(result, drums.filter_map(stop => best(town, route, now, open, stop)))
  claim every stop in drums { is_offered_if_it_fits(town, route, now, stop, result) }
  claim every id: Text {
    result.count(offer => offer.stop.drum_id == id) <= drums.count(stop => stop.drum_id == id)
  }

  claim every i in 1..result.size {
    result[i - 1].stop.liters * max(result[i].extra_minutes, 0)
      >= result[i].stop.liters * max(result[i - 1].extra_minutes, 0)
  }

  // A drum is only above another if it has more liters or a smaller detour, or if they tie.
  claim every later in 0..result.size {
    every earlier in 0..later {
      (a, b) = (result[earlier], result[later])
      a.stop.liters > b.stop.liters
        or a.extra_minutes < b.extra_minutes
        or (a.stop.liters == b.stop.liters and a.extra_minutes == b.extra_minutes)
    }
  }

  var found = drums.filter_map(stop => best(town, route, now, open, stop))
  found.sort_with(pays_better)
  found
}

pub spec fn is_offered_if_it_fits(
  town: Town,
  route: Route,
  now: Int,
  stop: DrumStop,
  found: [Offer],
) -> Bool {
  every position in 0..=route.ahead.size {
    every unloading: NewUnloading {
      if may_be_offered(town, route, now, stop, position, unloading) {
        any offer in found {
          offer.stop == stop
            and offer.extra_minutes
              <= added_minutes(town, route, position, stops_for(stop, unloading))
        }
      }
    }
  }
}

// Multiplying across compares the two rates exactly. It also puts first any drum that adds no
// minutes, or that saves some because the way through its district is quicker than the direct one.
// Those have no rate, so they go by their liters, and then by the minutes that they save.
fn pays_better(a: Offer, b: Offer) -> Bool {
  if a.extra_minutes <= 0 and b.extra_minutes <= 0 {
    return (a.stop.liters, b.extra_minutes) > (b.stop.liters, a.extra_minutes)
  }

  i128(a.stop.liters) * max(b.extra_minutes, 0) > i128(b.stop.liters) * max(a.extra_minutes, 0)
}

// Tries the drum at every position, and only if it works at none, with a new unloading too. `open`
// is what `gaps.find` gives, which serves for every drum.
pub fn best(town: Town, route: Route, now: Int, open: [Gap?], stop: DrumStop) -> Offer? {
  proved require gaps.are_gaps_of(town, route, now, open)

  // What's offered works, and its detour is exactly the change in the route's minutes.
  claim if result is some(offer) {
    offer.stop == stop
      and may_be_offered(town, route, now, stop, offer.position, offer.unloading)
      and offer.extra_minutes
        == added_minutes(town, route, offer.position, stops_for(stop, offer.unloading))
  }

  // If any way works then the drum is offered, for no more than that way's detour.
  claim every position in 0..=route.ahead.size {
    every unloading: NewUnloading {
      if may_be_offered(town, route, now, stop, position, unloading) {
        result is some(offer)
          and offer.extra_minutes
            <= added_minutes(town, route, position, stops_for(stop, unloading))
      }
    }
  }

  if best_with(town, route, now, open, stop, :without) is some(plain) { return plain }
  after = best_with(town, route, now, open, stop, :after_drum)
  before = best_with(town, route, now, open, stop, :before_drum)
  (some(first), some(second)) = (after, before) else return after else before
  if second.rank() < first.rank() { second } else { first }
}

// The smallest detour wins. Two often tie, as when a loop is driven either way round, and then the
// one that waits less for doors does.
fn Offer.rank(self) -> (Int, Int, Int) { (@extra_minutes, @back_at, @position) }

fn best_with(
  town: Town,
  route: Route,
  now: Int,
  open: [Gap?],
  stop: DrumStop,
  unloading: NewUnloading,
) -> Offer? {
  proved require gaps.are_gaps_of(town, route, now, open)

  spec wanted = stops_for(stop, unloading)
  claim if result is some(offer) {
    offer.stop == stop
      and offer.unloading == unloading
      and fits_at(town, route, now, offer.position, wanted)
      and offer.extra_minutes == added_minutes(town, route, offer.position, wanted)
  }

  claim every position in 0..=route.ahead.size {
    if fits_at(town, route, now, position, wanted) {
      result is some(offer) and offer.extra_minutes <= added_minutes(town, route, position, wanted)
    }
  }

  added = stops_to_add(stop, unloading)
  var found: Offer? = none
  for position, opening in open {
    invariant every tried in 0..position {
      if fits_at(town, route, now, tried, wanted) {
        found is some(offer) and offer.extra_minutes <= added_minutes(town, route, tried, wanted)
      }
    }

    gap = opening else continue
    if not gap.has_room(route, added) { continue }
    :on_time(back_at) = gap.timing(town, route, added) else continue
    extra_minutes = gap.detour(town, route, added)
    if found is some(earlier) and earlier.rank() < (extra_minutes, back_at, position) { continue }
    found = Offer { stop, position, unloading, extra_minutes, back_at }
  }

  found
}

pub type Obstacle =
  | between_places
  | tank
  | no_time_to_unload
  | route_is_late
  | own_door
  | other_door
  | end_of_shift

// Why a drum that isn't offered doesn't fit. It goes by the position that comes nearest to working.
pub fn obstacle(town: Town, route: Route, now: Int, open: [Gap?], stop: DrumStop) -> Obstacle {
  if route.is_between_places() { return :between_places }
  if stop.liters > route.shift.tank { return :tank }

  // Nothing can join a load once the truck has left to unload it.
  closed = route.ahead[..route.first_open_position()].count(it => it is :unloading(_))
  if route.loads()[closed..].all(liters => liters + stop.liters > route.shift.tank) {
    return :no_time_to_unload
  }

  added = stops_to_add(stop, :without)
  timings = open.filter_map(gap => gap?.timing(town, route, added))
  if timings.any(it => it is :on_time(_)) { return :no_time_to_unload }
  if route.problem(town, now) is not none { return :route_is_late }
  if timings.has(:ends_late) { return :end_of_shift }
  if timings.has(:misses_other_door) { :other_door } else { :own_door }
}
