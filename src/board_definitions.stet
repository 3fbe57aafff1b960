// What a driver's offers promise, written for the prover, as definitions.stet is for the planner.
// These read the saved rows themselves, so that they share no helper with board.stet.
import ./board { Board, Quote }
import ./definitions { added_minutes, may_be_offered, minutes_passed, stops_for }
import ./offers { NewUnloading }
import ./plans { Pickup }
import ./route { DrumStop, Route }
import ./state { State }

// It's none unless that drum is on the board, and nobody has taken it.
pub spec fn waiting_stop(db: State, drum_id: Text) -> DrumStop? {
  drum = try db.drums.row(drum_id)
  if drum.driver_id is not none { return none }
  DrumStop {
    drum_id,
    restaurant_id: drum.restaurant_id,
    district: drum.district,
    liters: drum.liters,
    door: drum.door,
  }
}

// The drum is waiting and has those liters and hours, the route works with it and any unloading at
// that position, and the detour is exact.
pub spec fn is_true_quote(db: State, route: Route, moment: Moment, quote: Quote) -> Bool {
  now = minutes_passed(route, moment)
  waiting_stop(db, quote.pickup.drum_id) is some(stop)
    and quote.pickup.liters == stop.liters
    and quote.pickup.door == stop.door
    and may_be_offered(db.town, route, now, stop, quote.position, quote.unloading)
    and quote.extra_minutes
      == added_minutes(db.town, route, quote.position, stops_for(stop, quote.unloading))
}

// If the drum may be offered in some way then it's listed, for no more than that way's detour.
pub spec fn is_listed_if_it_fits(
  db: State,
  route: Route,
  moment: Moment,
  stop: DrumStop,
  sent: Board,
) -> Bool {
  every position in 0..=route.ahead.size {
    every unloading: NewUnloading {
      if may_be_offered(db.town, route, minutes_passed(route, moment), stop, position, unloading) {
        any listing in sent.listings {
          listing.quote.pickup.drum_id == stop.drum_id
            and listing.quote.extra_minutes
              <= added_minutes(db.town, route, position, stops_for(stop, unloading))
        }
      }
    }
  }
}

// This compares liters per extra minute. Nothing pays better than a drum that adds no minutes.
pub spec fn pays_as_well(first: Quote, second: Quote) -> Bool {
  first.pickup.liters * max(second.extra_minutes, 0)
    >= second.pickup.liters * max(first.extra_minutes, 0)
}

// No driver would choose the second over the first.
pub spec fn is_plainly_better(first: Quote, second: Quote) -> Bool {
  first.pickup.liters >= second.pickup.liters
    and first.extra_minutes <= second.extra_minutes
    and (first.pickup.liters, first.extra_minutes) != (second.pickup.liters, second.extra_minutes)
}
