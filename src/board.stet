// The drums that a driver is offered, taking or releasing one, and removing an unloading.
import calls { Seen }
import server/backend { Now, Tx, User }
import ./access
import ./assignments
import ./board_definitions {
  is_listed_if_it_fits, is_plainly_better, is_true_quote, pays_as_well, waiting_stop,
}
import ./definitions { inserted, route_minutes, stops_with_id, tank_holds }
import ./gaps
import ./gaps { Gap }
import ./lemmas
import ./offers
import ./offers { NewUnloading, Obstacle, Offer }
import ./plans
import ./plans { Pickup }
import ./roles { Role }
import ./route { DrumStop, Route, Visit }
import ./state { State }
import ./valid_state { is_valid }

// What a driver agrees to by taking a drum.
pub data Quote { pickup: Pickup, position: Int, unloading: NewUnloading, extra_minutes: Int }

// The times are those that the route would have with this drum, and any new unloading, in it.
pub data Listing { quote: Quote, visit: Visit, unloads_at: Int?, back_at: Int }

pub data Misfit { pickup: Pickup, reason: Text }
pub data Board { listings: List<Listing> = [], misfits: List<Misfit> = [] }

export query mine(user: User, db: State, moment: Now) -> Board {
  claim succeeds == (user.role == Role.driver.rank())
  claim if succeeds and db.routes.row(user.id) is none { result == Board {} }

  // What's listed works, and its detour is exact.
  claim if succeeds and db.routes.row(user.id) is some(own) {
    every listed in result.listings { is_true_quote(db, own, moment, listed.quote) }
  }

  // It's also just what `take_drum` would work out.
  claim if succeeds and db.routes.row(user.id) is some(own) {
    every listed in result.listings { is_current(db, own, moment, listed.quote) }
  }

  // No drum that fits is left out.
  claim if succeeds and db.routes.row(user.id) is some(own) {
    every id: Text {
      if waiting_stop(db, id) is some(stop) { is_listed_if_it_fits(db, own, moment, stop, result) }
    }
  }

  claim if succeeds {
    every i in 1..result.listings.size {
      pays_as_well(result.listings[i - 1].quote, result.listings[i].quote)
    }
  }

  claim if succeeds {
    every later in 0..result.listings.size {
      every earlier in 0..later {
        not is_plainly_better(result.listings[later].quote, result.listings[earlier].quote)
      }
    }
  }

  // Every waiting drum is shown, as an offer or else with a reason, and no other drum is.
  claim if succeeds and db.routes.row(user.id) is not none {
    every id: Text {
      result.listings.count(it => it.quote.pickup.drum_id == id)
          + result.misfits.count(it => it.pickup.drum_id == id)
        == if waiting_stop(db, id) is none { 0 } else { 1 }
    }
  }

  route = access.route_if_any(db, user) else return Board {}
  now = route.minute_at(moment)
  waiting = waiting_stops(db, user)
  open = gaps.find(db.town, route, now)
  ranked = offers.ranked(db.town, route, now, open, waiting)
  listings = ranked.map(offer => listing(db, route, now, offer))
  prove every id: Text {
    listings.count(it => it.quote.pickup.drum_id == id)
      == ranked.count(offer => offer.stop.drum_id == id)
  }

  prove every offer in ranked {
    any listed in listings {
      listed.quote.pickup.drum_id == offer.stop.drum_id
        and listed.quote.extra_minutes == offer.extra_minutes
    }
  }

  Board { misfits: misfits(db, route, now, open, waiting, listings), listings }
}

// The offer is worked out afresh. What the driver saw is only compared with it.
export mutation take_drum(user: User, edit db: State, edit tx: Tx, seen: Seen<Quote>) {
  // The driver's route grows by exactly the minutes that they were quoted.
  claim if succeeds {
    (old db).routes.row(user.id) is some(was)
      and db.routes.row(user.id) is some(longer)
      and route_minutes(db.town, longer) == route_minutes(db.town, was) + seen.value.extra_minutes
  }

  // The drum was waiting, and goes where the quote said, with just the unloading that it named.
  // Nothing else about the route changes.
  spec drum_id = seen.value.pickup.drum_id
  claim if succeeds {
    (old db).routes.row(user.id) is some(was)
      and is_true_quote(old db, was, tx.now, seen.value)
      and waiting_stop(old db, drum_id) is some(taken)
      and db.routes.row(user.id) is some(longer)
      and (any new_id: Text {
        longer.ahead == inserted(
          was.ahead,
          seen.value.position,
          stops_with_id(taken, seen.value.unloading, new_id),
        )
      })
      and Route { ..longer, ahead: was.ahead } == was
  }

  // It's now this driver's, and no other drum or route changes.
  claim if succeeds {
    user.role == Role.driver.rank()
      and db.drums.row(drum_id)?.driver_id == user.id
      and db.drums.differs_only_at((old db).drums, drum_id)
      and db.routes.differs_only_at((old db).routes, user.id)
  }

  claim if user.role == Role.driver.rank() and (old db).routes.row(user.id) is some(was) {
    if is_current(old db, was, tx.now, seen.value) { succeeds }
  }

  route = access.own_route(db, user)
  id = seen.value.pickup.drum_id
  drum = access.waiting_drum(db, user, id)
  (stop, now) = (drum.stop(id), route.minute_at(tx.now))
  open = gaps.find(db.town, route, now)
  offer = offers.best(db.town, route, now, open, stop)
    else fail calls.invalid("That drum no longer fits. {misfit(db, route, now, open, stop).reason}")
  seen.check_unchanged(
    quote(db, offer),
    "That offer has just changed, so you haven't taken it. Have another look.",
  )

  unloading_id = tx.new_id()
  if route.ahead.has(:unloading(unloading_id)) { panic("an id is only given out once") }
  added = offers.stops_to_add(stop, offer.unloading, id: unloading_id)

  // Both stops are new, so the others keep their order and none is there twice.
  prove if is_valid(db) { not route.ahead.has(:drum(stop)) }
  prove if is_valid(db) { added.all(new => not route.ahead.has(new)) }
  prove route.ahead.count(it => it == :unloading(unloading_id)) == 0
  prove if is_valid(db) { route.ahead.count(it => it.is_drum(id)) == 0 }
  proof lemmas.any_id_will_do(
    db.town, route, now, offer.position, stop, offer.unloading, unloading_id,
  )
  db.routes.put(user.id, route.with_stops(offer.position, added))
  db.drums.put(id, state.Drum { ..drum, driver_id: user.id })
  db.news.remove((user.id, id))  // They may have been told that it was off their route.
}

// This calls the code, since its only job is to show that `mine` and `take_drum` agree.
spec fn is_current(db: State, route: Route, moment: Moment, quoted: Quote) -> Bool {
  now = route.minute_at(moment)
  waiting_stop(db, quoted.pickup.drum_id) is some(stop)
    and offers.best(db.town, route, now, gaps.find(db.town, route, now), stop) is some(offer)
    and quoted == quote(db, offer)
}

// Nothing calls this. It proves that whatever `mine` lists can be taken, if nothing has changed.
pub fn listed_quote_is_accepted(user: User, edit db: State, edit tx: Tx, index: Int) -> Bool
    fails nothing {
  claim result

  sent = mine(user, db, tx.now) catch _ { return true }
  listed = sent.listings.get(index) else return true
  take_drum(user, edit db, edit tx, Seen.of(listed.quote)) catch _ { return false }
  true
}

export mutation release(user: User, edit db: State, drum_id: Text) {
  spec is_theirs =
    user.role == Role.driver.rank() and (old db).drums.row(drum_id)?.driver_id == user.id
  claim if is_valid(old db) { succeeds == is_theirs }
  claim if is_valid(old db) and succeeds { waiting_stop(db, drum_id) is not none }
  claim assignments.only_takes_away(old db, db)  // so their unloadings stay

  stop = access.stop_on(access.own_route(db, user), drum_id)
  assignments.put_back(edit db, user.id, stop)
}

export mutation remove_unloading(user: User, edit db: State, stop_id: Text) {
  claim succeeds
    == (user.role == Role.driver.rank()
      and (old db).routes.row(user.id) is some(was)
      and was.ahead.has(:unloading(stop_id))
      and tank_holds(was, was.ahead.filter(stop => stop != :unloading(stop_id))))
  claim if succeeds and (old db).routes.row(user.id) is some(was) {
    db.routes.row(user.id)?.ahead == was.ahead.filter(stop => stop != :unloading(stop_id))
  }

  route = access.own_route(db, user)
  if not route.ahead.has(:unloading(stop_id)) {
    fail calls.not_found("That unloading is no longer ahead of you.")
  }

  shorter = route.without_unloading(stop_id)
  if not shorter.loads_fit() {
    fail calls.invalid(
      "You need that unloading, since its two loads won't fit in your tank together."
    )
  }

  db.routes.put(user.id, shorter)
}

fn waiting_stops(db: State, user: User) -> List<DrumStop> {
  claim if user.role == Role.driver.rank() { succeeds }
  claim if succeeds {
    every stop in result { waiting_stop(db, stop.drum_id) == stop }
  }

  claim if succeeds {
    every id: Text {
      if waiting_stop(db, id) is some(stop) { result.has(stop) }
    }
  }

  claim if succeeds {
    every id: Text { result.count(stop => stop.drum_id == id) <= 1 }
  }

  access.waiting_drums(db, user).map(((id, drum)) => drum.stop(id))
}

fn quote(db: State, offer: Offer) -> Quote {
  Quote {
    pickup: plans.pickup(db, offer.stop),
    position: offer.position,
    unloading: offer.unloading,
    extra_minutes: offer.extra_minutes,
  }
}

fn listing(db: State, route: Route, now: Int, offer: Offer) -> Listing {
  added = offers.stops_to_add(offer.stop, offer.unloading)
  visits = route.with_stops(offer.position, added).timetable(db.town, now).visits
  (visit, unloads_at): (Visit, Int?) = match offer.unloading {
    :without => (visits[offer.position], none)
    :after_drum => (visits[offer.position], some(visits[offer.position + 1].begins))
    :before_drum => (visits[offer.position + 1], some(visits[offer.position].begins))
  }

  Listing { quote: quote(db, offer), visit, unloads_at, back_at: offer.back_at }
}

fn misfits(
  db: State,
  route: Route,
  now: Int,
  open: [Gap?],
  waiting: [DrumStop],
  listings: [Listing],
) -> List<Misfit> {
  claim every id: Text {
    result.count(it => it.pickup.drum_id == id)
      == if listings.count(it => it.quote.pickup.drum_id == id) > 0 {
        0
      } else {
        waiting.count(stop => stop.drum_id == id)
      }
  }

  offered = Set.of(listings.map(it => it.quote.pickup.drum_id))
  waiting
    .filter(stop => not offered.has(stop.drum_id))
    .map(stop => misfit(db, route, now, open, stop))
}

fn misfit(db: State, route: Route, now: Int, open: [Gap?], stop: DrumStop) -> Misfit {
  Misfit {
    pickup: plans.pickup(db, stop),
    reason: explain(offers.obstacle(db.town, route, now, open, stop)),
  }
}

table explain(obstacle: Obstacle) -> Str {
  :between_places    => "You're between places, so say where you are first."
  :tank              => "It would overfill your tank."
  :no_time_to_unload => "There's no room in your tank, and no time to unload."
  :route_is_late     => "Your route is already out of time."
  :own_door          => "You couldn't load it while its door is open."
  :other_door        => "You'd miss the door at another stop."
  :end_of_shift      => "You'd be back after your hours."
}
