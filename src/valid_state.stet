// What's true of the saved rows between changes, written for the prover. None of this runs.
// `State.invariants` tests the same things in its own way, so don't merge the two.
import ./definitions
import ./definitions { liters_at }
import ./lemmas
import ./route { DrumStop, Route }
import ./state { Drum, State }

pub spec fn is_valid(db: State) -> Bool {
  (every driver_id: Text { stops_are_own_drums(db, driver_id) })
    and (every drum_id: Text { is_a_stop_if_taken(db, drum_id) })
    and (every driver_id: Text { tank_holds(db, driver_id) })
    and (every driver_id: Text { unloadings_differ(db, driver_id) })
}

pub spec fn stops_are_own_drums(db: State, driver_id: Str) -> Bool {
  route = db.routes.row(driver_id) else return true
  every next in route.ahead {
    if next is :drum(stop) {
      db.drums.row(stop.drum_id) is some(drum)
        and drum.driver_id == driver_id
        and is_as_posted(stop, drum)
    }
  }
}

pub spec fn is_as_posted(stop: DrumStop, drum: Drum) -> Bool {
  stop.restaurant_id == drum.restaurant_id
    and stop.district == drum.district
    and stop.liters == drum.liters
    and stop.door == drum.door
}

pub spec fn is_a_stop_if_taken(db: State, drum_id: Str) -> Bool {
  holder = db.drums.row(drum_id)?.driver_id else return true
  db.routes.row(holder) is some(route) and route.ahead.count(stop => stop.is_drum(drum_id)) == 1
}

pub spec fn tank_holds(db: State, driver_id: Str) -> Bool {
  route = db.routes.row(driver_id) else return true
  definitions.tank_holds(route, route.ahead)
}

pub spec fn unloadings_differ(db: State, driver_id: Str) -> Bool {
  route = db.routes.row(driver_id) else return true
  every id: Text { route.ahead.count(stop => stop == :unloading(id)) <= 1 }
}

pub proof fn new_state_is_valid() { claim is_valid(State {}) }

pub proof fn two_trucks_never_come_for_one_drum(db: State, one: Text, other: Text) {
  require is_valid(db) and one != other

  claim if db.routes.row(one) is some(first) and db.routes.row(other) is some(second) {
    every a in first.ahead {
      every b in second.ahead {
        if a is :drum(x) and b is :drum(y) { x.drum_id != y.drum_id }
      }
    }
  }
}

// This puts the tank's rule in other words, in case `definitions.loads_fit` has a slip.
pub proof fn no_run_of_drums_overfills_a_tank(db: State, driver_id: Text, from: Int, until: Int) {
  require is_valid(db)

  claim if db.routes.row(driver_id) is some(route) and 0 <= from <= until <= route.ahead.size {
    run = route.ahead[from..until]
    aboard = if from == 0 { route.aboard.sum(drum => drum.liters) } else { 0 }
    run.any(stop => stop is :unloading(_)) or aboard + run.sum(liters_at) <= route.shift.tank
  }

  if db.routes.row(driver_id) is some(route) and 0 <= from <= until <= route.ahead.size {
    lemmas.a_run_is_part_of_a_load(route.shift.tank, route.ahead, from, until)
  }
}
