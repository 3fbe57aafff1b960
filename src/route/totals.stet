// A route's liters and minutes.
part of route

// Of every drum on the route, whether it's unloaded, aboard or ahead.
pub fn Route.liters(self) -> Int {
  claim result == definitions.liters_collected(self) + @ahead.sum(definitions.liters_at)

  @unloaded.sum(load => load.drums.sum(drum => drum.liters))
    + @liters_aboard()
    + @ahead.sum(stop => if stop is :drum(drum) { Int(drum.liters) } else { 0 })
}

pub fn Route.liters_aboard(self) -> Int { @aboard.sum(drum => drum.liters) }

// The liters in each load that's still to be emptied. The first has what's aboard.
pub fn Route.loads(self) -> List<Int> {
  claim result.all(load => load <= @shift.tank) == definitions.tank_holds(self, @ahead)

  var loads = List<Int>(), liters = @liters_aboard()
  for done, stop in @ahead {
    invariant definitions.tank_holds(self, @ahead)
      == (loads.all(load => load <= @shift.tank)
        and definitions.loads_fit(@shift.tank, liters, @ahead[done..]))

    match stop {
      :drum(drum) => liters += drum.liters
      :unloading(_) => loads.push(replace(edit liters, 0))
    }
  }

  loads.push(liters)
  loads
}

pub fn Route.loads_fit(self) -> Bool {
  claim result == definitions.tank_holds(self, @ahead)

  @loads().all(liters => liters <= @shift.tank)
}

pub fn Stop.minutes(self, town: Town) -> Int {
  if self is :drum(_) { town.settings.loading_minutes } else { town.settings.unloading_minutes }
}

// All the driving, loading and unloading, from the depot back to the depot.
pub fn Route.minutes(self, town: Town) -> Int {
  claim result == definitions.route_minutes(town, self)

  @unloaded.sum(load => minutes_out(town, load.drums, at_depot) + town.settings.unloading_minutes)
    + minutes_out(town, @aboard, @last_spot())
    + minutes_between(town, @last_spot(), @ahead, at_depot)
}

fn minutes_out(town: Town, drums: [DrumStop], to: Spot) -> Int {
  claim result == definitions.minutes_collecting(town, drums, to)

  minutes_between(town, at_depot, drums.map(drum => Stop.drum(drum)), to)
}

pub fn minutes_between(town: Town, from: Spot, stops: [Stop], to: Spot) -> Int {
  claim result == definitions.minutes_via(town, from, stops, to)

  var total = 0, spot = from
  for done, stop in stops {
    // What's been counted and what's still to come always add up to the whole.
    invariant total + definitions.minutes_via(town, spot, stops[done..], to)
      == definitions.minutes_via(town, from, stops, to)

    total += spot.drive_to(town, stop.spot()) + stop.minutes(town)
    spot = stop.spot()
  }

  total + spot.drive_to(town, to)
}
