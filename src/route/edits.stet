// Adding stops to a route, and taking them off.
part of route

// Nothing can go before the stop that the truck has already set off for, or reached.
pub fn Route.first_open_position(self) -> Int {
  claim 0 <= result <= 1 and (result == 1) == (@progress is not :parked)

  if @progress is :parked { 0 } else { 1 }
}

pub fn Route.with_stops(self, position: Int, added: [Stop]) -> Route {
  require 0 <= position <= @ahead.size
  claim result.ahead == definitions.inserted(@ahead, position, added)
  claim if added.all(stop => not @ahead.has(stop)) { definitions.is_part_of(@ahead, result.ahead) }
  claim identical(self, Route { ..result, ahead: @ahead })
  claim every id: Text {
    result.ahead.count(stop => stop.is_drum(id))
      == @ahead.count(stop => stop.is_drum(id)) + added.count(stop => stop.is_drum(id))
  }

  claim every id: Text {
    result.ahead.count(stop => stop == :unloading(id))
      == @ahead.count(stop => stop == :unloading(id)) + added.count(stop => stop == :unloading(id))
  }

  Route { ..self, ahead: @ahead[..position] + added + @ahead[position..] }
}

pub fn Route.without(take self, drum_id: Str) -> Route {
  claim every id: Text {
    result.ahead.count(stop => stop.is_drum(id))
      == if id == drum_id { 0 } else { (old @ahead).count(stop => stop.is_drum(id)) }
  }

  claim every id: Text {
    result.ahead.count(stop => stop == :unloading(id))
      == (old @ahead).count(stop => stop == :unloading(id))
  }

  claim definitions.is_part_of(result.ahead, old @ahead)
  claim every kept in result.ahead { not kept.is_drum(drum_id) and (old @ahead).has(kept) }
  claim if definitions.tank_holds(old self, old @ahead) {
    definitions.tank_holds(result, result.ahead)
  }

  proof lemmas.dropping_a_drum(@shift.tank, @ahead, drum_id)
  if @ahead.first() is some(next) and next.is_drum(drum_id) { @lose_stop_in(next.spot().district) }
  Route { ..self, ahead: @ahead.filter(stop => not stop.is_drum(drum_id)) }
}

// Its two loads become one, which may be too big for the tank.
pub fn Route.without_unloading(take self, id: Str) -> Route {
  if @ahead.first() == :unloading(id) { @lose_stop_in(depot) }
  Route { ..self, ahead: @ahead.filter(stop => stop != :unloading(id)) }
}

// The next stop, which is in that district, is about to leave the route.
fn Route.lose_stop_in(edit self, district: DistrictId) {
  match @progress {
    :set_off(_) => @progress = :lost_its_stop
    :arrived(_) => {
      @place = district
      @progress = :parked
    }
    :parked | :lost_its_stop => {}
  }
}
