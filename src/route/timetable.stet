// When a route reaches each stop, and whether it works. Each `now` is a minute of the route's own
// day.
part of route

// Where a drive begins, and when.
pub data Departure { spot: Spot, minute: Int }

// The truck waits from `arrives` to `begins` for any door to open, and then loads or unloads until
// `leaves`.
pub data Visit { arrives: Int, begins: Int, leaves: Int }

// There's a visit for each stop ahead.
pub data Timetable { leaves: Int, visits: List<Visit>, back_at: Int }

// On a later day this is past the end of all hours, so yesterday's route has no time left.
pub fn Route.minute_at(self, moment: Moment) -> Int {
  claim result == definitions.minutes_passed(self, moment)

  minutes_in_day - @clock.jump + (moment - @closes_at).micros().floor_div(1m.micros())
}

// A truck that hasn't set off can't leave before now. One that has can't arrive before now. One
// that has arrived is planned from that stop, and from when it got there.
pub fn Route.departure(self, town: Town, now: Int) -> Departure {
  claim if not is_at_a_stop(self) {
    result.spot == definitions.last_spot(self)
      and result.minute == definitions.leaves_at(town, self, @ahead, now)
  }

  claim if @progress is :arrived(minute) and not @ahead.is_empty() {
    result.spot == definitions.spot_of(@ahead[0])
      and result.minute == max(minute, first_reaches(@clock, @shift.hours.from))
  }

  starts_work = @shift.hours.start(@clock)
  if @progress is :arrived(minute) and @ahead.first() is some(here) {
    return Departure { spot: here.spot(), minute: max(minute, starts_work) }
  }

  spot = @last_spot()
  earliest = if @progress is :set_off(left) {
    max(left, now - spot.drive_to(town, @spot_ahead(0)))
  } else {
    now
  }

  Departure { spot, minute: max(earliest, starts_work) }
}

// `index` is among the stops ahead.
fn Route.visit(self, town: Town, now: Int, from: Departure, index: Int) -> Visit {
  stop = @ahead[index]
  is_there = @progress.is_at(index)
  arrives = from.minute + if is_there { 0 } else { from.spot.drive_to(town, stop.spot()) }
  begins = stop.once_open(@clock, arrives)
  loaded = begins + stop.minutes(town)
  Visit { arrives, begins, leaves: if is_there { max(loaded, now) } else { loaded } }
}

// The depot is always open.
pub fn Stop.once_open(self, clock: DayClock, minute: Int) -> Int {
  if self is :drum(drum) { max(minute, drum.door.start(clock)) } else { minute }
}

pub fn Stop.is_closed_by(self, clock: DayClock, minute: Int) -> Bool {
  self is :drum(drum) and minute > drum.door.end(clock)
}

pub fn Route.timetable(self, town: Town, now: Int) -> Timetable {
  claim result.visits.size == @ahead.size

  // Nothing is planned for a time that has already passed, though a truck may have arrived.
  claim every i, planned in result.visits {
    planned.leaves >= now and (planned.arrives >= now or (i == 0 and @progress is :arrived(_)))
  }

  claim if @progress is :arrived(minute) and not @ahead.is_empty() {
    result.visits[0].begins == definitions.loading_begins(self, minute, @ahead[0])
      and result.visits[0].leaves == definitions.loading_ends(town, self, minute, @ahead[0], now)
  }

  // The times that are shown for a route that works are all within hours.
  spec works = is_workable(town, self, @ahead, now)
  spec deadline = first_reaches(@clock, @shift.hours.until)
  claim if works { result.back_at <= deadline }
  claim if works {
    every i, planned in result.visits { is_within(@clock, @ahead[i], planned) }
  }

  start = @departure(town, now)
  var from = start, visits = List<Visit>()
  for done, stop in @ahead {
    // A stop that the truck has reached is timed from its arrival, and each other by its drive.
    invariant if done == 0 { from == start }
    invariant if done > 0 { from.minute >= now }
    invariant if done > 0 and @progress is :arrived(minute) {
      visits[0].begins == definitions.loading_begins(self, minute, @ahead[0])
        and visits[0].leaves == definitions.loading_ends(town, self, minute, @ahead[0], now)
    }

    invariant if works and (done > 0 or not is_at_a_stop(self)) {
      is_on_time(town, @clock, from.spot, from.minute, @ahead[done..], deadline)
    }

    // Without this, the proof takes a long search.
    invariant every i, planned in visits {
      planned.leaves >= now and (planned.arrives >= now or (i == 0 and @progress is :arrived(_)))
    }

    // Each visit so far is within its door's hours.
    invariant if works {
      every i, planned in visits { is_within(@clock, @ahead[i], planned) }
    }

    next = @visit(town, now, from, done)
    visits.push(next)
    from = Departure { spot: stop.spot(), minute: next.leaves }
  }

  Timetable {
    leaves: start.minute,
    visits,
    back_at: from.minute + from.spot.drive_to(town, at_depot),
  }
}

// When the truck leaves the last of that many stops ahead, or none if it misses one of their doors.
pub fn Route.departure_after(self, town: Town, now: Int, count: Int) -> Departure? {
  require @first_open_position() <= count <= @ahead.size
  claim if result is some(from) {
    from.spot
      == if count == 0 {
        definitions.last_spot(self)
      } else {
        definitions.spot_of(@ahead[count - 1])
      }
  }

  // Whatever stops come after those, the route is on time just if they are, starting from then.
  spec deadline = first_reaches(@clock, @shift.hours.until)
  claim every rest: Stops {
    definitions.keeps_its_hours(town, self, @ahead[..count] + rest.list, now)
      == (result is some(from)
        and is_on_time(town, @clock, from.spot, from.minute, rest.list, deadline))
  }

  start = @departure(town, now)
  var from = start
  for index in 0..count {
    invariant if index == 0 {
      from == start
    } else {
      from.spot == definitions.spot_of(@ahead[index - 1])
    }

    invariant (index == 0 and is_at_a_stop(self)) or every rest: Stops {
      definitions.keeps_its_hours(town, self, @ahead[..count] + rest.list, now) == is_on_time(
        town,
        @clock,
        from.spot,
        from.minute,
        @ahead[index..count] + rest.list,
        deadline,
      )
    }

    from = Departure { spot: @ahead[index].spot(), minute: @visit(town, now, from, index).leaves }
    if @ahead[index].is_closed_by(@clock, from.minute) { return none }
  }

  from
}

// ## Whether it works

// `index` is among the stops ahead.
pub type Problem = overfills | misses_door(index: Int) | ends_late

// The first thing that would go wrong, or none if the route works.
pub fn Route.problem(self, town: Town, now: Int) -> Problem? {
  claim (result is none) == is_workable(town, self, @ahead, now)

  if not @loads_fit() { return :overfills }
  start = @departure(town, now)
  var from = start
  for index, stop in @ahead {
    // Once past any stop that the truck has reached, the route works just if the rest of it does.
    invariant if index == 0 { from == start }
    invariant (index == 0 and is_at_a_stop(self))
      or is_workable(town, self, @ahead, now) == is_on_time(
        town,
        @clock,
        from.spot,
        from.minute,
        @ahead[index..],
        first_reaches(@clock, @shift.hours.until),
      )

    from = Departure { spot: stop.spot(), minute: @visit(town, now, from, index).leaves }
    if stop.is_closed_by(@clock, from.minute) { return :misses_door(index) }
  }

  if from.minute + from.spot.drive_to(town, at_depot) > @shift.hours.end(@clock) {
    :ends_late
  } else {
    none
  }
}

pub fn Route.works(self, town: Town, moment: Moment) -> Bool {
  claim result == is_workable(town, self, @ahead, definitions.minutes_passed(self, moment))

  @problem(town, @minute_at(moment)) is none
}
