// Routes as earlier releases saved them, and how those are read.
part of route

pub Route is store.Row {
  version = 3

  fn upgrade(take old: RouteV2) -> Route {
    Route {
      date: old.date,
      closes_at: old.closes_at,
      clock: old.clock,
      shift: old.shift,
      aboard: old.collected,
      ahead: old.ahead.map(drum => Stop.drum(drum)),
      place: old.place,
      progress: old.progress,
    }
  }
}

data RouteV2 {
  date: Date,
  closes_at: Moment,
  clock: DayClock = DayClock {},
  shift: Shift,
  collected: List<DrumStop> = [],
  ahead: List<DrumStop> = [],
  place: DistrictId? = none,
  progress: Progress = :parked,
}

pub RouteV2 is store.Row {
  version = 2

  fn upgrade(take old: RouteV1) -> RouteV2 {
    RouteV2 {
      date: old.date,
      closes_at: old.closes_at,
      clock: old.clock,
      shift: old.shift,
      collected: old.collected,
      ahead: old.ahead,
      progress: if old.set_off_at is some(left) { :set_off(left) } else { :parked },
    }
  }
}

data RouteV1 {
  date: Date,
  closes_at: Moment,
  clock: DayClock = DayClock {},
  shift: Shift,
  collected: List<DrumStop> = [],
  ahead: List<DrumStop> = [],
  set_off_at: Int? = none,
}

pub RouteV1 is store.Row
