import ../share/clock { at, hours }
import ./districts { harbor, hills, market }

// The same travel times as `districts.open_town` has, and ten minutes to load.
pub fn sample_town() -> Town {
  town_with([0, 20, 10, 40, 22, 4, 15, 35, 11, 14, 5, 30, 40, 37, 30, 8], 10)
}

// `minutes` has four rows of four, with the depot's first.
pub fn town_with(minutes: [Int], loading_minutes: Int) -> Town {
  var made = Town { settings: town.Settings { loading_minutes } }
  for id in 1..4 {
    made.districts.push(town.District { id, name: "District {id}" })
  }

  for i in 1..16 { made.travel_times[(i / 4, i % 4)] = minutes[i] }
  made
}

pub fn stop_at(
  district: DistrictId,
  liters: Liters,
  from: Str = "08:00",
  until: Str = "18:00",
) -> Stop {
  Stop { drum_id: "{liters}", restaurant_id: "luigi", district, liters, door: hours(from, until) }
}

pub fn route_with(ahead: List<Stop>, tank: Liters = 1000, until: Str = "16:00") -> Route {
  Route {
    date: time.date(Moment.epoch()),
    closes_at: Moment.epoch() + 24h,
    shift: Shift { tank, hours: hours("08:00", until) },
    ahead,
  }
}

fn visit_at(arrives: Str, begins: Str, leaves: Str) -> Visit {
  Visit { arrives: at(arrives), begins: at(begins), leaves: at(leaves) }
}

test "a truck waits for a door, which delays it but isn't in the route's minutes" {
  route = route_with([stop_at(market, 100), stop_at(harbor, 200, from: "09:00")])
  expect route.timetable(sample_town(), at("06:00")) == Timetable {
    leaves: at("08:00"),
    visits: [visit_at("08:10", "08:10", "08:20"), visit_at("08:34", "09:00", "09:10")],
    back_at: at("09:32"),
  }

  expect route.minutes(sample_town()) == 10 + 10 + 14 + 10 + 22
  expect route_with([]).minutes(sample_town()) == 0
}

test "each limit can be met exactly, but not passed by a liter or a minute" {
  (roads, now) = (sample_town(), at("08:00"))
  just_fits = stop_at(harbor, 200, until: "08:30")
  expect route_with([just_fits], tank: 200, until: "08:52").problem(roads, now) is none
  expect route_with([just_fits], tank: 199).problem(roads, now) == :overfills
  expect route_with([just_fits], until: "08:51").problem(roads, now) == :ends_late
  expect route_with([just_fits]).problem(roads, now + 1) == :misses_door(0)
}

test "a door that's open for less time than it takes to load never works" {
  route = route_with([stop_at(market, 50, from: "12:00", until: "12:09")])
  expect route.problem(sample_town(), 0) == :misses_door(0)
}

test "a route goes on from its last collection, with that oil in the tank" {
  route = Route { ..route_with([stop_at(harbor, 200)]), collected: [stop_at(hills, 801)] }
  expect route.timetable(sample_town(), at("11:00")).visits[0].arrives == at("11:37")
  expect route.minutes(sample_town()) == 40 + 10 + 37 + 10 + 22
  expect route.problem(sample_town(), at("11:00")) == :overfills
}

test "once a truck has set off, its arrival stays put until it's overdue" {
  route = Route { ..route_with([stop_at(hills, 100)]), progress: :set_off(at("09:00")) }
  expect route.timetable(sample_town(), at("09:25")).visits[0].arrives == at("09:40")
  expect route.timetable(sample_town(), at("09:55")).visits[0].arrives == at("09:55")
}

test "yesterday's route has no time left, even if it hasn't been closed yet" {
  route = route_with([stop_at(market, 50)])
  expect route.works(sample_town(), Moment.epoch() + 9h)
  expect not route.works(sample_town(), Moment.epoch() + 24h + 9h)
}

test "a route that the last release saved keeps its stops, its clock and its head start" {
  was = Route {
    ..route_with([stop_at(hills, 100)]),
    clock: DayClock { changes_at: 120, jump: 60 },
    collected: [stop_at(harbor, 200)],
  }

  Route { date, closes_at, clock, shift, collected, ahead, .. } = was
  saved = RouteV1 { date, closes_at, clock, shift, collected, ahead }
  expect Route.upgrade(saved) == was
  expect Route.upgrade(RouteV1 { ..saved, set_off_at: 540 })
    == Route { ..was, progress: :set_off(540) }
}
