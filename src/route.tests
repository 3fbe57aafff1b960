import ../share/clock { at }
import ./helpers/samples { route_of_two_loads, route_with, sample_town, stop_at }
import ./helpers/scenes { harbor, hills, market }

fn visit_at(arrives: Str, begins: Str, leaves: Str) -> Visit {
  Visit { arrives: at(arrives), begins: at(begins), leaves: at(leaves) }
}

test "a truck waits for a door, which delays it but isn't in the route's minutes" {
  route = route_with([stop_at(market, 100), stop_at(harbor, 200, from: "09:00")])
  expect route.timetable(sample_town(), at("06:00")) == Timetable {
    leaves: at("08:00"),
    visits: [visit_at("08:10", "08:10", "08:20"), visit_at("08:34", "09:00", "09:10")],
    back_at: at("09:32"),
  }

  expect route.minutes(sample_town()) == 10 + 10 + 14 + 10 + 22
  expect route_with([]).minutes(sample_town()) == 0
}

test "each limit can be met exactly, but not passed by a liter or a minute" {
  (roads, now) = (sample_town(), at("08:00"))
  just_fits = stop_at(harbor, 200, until: "08:30")
  expect route_with([just_fits], tank: 200, until: "08:52").problem(roads, now) is none
  expect route_with([just_fits], tank: 199).problem(roads, now) == :overfills
  expect route_with([just_fits], until: "08:51").problem(roads, now) == :ends_late
  expect route_with([just_fits]).problem(roads, now + 1) == :misses_door(0)
}

test "a door that's open for less time than it takes to load never works" {
  route = route_with([stop_at(market, 50, from: "12:00", until: "12:09")])
  expect route.problem(sample_town(), 0) == :misses_door(0)
}

test "a route goes on from its last collection, with that oil in the tank" {
  route = Route { ..route_with([stop_at(harbor, 200)]), aboard: [stop_at(hills, 801)] }
  expect route.timetable(sample_town(), at("11:00")).visits[0].arrives == at("11:37")
  expect route.minutes(sample_town()) == 40 + 10 + 37 + 10 + 22
  expect route.problem(sample_town(), at("11:00")) == :overfills
}

test "once a truck has set off, its arrival stays put until it's overdue" {
  route = Route { ..route_with([stop_at(hills, 100)]), progress: :set_off(at("09:00")) }
  expect route.timetable(sample_town(), at("09:25")).visits[0].arrives == at("09:40")
  expect route.timetable(sample_town(), at("09:55")).visits[0].arrives == at("09:55")
}

test "yesterday's route has no time left, even if it hasn't been closed yet" {
  route = route_with([stop_at(market, 50)])
  expect route.works(sample_town(), Moment.epoch() + 9h)
  expect not route.works(sample_town(), Moment.epoch() + 24h + 9h)
}

test "an unloading takes its time and its drives, and the final return takes only the drive" {
  route = route_of_two_loads(800, 300)
  expect route.minutes(sample_town()) == 20 + 10 + 22 + 20 + 10 + 10 + 11
  expect route.timetable(sample_town(), at("09:00")).visits[1]
    == visit_at("09:52", "09:52", "10:12")
  expect route.timetable(sample_town(), at("09:00")).back_at == at("10:43")
}

test "the tank limits each load, and what's aboard is part of the first" {
  expect route_of_two_loads(1000, 1000).loads_fit()
  expect not route_of_two_loads(1001, 1).loads_fit() and not route_of_two_loads(1, 1001).loads_fit()
  expect Route { ..route_of_two_loads(800, 300), aboard: [stop_at(hills, 201)] }.loads()
    == [1001, 300]
}

test "a route that an earlier release saved keeps its stops, its clock and its reports" {
  (collected, ahead) = ([stop_at(harbor, 200)], [stop_at(hills, 100), stop_at(market, 50)])
  was = Route {
    ..route_with(ahead),
    clock: DayClock { changes_at: 120, jump: 60 },
    aboard: collected,
  }

  Route { date, closes_at, clock, shift, .. } = was
  first = RouteV1 { date, closes_at, clock, shift, collected, ahead }
  expect Route.upgrade(RouteV2.upgrade(first)) == was
  expect Route.upgrade(RouteV2.upgrade(RouteV1 { ..first, set_off_at: 540 }))
    == Route { ..was, progress: :set_off(540) }

  second = RouteV2 { ..RouteV2.upgrade(first), place: market, progress: :arrived(540) }
  expect Route.upgrade(second) == Route { ..was, place: market, progress: :arrived(540) }
}
