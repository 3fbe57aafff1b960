import time { TimeOfDay }
import ../share/clock { at, Hours }
import ./helpers/samples { route_of_two_loads, route_with, sample_town, stop_at, town_with }
import ./helpers/scenes { harbor, hills, market }

fn offer_for(roads: Town, route: Route, now: Int, stop: DrumStop) -> Offer? {
  best(roads, route, now, gaps.find(roads, route, now), stop)
}

fn ranked_for(roads: Town, route: Route, drums: [DrumStop]) -> List<Offer> {
  ranked(roads, route, 0, gaps.find(roads, route, 0), drums)
}

fn obstacle_to(route: Route, stop: DrumStop, now: Int = at("08:00")) -> Obstacle {
  obstacle(sample_town(), route, now, gaps.find(sample_town(), route, now), stop)
}

// The position and the detour, at eight in the morning.
fn quote(route: Route, stop: DrumStop) -> (Int, Int)? {
  offer_for(sample_town(), route, at("08:00"), stop)
    .map(offer => (offer.position, offer.extra_minutes))
}

test "a drum goes where the detour is smallest, unless a door rules that out" {
  route = route_with([stop_at(harbor, 200)])
  expect quote(route_with([]), stop_at(harbor, 50)) == (0, 20 + 10 + 22)
  expect quote(route, stop_at(hills, 50)) == (1, 35 + 10 + 40 - 22)
  expect quote(route, stop_at(hills, 50, until: "09:00")) == (0, 40 + 10 + 37 - 20)
}

test "of two equal detours, the one that gets the driver home sooner wins" {
  route = route_with([stop_at(harbor, 200, from: "10:00")])
  expect quote(route, stop_at(harbor, 50, from: "08:00")) == (0, 10)
  expect quote(route, stop_at(harbor, 50, from: "13:00")) == (1, 10)
}

test "nothing goes before the stop that the truck has set off for" {
  route = Route { ..route_with([stop_at(harbor, 200)]), progress: :set_off(at("08:00")) }
  expect quote(route, stop_at(hills, 50, until: "09:00")) is none
}

test "offers go by liters per extra minute, and not by liters or by minutes" {
  drums = [stop_at(hills, 270), stop_at(market, 62), stop_at(harbor, 208), stop_at(market, 93)]
  offered = ranked_for(sample_town(), route_with([]), drums)
  expect offered.map(it => (Int(it.stop.liters), it.extra_minutes))
    == [(208, 52), (270, 90), (93, 31), (62, 31)]
}

test "a drum that shortens the route is quoted as it is, and comes first" {
  var roads = sample_town()
  roads.travel_times[(town.depot, hills)] = 70
  drums = [stop_at(hills, 900), stop_at(market, 1)]
  offered = ranked_for(roads, route_with([stop_at(hills, 100)]), drums)
  expect offered.map(it => it.extra_minutes) == [10 + 10 + 30 - 70, 10]
}

test "of the drums that add no minutes, the fullest comes first" {
  var roads = sample_town()
  roads.travel_times[(town.depot, hills)] = 70
  drums = [stop_at(market, 1), stop_at(harbor, 500), stop_at(market, 500), stop_at(harbor, 900)]
  offered = ranked_for(roads, route_with([stop_at(hills, 100)]), drums)
  expect offered.map(it => (Int(it.stop.liters), it.extra_minutes))
    == [(900, -5), (500, -20), (500, -5), (1, -20)]
}

test "a drum that doesn't fit has a reason" {
  route = route_with([stop_at(harbor, 900, until: "08:45")], until: "10:00")
  expect obstacle_to(route, stop_at(market, 1001)) is :tank
  expect obstacle_to(route, stop_at(hills, 101)) is :no_time_to_unload
  expect obstacle_to(route, stop_at(hills, 100, until: "08:49")) is :own_door
  expect obstacle_to(route, stop_at(hills, 100, until: "08:50")) is :other_door
  expect obstacle_to(route, stop_at(market, 100, from: "09:40")) is :end_of_shift
  expect obstacle_to(route, stop_at(market, 100), now: at("09:00")) is :route_is_late
}

test "a drum has no room if it's only on time in a load that's full, or that's being unloaded" {
  route = Route { ..route_of_two_loads(800, 300), shift: route_with([], until: "10:00").shift }
  expect obstacle_to(route, stop_at(market, 201, until: "08:19")) is :own_door
  expect obstacle_to(route, stop_at(market, 201, until: "08:20")) is :no_time_to_unload

  var leaving = Route {
    ..route_with([stop_at(market, 900)], until: "09:00"),
    progress: :set_off(0),
  }

  leaving.ahead.insert(0, :unloading("u"))
  expect obstacle_to(leaving, stop_at(hills, 101)) is :no_time_to_unload
}

// ## Against a model

type Drive = Int where 0 <= it <= 60
type Place = Int where 1 <= it <= 3
type HalfHours = Int where 0 <= it <= 9
type Fill = Int where 1 <= it <= 1050

data Drawn {
  district: Place,
  is_luigis: Bool,
  liters: Fill,
  opens_late: HalfHours,
  closes_early: HalfHours,
}

fn drawn_stop(drawn: Drawn) -> DrumStop {
  door = Hours {
    from: TimeOfDay.from_ms_since_midnight((at("06:00") + drawn.opens_late * 30) * 60_000),
    until: TimeOfDay.from_ms_since_midnight((at("15:15") - drawn.closes_early * 30) * 60_000),
  }

  restaurant_id = if drawn.is_luigis { "luigi" } else { "wong" }
  DrumStop { ..stop_at(drawn.district, drawn.liters), restaurant_id, door }
}

data Drove { minutes: Int, back_at: Int }

// Drives from 08:00 with a tank of 1,000 liters, to be back by 13:00. A stop that's none is an
// unloading. Gives the minutes that weren't spent waiting, or none if anything went wrong.
fn drive_it(roads: Town, stops: [DrumStop?]) -> Drove? {
  var clock = at("08:00"), waited = 0, tank = 0, place = 0
  for i, next in stops {
    stop = next else {
      clock += (try roads.travel_times.get((place, 0))) + roads.settings.unloading_minutes
      tank = 0
      place = 0
      continue
    }

    is_same_door = place == stop.district and stops[i - 1]?.restaurant_id == stop.restaurant_id
    if not is_same_door { clock += try roads.travel_times.get((place, stop.district)) }
    while clock < stop.door.from.ms_since_midnight() / 60_000 {
      clock += 1
      waited += 1
    }

    clock += roads.settings.loading_minutes
    tank += stop.liters
    place = stop.district
    if clock > stop.door.until.ms_since_midnight() / 60_000 or tank > 1000 { return none }
  }

  clock += try roads.travel_times.get((place, 0))
  if clock > at("13:00") {
    none
  } else {
    Drove { minutes: clock - at("08:00") - waited, back_at: clock }
  }
}

// Drives each order that has one of `ways` in it, and gives the best. The first of equals wins.
fn best_order(
  roads: Town,
  stops: [DrumStop?],
  ways: [List<DrumStop?>],
) -> (List<DrumStop?>, Drove)? {
  var orders = List<(List<DrumStop?>, Drove)>()
  for i in 0..=stops.size {
    for way in ways {
      order = stops[..i] + way + stops[i..]
      if drive_it(roads, order) is some(drove) { orders.push((order, drove)) }
    }
  }

  orders.sorted_by(((_, drove)) => (drove.minutes, drove.back_at)).first()
}

test "a driver who takes all that's offered gets the quotes that driving each order would give" (
  minutes: [Drive; 16],
  loading: HalfHours,
  unloading: Drive,
  drums: List<Drawn>,
) {
  var roads = town_with(minutes.map(it => Int(it)), loading)
  roads.settings.unloading_minutes = unloading
  var route = route_with([], until: "13:00"), stops = List<DrumStop?>()
  for stop in drums.map(drawn_stop) {
    wanted = best_order(roads, stops, [[some(stop)]])
      else best_order(roads, stops, [[some(stop), none], [none, some(stop)]])
    offered = offer_for(roads, route, at("07:00"), stop)
    expect (offered is none) == (wanted is none)

    (some(offer), some((order, drove))) = (offered, wanted) else continue
    expect Drove { minutes: route.minutes(roads) + offer.extra_minutes, back_at: offer.back_at }
      == drove
    route = route.with_stops(offer.position, stops_to_add(stop, offer.unloading))
    stops = order
    expect route.ahead == stops.map(it => it.map(drum => Stop.drum(drum)) else :unloading(""))
    expect Drove {
      minutes: route.minutes(roads),
      back_at: route.timetable(roads, at("07:00")).back_at,
    } == drove
  }
}
