// Plain values, for the tests that need no server.
import time
import ../../share/clock { hours }
import ../route { DrumStop, Liters, Route, Shift, Stop }
import ../town { District, DistrictId, Settings, Town }
import ./scenes { harbor, market }

// The same travel times as `open_town` has, and ten minutes to load.
pub fn sample_town() -> Town {
  town_with([0, 20, 10, 40, 22, 4, 15, 35, 11, 14, 5, 30, 40, 37, 30, 8], 10)
}

// `minutes` has four rows of four, with the depot's first.
pub fn town_with(minutes: [Int], loading_minutes: Int) -> Town {
  var made = Town { settings: Settings { loading_minutes } }
  for id in 1..4 { made.districts.push(District { id, name: "District {id}" }) }

  for i in 1..16 { made.travel_times[(i / 4, i % 4)] = minutes[i] }
  made
}

pub fn stop_at(
  district: DistrictId,
  liters: Liters,
  from: Str = "08:00",
  until: Str = "18:00",
) -> DrumStop {
  DrumStop {
    drum_id: "{liters}",
    restaurant_id: "luigi",
    district,
    liters,
    door: hours(from, until),
  }
}

pub fn route_with(drums: [DrumStop], tank: Liters = 1000, until: Str = "16:00") -> Route {
  Route {
    date: time.date(Moment.epoch()),
    closes_at: Moment.epoch() + 24h,
    shift: Shift { tank, hours: hours("08:00", until) },
    ahead: drums.map(drum => Stop.drum(drum)),
  }
}

// Harbor, an unloading and then Market.
pub fn route_of_two_loads(first: Liters, second: Liters) -> Route {
  ahead: List<Stop> = [
    :drum(stop_at(harbor, first)),
    :unloading("u"),
    :drum(stop_at(market, second)),
  ]
  Route { ..route_with([]), ahead }
}

pub fn drums_ahead(route: Route) -> List<DrumStop> {
  route.ahead.filter_map(stop => if stop is :drum(drum) { some(copy drum) } else { none })
}
