// The places that a route can go, and how long it takes to drive between them.
import time { Date }
import tzdata
import zone { Zone }
import ../share/clock
import ../share/clock { DayClock, minutes_in_day }

pub type DistrictId = Int

pub type DistrictName = Text
  where not it.is_blank() and it.char_count() <= 40, "Enter a name of up to 40 characters."

pub type DriveMinutes = Int where 0 <= it <= 1440, "Enter whole minutes, from 0 to 1,440."

// How long it takes to load a drum, or to unload.
pub type StopMinutes = Int where 0 <= it <= 120, "Enter whole minutes, from 0 to 120."

// The depot has travel times as a district does, but no restaurant is in it.
pub const depot: DistrictId = 0

pub data District { key id: DistrictId, name: DistrictName }

pub data Settings {
  zone: Text = "UTC",
  loading_minutes: StopMinutes = 10,
  unloading_minutes: StopMinutes = 20,
}

pub data Town {
  settings: Settings = Settings {},
  districts: List<District> = [District { id: depot, name: "Depot" }],

  // By where a drive starts and ends. The way back may take longer than the way there.
  travel_times: Map<(DistrictId, DistrictId), DriveMinutes> = Map.of([depot], id => ((id, id), 0)),
  next_id: DistrictId = 1,
}

pub fn Town.drive(self, from: DistrictId, to: DistrictId) -> DriveMinutes {
  @travel_times.get((from, to)) else panic("every two districts have a travel time")
}

pub fn Town.has_every_travel_time(self) -> Bool {
  @districts.all(from => @districts.all(to => @travel_times.has((from.id, to.id))))
}

// Whether a truck can be there.
pub fn Town.has_place(self, id: DistrictId) -> Bool {
  @districts.any(district => district.id == id)
}

// Whether a restaurant can be in it.
pub fn Town.has_district(self, id: DistrictId) -> Bool { id != depot and @has_place(id) }

pub fn Town.name_of(self, id: DistrictId) -> DistrictName {
  @districts.first_where(it => it.id == id)?.name else panic("a district that's in use stays")
}

// What the depot's calendar and clock show.
pub data DepotTime { date: Date, minute: Int }

pub fn Town.time_at(self, moment: Moment) -> DepotTime {
  local = @zone().to_local(moment)
  DepotTime { date: local.date, minute: clock.minute_of(local.time) }
}

pub fn Town.end_of(self, date: Date) -> Moment {
  @zone().start_of_day(date.plus_days(1) else panic("the calendar has run out"))
}

pub fn Town.clock_on(self, date: Date) -> DayClock {
  began = @zone().start_of_day(date)
  jump = minutes_in_day - (@end_of(date) - began) / 1m
  if jump == 0 { return DayClock {} }

  // Some clocks skip midnight, and so change just as the day begins.
  change = @zone().next_change(began - 1us) else panic("a day of another length has a change")
  DayClock { changes_at: (change - began) / 1m, jump }
}

fn Town.zone(self) -> Zone {
  tzdata.load(@settings.zone) else panic("only a known zone is saved")
}
