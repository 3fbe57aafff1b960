// The places that a route can go, and how long it takes to drive between them.
pub type DistrictId = Int

pub type DistrictName = Text
  where not it.is_blank() and it.char_count() <= 40, "Enter a name of up to 40 characters."

pub type DriveMinutes = Int where 0 <= it <= 1440, "Enter whole minutes, from 0 to 1,440."

// The depot has travel times as a district does, but no restaurant is in it.
pub const depot: DistrictId = 0

pub data District { key id: DistrictId, name: DistrictName }

pub data Town {
  districts: List<District> = [District { id: depot, name: "Depot" }],

  // By where a drive starts and ends. The way back may take longer than the way there.
  travel_times: Map<(DistrictId, DistrictId), DriveMinutes> = Map.of([depot], id => ((id, id), 0)),
  next_id: DistrictId = 1,
}

pub fn Town.drive(self, from: DistrictId, to: DistrictId) -> DriveMinutes {
  @travel_times.get((from, to)) else panic("every two districts have a travel time")
}

pub fn Town.has_every_travel_time(self) -> Bool {
  @districts.all(from => @districts.all(to => @travel_times.has((from.id, to.id))))
}

// Whether a restaurant can be in it.
pub fn Town.has_district(self, id: DistrictId) -> Bool {
  id != depot and @districts.any(district => district.id == id)
}

pub fn Town.name_of(self, id: DistrictId) -> DistrictName {
  @districts.first_where(it => it.id == id)?.name else panic("a district that's in use stays")
}
