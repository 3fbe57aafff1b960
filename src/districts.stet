// The districts and their travel times, which dispatchers keep.
import calls { Edit }
import unicode
import server/backend { Staff, Tx, User }
import ./access
import ./state { State }
import ./town { depot, District, DistrictId, DistrictName, DriveMinutes, Town }

// The drive from a district to `other`, and the drive back if that's different.
pub data Leg { key other: DistrictId, there: DriveMinutes, back: DriveMinutes? = none }

// What a dispatcher enters. `within` is the drive between two of the district's own stops.
pub data Details { name: DistrictName, within: DriveMinutes, legs: List<Leg> }

// `minutes` has the drive to each row's district, in the rows' order. The depot has no `details`,
// since its times are entered with each district's.
pub data Row { district: District, minutes: List<Int>, details: Details? }

// The districts that a restaurant can be in.
export query list(_user: User, db: State) -> List<District> {
  db.town.districts.filter(district => district.id != depot)
}

export query travel_times(_: Staff, db: State) -> List<Row> {
  db.town.districts.map(from => Row {
    district: from,
    minutes: db.town.districts.map(to => Int(db.town.drive(from.id, to.id))),
    details: if from.id == depot { none } else { details_of(db.town, from.id) },
  })
}

export mutation add(_: Staff, edit db: State, details: Details) -> DistrictId {
  id = db.town.next_id
  check_details(db.town, id, details)
  db.town.next_id += 1
  db.town.districts.push(District { id, name: details.name })
  set_travel_times(edit db.town, id, details)
  id
}

export mutation update(_: Staff, edit db: State, id: DistrictId, change: Edit<Details>) -> Details {
  if not db.town.has_district(id) { fail calls.not_found("That district has been removed.") }
  details = change.over(details_of(db.town, id))
  check_details(db.town, id, details)
  for edit district in db.town.districts {
    if district.id == id { district.name = details.name }
  }

  set_travel_times(edit db.town, id, details)
  details_of(db.town, id)
}

export mutation remove(_: Staff, edit db: State, edit tx: Tx, id: DistrictId) {
  if id == depot { fail calls.invalid("The depot can't be removed.") }
  if not db.town.has_district(id) { return }  // Someone else got there first.
  for (owner_id, restaurant) in db.restaurants.all().to_list() {
    if restaurant.district == id and access.is_active_restaurant(tx, owner_id) {
      fail calls.invalid("That district can't be removed, since {restaurant.name} is in it.")
    }
  }

  if db.drums.all().values().any(drum => drum.district == id) {
    fail calls.invalid("That district can't be removed while it has a drum on the board.")
  }

  if db.routes.all().values().any(route => route.collected().any(stop => stop.district == id)) {
    fail calls.invalid("That district can't be removed until the routes through it have ended.")
  }

  if db.routes.all().values().any(route => route.place == id) {
    fail calls.invalid("That district can't be removed while a route is planned from it.")
  }

  db.town.districts.retain(district => district.id != id)
  db.town.travel_times.retain((ends, _) => ends.0 != id and ends.1 != id)
}

fn details_of(town: Town, id: DistrictId) -> Details {
  legs = town.districts.filter(other => other.id != id).map(other => {
    (there, back) = (town.drive(id, other.id), town.drive(other.id, id))
    Leg { other: other.id, there, back: if back == there { none } else { back } }
  })

  Details { name: town.name_of(id), within: town.drive(id, id), legs }
}

fn check_details(town: Town, id: DistrictId, details: Details) {
  others = town.districts.filter(other => other.id != id)
  if others.any(other => unicode.name_key(other.name) == unicode.name_key(details.name)) {
    fail calls.invalid("That name is already in use.", field: "name")
  }

  if details.legs.map(leg => leg.other).sorted() != others.map(other => other.id).sorted() {
    fail calls.invalid("Someone has just added or removed a district. Cancel, and try again.")
  }
}

fn set_travel_times(edit town: Town, id: DistrictId, details: Details) {
  town.travel_times[(id, id)] = details.within
  for leg in details.legs {
    town.travel_times[(id, leg.other)] = leg.there
    town.travel_times[(leg.other, id)] = leg.back else leg.there
  }
}
