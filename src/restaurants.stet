// A restaurant's own details.
import calls { Edit }
import server/backend { User }
import server/private_rows { Private }
import ./access
import ./state { Entrance, Restaurant, State, UserName }
import ./town { DistrictId }

pub data Profile { name: UserName, district: DistrictId, entrance: Entrance }

// It's none until they've filled it in.
export query mine(user: User, db: State) -> Profile? { own_profile(db, user) }

// allow(mass-assignment): every part of an Entrance is the restaurant's to set.
export mutation save(user: User, edit db: State, change: Edit<Profile?>) -> Profile? {
  profile = change.over(own_profile(db, user)) else fail calls.invalid("Fill in your details.")
  if not db.town.has_district(profile.district) {
    fail calls.invalid("Choose one of the districts on the list.", field: "district")
  }

  if access.own_drums(db, user).any(((_, drum)) => drum.district != profile.district) {
    fail calls.invalid(
      "You can't change district while you have a drum on the board.",
      field: "district",
    )
  }

  usual_door = db.restaurants.get(user.id)?.usual_door
  db.restaurants.put(user.id, Restaurant {
    name: profile.name,
    district: profile.district,
    usual_door,
  })

  db.entrances.put(user.id, Private(user.id, profile.entrance))
  profile
}

fn own_profile(db: State, user: User) -> Profile? {
  access.check_restaurant(user)
  Restaurant { name, district, .. } = try db.restaurants.get(user.id)
  Profile { name, district, entrance: try access.entrance(db, user, user.id) }
}
