// The districts and their travel times, which dispatchers keep.
import server/backend { User }
import ./state { State }
import ./town { depot, District }

// The districts that a restaurant can be in.
export query list(_user: User, db: State) -> List<District> {
  db.town.districts.filter(district => district.id != depot)
}
