// What a driver is told when a stop leaves their route and it wasn't their doing.
import server/backend { User }
import ./access
import ./state { State }

// For a drum that they had arrived for.
pub const oil_warning = "Any oil pumped from it is in no record, and isn't counted in your tank."

pub data NewsItem { key id: Text, text: Text }

export query mine(user: User, db: State) -> List<NewsItem> {
  access.check_driver(user)
  db.news.all().under(user.id).map(row => NewsItem { id: row.key().1, text: row.value() })
}

export mutation dismiss(user: User, edit db: State, id: Text) {
  access.check_driver(user)
  db.news.remove((user.id, id))
}
