// The depot's own settings: which clock everyone's hours are on, and how long a stop takes.
import calls { Edit }
import tzdata
import server/backend { Now, Staff }
import ./state { State }
import ./town { DepotTime, Settings }

export query settings(_: Staff, db: State) -> Settings { db.town.settings }

export query time_now(_: Staff, db: State, now: Now) -> DepotTime { db.town.time_at(now) }

export query zone_names(_: Staff) -> List<Text> { tzdata.names() }

export mutation save_settings(_: Staff, edit db: State, change: Edit<Settings>) -> Settings {
  changed = change.over(db.town.settings)
  if tzdata.load(changed.zone) is none {
    fail calls.invalid("Choose a time zone from the list, such as Europe/Berlin.", field: "zone")
  }

  if changed.zone != db.town.settings.zone and db.routes.size() > 0 {
    fail calls.invalid(
      "Drivers have routes on this clock. End those first, on the Today screen.",
      field: "zone",
    )
  }

  db.town.settings = changed
  changed
}
