// What has been collected, a month at a time.
import time { Date, YearMonth }
import server/backend { Now, User }
import ./access
import ./account
import ./state { State }

pub data Record {
  key id: Text,
  date: Date,
  minute: Int,
  restaurant: Text,
  driver: Text,
  liters: Int,
  posted_as: Int?,  // only if that isn't what was pumped
}

// The newest record is first.
pub data Ledger { month: YearMonth, is_latest: Bool, records: List<Record> }

// With no month, it gives the one that it is at the depot.
export query ledger(user: User, db: State, now: Now, wanted: YearMonth?) -> Ledger {
  // Whoever asks is sent the liters that were saved, and the posted ones just if they differ.
  claim if succeeds {
    every shown in result.records {
      db.collections.row((shown.date, shown.id)) is some(row)
        and shown.liters == row.liters
        and shown.posted_as != row.liters
        and (shown.posted_as == row.posted_liters
          or (shown.posted_as is none and row.posted_liters == row.liters))
    }
  }

  this_month = db.town.time_at(now).date.year_month()
  month = wanted else this_month
  var records = access.collections(db, user, month).map(((key, saved)) => Record {
    id: key.1,
    date: key.0,
    minute: saved.minute,
    restaurant: db.restaurant_name(saved.restaurant_id),
    driver: account.name_of(db, saved.driver_id),
    liters: saved.liters,
    posted_as: if saved.posted_liters == saved.liters { none } else { saved.posted_liters },
  })

  records.sort_by(record => (record.date.day_number(), record.minute))
  records.reverse()
  Ledger { month, is_latest: month >= this_month, records }
}
