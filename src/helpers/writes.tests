// Writes that go around the mutations, for the tests that break a rule on purpose.
import time
import server/saved_state
import ../../share/clock { hours }
import ../roles { Role }
import ../route { DrumStop, Liters }
import ../state { Collection, Drum, State }
import ./samples { drums_ahead, route_with, sample_town }

// The name of the first rule that refuses the change. Asking which one it is keeps another rule
// from standing in for one that has been weakened.
pub fn refusal(
  user_id: Str,
  role: Role,
  before: State = sample_state(),
  now: Moment = Moment.epoch(),
  make_edit: fn(edit State),
) -> Text? {
  var after = copy before, tx = saved_state.fake_tx(user_id, now, role.rank())
  make_edit(edit after)
  saved_state.run_rules(before, after, edit tx)
  tx.broken_rule.map(rule => Text("{rule.text()}"))
}

// It's midnight. Ann and Bo work from 08:00 to 16:00, with tanks of 1,000 liters. Luigi has four
// drums, and Ann has taken one.
pub fn sample_state() -> State {
  var db = State { town: sample_town() }
  for id in ["ann", "bo"] { db.routes.put(id, route_with([])) }
  for id in ["taken", "waiting"] { db.drums.put(id, luigis_drum(50)) }
  db.drums.put("huge", luigis_drum(1001))
  db.drums.put("early", luigis_drum(50, until: "08:29"))
  force_take(edit db, "ann", "taken")
  earlier = Collection { restaurant_id: "luigi", driver_id: "bo", liters: 80, minute: 0 }
  db.collections.put((time.date(Moment.epoch()), "gone"), earlier)
  db
}

pub fn luigis_drum(liters: Liters, until: Str = "18:00") -> Drum {
  door = hours("06:00", until)
  Drum { restaurant_id: "luigi", district: 1, liters, door, posted_at: Moment.epoch() }
}

pub fn add_stop(edit db: State, driver_id: Str, drum_id: Str) {
  drum = db.drums.get(drum_id) else panic("it's in the sample")
  _ = db.routes.update(driver_id, it => it.ahead.push(:drum(drum.stop(drum_id))))
}

pub fn force_take(edit db: State, driver_id: Str, drum_id: Str) {
  add_stop(edit db, driver_id, drum_id)
  _ = db.drums.update(drum_id, drum => { drum.driver_id = driver_id })
}

pub fn force_release(edit db: State) {
  _ = db.routes.update("ann", it => it.ahead.clear())
  _ = db.drums.update("taken", drum => { drum.driver_id = none })
}

// The drum was posted as 50 L.
pub fn force_collect(edit db: State, driver_id: Str, liters: Liters, posted: Liters? = 50) {
  _ = db.routes.update("ann", it => {
    it.aboard.push(DrumStop { ..drums_ahead(it)[0], liters })
    _ = it.ahead.remove(0)
  })

  db.drums.remove("taken")
  record = Collection {
    restaurant_id: "luigi",
    driver_id,
    liters,
    minute: 0,
    posted_liters: posted,
  }

  db.collections.put((time.date(Moment.epoch()), "taken"), record)
}
