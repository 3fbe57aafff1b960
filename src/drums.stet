// A restaurant's own drums, from posting until they're collected or withdrawn.
import calls { Edit, Seen }
import server/backend { Tx, User }
import ../share/clock { Hours }
import ./access
import ./assignments
import ./route { Liters }
import ./state { Drum, State }

// Anyone can join, so one account mustn't be able to bury the board.
const max_drums_each = 20

pub data Posting { liters: Liters, door: Hours }
pub data OwnDrum { key id: Text, posting: Posting, posted_at: Moment }

export query mine(user: User, db: State) -> List<OwnDrum> {
  access.own_drums(db, user).map(((id, drum)) => shown(id, drum))
}

export mutation post(user: User, edit db: State, edit tx: Tx, posting: Posting) -> Text {
  if access.own_drums(db, user).size >= max_drums_each {
    fail calls.invalid("You already have {max_drums_each} drums on the board, which is the most.")
  }

  restaurant =
    db.restaurants.get(user.id) else fail calls.invalid("Fill in your restaurant's details first.")
  id = tx.new_id()
  db.drums.insert(id, Drum {
    restaurant_id: user.id,
    district: restaurant.district,
    liters: posting.liters,
    door: posting.door,
    posted_at: tx.now,
  })

  id
}

export mutation update(user: User, edit db: State, id: Text, change: Edit<Posting>) -> Posting {
  drum = access.own_drum(db, user, id)
  if drum.driver_id is not none {
    fail calls.invalid(
      "A driver has taken this drum as it is. To change it, withdraw it and post it again."
    )
  }

  posting = change.over(posting_of(drum))
  db.drums.put(id, Drum { ..drum, liters: posting.liters, door: posting.door })
  posting
}

export mutation withdraw(user: User, edit db: State, edit tx: Tx, seen: Seen<OwnDrum>) {
  id = seen.value.id
  drum = access.own_drum(db, user, id)
  seen.check_unchanged(shown(id, drum))
  assignments.withdraw(edit db, edit tx, id)
}

fn posting_of(drum: Drum) -> Posting { Posting { liters: drum.liters, door: drum.door } }

fn shown(id: Str, drum: Drum) -> OwnDrum {
  OwnDrum { id, posting: posting_of(drum), posted_at: drum.posted_at }
}
