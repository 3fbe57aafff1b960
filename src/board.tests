import calls { Edit }
import tasks
import server/scenarios { TestClient, kill, start, wait }
import ./districts { harbor, hills, market, open_town, set_depot_drive }
import ./drums { first_drum, post_drum, set_liters }
import ./main { play }
import ./restaurants { restaurant }
import ./shifts { change_shift, driver, plan_of }

pub fn quote_for(client: TestClient, drum_id: Str) -> Seen<Quote> {
  listings = client.send(Server.board.mine()).listings
  Seen.of(
    listings.first_where(it => it.quote.pickup.drum_id == drum_id)?.quote
      else panic("it isn't offered")
  )
}

pub fn take_offer(client: TestClient, drum_id: Str) {
  client.send(Server.board.take_drum(quote_for(client, drum_id)))
}

test "of four drivers who take a drum at once, one gets it and the rest are told" with scenarios {
  set_time_limit(2m)
  play(() => {
    (_, drum) = (open_town(), post_drum(restaurant("luigi", harbor), 200))
    drivers = ["ann", "bo", "cy", "di"].map(name => driver(name))
    taking = Server.board.take_drum(quote_for(drivers[0], drum))
    replies = simulate(only: [], () => tasks.map_index(4, i => drivers[i].post_call(taking)))
    expect replies.count(reply => reply.contains("Another driver has just taken that drum.")) == 3
    expect drivers.map(it => plan_of(it).ahead.size == 1) == replies.map(it => it.status() == 200)
    expect drivers.sum(it => plan_of(it).liters) == 200
  })
}

test "a drum is taken once, even if the server crashes or its disk fails" with scenarios {
  set_time_limit(2m)
  play(() => {
    (_, drum) = (open_town(), post_drum(restaurant("luigi", harbor), 200))
    (ann, bo) = (driver("ann"), driver("bo"))
    taking = Server.board.take_drum(quote_for(ann, drum))
    same_call = ann.with_header("idempotency-key", "first-take")
    _ = simulate(() => same_call.post_call(taking))
    same_call.send(taking)
    kill()
    start([])
    expect plan_of(ann).liters == 200 and bo.send(Server.board.mine()) == Board {}
  })
}

test "a released drum is offered again, and only its driver can release it" with scenarios {
  play(() => {
    (_, drum) = (open_town(), post_drum(restaurant("luigi", harbor), 200))
    (ann, bo) = (driver("ann"), driver("bo"))
    taking = Server.board.take_drum(quote_for(ann, drum))
    ann.send(taking)
    expect ann.send(taking) fails e and e.message == "That drum is already on your route."
    expect bo.send(Server.board.release(drum)) fails e and e.kind is :not_found
    ann.send(Server.board.release(drum))
    take_offer(bo, drum)
    expect (plan_of(ann).minutes, plan_of(bo).minutes) == (0, 52)
  })
}

type Upset = liters | travel_time | route | forgery

test "a quote that isn't the true one is refused, and the new one is exact" with scenarios {
  play(() => {
    (admin, luigi, ann) = (open_town(), restaurant("luigi", harbor), driver("ann"))
    drum = post_drum(luigi, 200)
    var seen = quote_for(ann, drum)
    match each(Upset.liters, Upset.travel_time, Upset.route, Upset.forgery) {
      :liters => set_liters(luigi, first_drum(luigi), 900)
      :travel_time => set_depot_drive(admin, harbor, 45)
      :route => take_offer(ann, post_drum(restaurant("wong", market), 50))
      :forgery => seen = Seen.of(Quote { ..seen.value, position: 7 })
    }

    minutes_before = plan_of(ann).minutes
    expect ann.send(Server.board.take_drum(seen)) fails e and e.message.contains("has just changed")
    fresh = quote_for(ann, drum)
    ann.send(Server.board.take_drum(fresh))
    expect plan_of(ann).minutes == minutes_before + fresh.value.extra_minutes
  })
}

test "an offer lapses once there's no time left to reach its door" with scenarios {
  play(() => {
    (_, drum) = (open_town(), post_drum(restaurant("luigi", hills), 200, until: "11:00"))
    ann = driver("ann")
    wait(70m)
    seen = quote_for(ann, drum)
    wait(1m)
    expect ann.send(Server.board.mine()).listings.is_empty()
    expect ann.send(Server.board.take_drum(seen)) fails e
      and e.message == "That drum no longer fits. You couldn't load it while its door is open."
  })
}

test "neither a driver nor a restaurant can edit a route into one that doesn't work"
    with scenarios {
  play(() => {
    (_, luigi, ann) = (open_town(), restaurant("luigi", harbor), driver("ann"))
    take_offer(ann, post_drum(luigi, 200))
    expect set_liters(luigi, first_drum(luigi), 5000) fails e and e.message.contains("has taken")
    expect change_shift(ann, 199, "10:00", "16:00") fails e and e.field == "tank"
    expect change_shift(ann, 200, "10:00", "10:51") fails e and e.message.contains("doesn't fit")
    change_shift(ann, 200, "10:00", "10:52")

    luigi.send(Server.drums.withdraw(Seen.of(first_drum(luigi))))
    expect plan_of(ann).ahead.is_empty()
  })
}
