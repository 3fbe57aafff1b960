// The whole server against a plain list of drums. The proofs say nothing of a call that panics, of
// what restaurants and dispatchers are shown, or of the news, so this looks at those after each
// step.
import calls { Seen }
import server/scenarios { TestClient, kill, start, wait }
import ../share/clock { hours }
import ./board { take_offer }
import ./dispatch { end_route_of }
import ./districts { harbor, open_town }
import ./drums { post_drum }
import ./main { play }
import ./restaurants { restaurant }
import ./route { Shift }
import ./shifts { driver, plan_of }

type Driver = ann | bo
type Pick = Int where 0 <= it <= 3
type Removal = release | collect | withdraw | dispatchers_release

// A Pick chooses among the waiting drums, or among the driver's stops.
type Step =
  | take_drum(Driver, Pick)
  | remove(Driver, Pick, Removal)
  | end_route(Driver)
  | crash
  | midnight

type Steps = List<Step> where it.size <= 12

data ModelDrum { id: Text, liters: Int, holder: Driver? = none }

// `lost` has the liters of each drum that was taken away, and that its driver hasn't taken since.
// `left_aboard` has what was in the tank each time that a route was ended for them.
data Truck {
  collected: List<Text> = [],
  liters_collected: Int = 0,
  lost: List<Int> = [],
  left_aboard: List<Int> = [],
}

data Model {
  drums: List<ModelDrum> = [],
  trucks: List<Truck> = [Truck {}, Truck {}],
  ledger: Int = 0,
}

data Cast { admin: TestClient, luigi: TestClient, drivers: List<TestClient> }

// The hours are long enough that only the tank rules a drum out.
const tank = 500

test "everyone's screen agrees with a plain list of drums" (steps: Steps) with scenarios {
  set_time_limit(5m)
  play(() => {
    cast = Cast {
      admin: open_town(),
      luigi: restaurant("luigi", harbor),
      drivers: Driver.all.map(who => driver(who.name, tank: tank)),
    }

    var model = Model {}
    for liters in [50, 100, 150, 200, 250, 300, 350] {
      model.drums.push(ModelDrum { id: post_drum(cast.luigi, liters), liters })
    }

    opening: List<Step> = [
      :take_drum(:ann, 0), :take_drum(:bo, 0), :take_drum(:ann, 0), :take_drum(:bo, 0),
    ]
    for step in opening + steps {
      model.take_step(cast, step)
      model.compare(cast)
    }
  })
}

fn Model.held_by(self, holder: Driver?) -> List<ModelDrum> {
  @drums.filter(it => it.holder == holder)
}

fn Model.room(self, who: Driver) -> Int {
  tank - @trucks[Int(who)].liters_collected - @held_by(who).sum(it => it.liters)
}

fn Model.offered(self, who: Driver) -> List<ModelDrum> {
  @held_by(none).filter(it => it.liters <= @room(who))
}

fn Model.give(edit self, id: Str, holder: Driver?) {
  for edit drum in @drums {
    if drum.id == id { drum.holder = holder }
  }
}

fn picked(drums: [ModelDrum], pick: Pick) -> ModelDrum? { drums.get(min(pick, drums.size - 1)) }

fn Model.take_step(edit self, cast: Cast, step: Step) {
  match step {
    :take_drum(who, pick) => if picked(@offered(who), pick) is some(drum) {
      take_offer(cast.drivers[Int(who)], drum.id)
      @give(drum.id, who)
      @trucks[Int(who)].lost.retain(liters => liters != drum.liters)
    }
    :remove(who, pick, how) => if picked(@held_by(who), pick) is some(drum) {
      @remove(cast, who, drum, how)
    }
    :end_route(who) => {
      end_route_of(cast.admin, cast.drivers[Int(who)])
      @start_again(cast, who)
    }
    :crash => {
      kill()
      start([])
    }
    :midnight => {
      wait(24h)
      for who in Driver.all { @start_again(cast, who) }
    }
  }
}

fn Model.remove(edit self, cast: Cast, who: Driver, drum: ModelDrum, how: Removal) {
  client = cast.drivers[Int(who)]
  edit truck = @trucks[Int(who)]
  match how {
    :release => client.send(Server.board.release(drum.id))
    :collect => {
      client.send(Server.driving.collect(drum.id))
      truck.collected.push(drum.id)
      truck.liters_collected += drum.liters
      @ledger += drum.liters
    }
    :withdraw => {
      shown = cast.luigi.send(Server.drums.mine()).first_where(it => it.drum.id == drum.id)?.drum
      cast.luigi.send(Server.drums.withdraw(Seen.of(shown else panic("it isn't listed"))))
      truck.lost.push(drum.liters)
    }
    :dispatchers_release => {
      cast.admin.send(Server.dispatch.release(plan_of(client).driver_id, drum.id))
      truck.lost.push(drum.liters)
    }
  }

  if how is :collect | :withdraw {
    @drums.retain(it => it.id != drum.id)
  } else {
    @give(drum.id, none)
  }
}

fn Model.start_again(edit self, cast: Cast, who: Driver) {
  lost = @held_by(who)
  for drum in lost { @give(drum.id, none) }
  edit truck = @trucks[Int(who)]
  if truck.liters_collected > 0 { truck.left_aboard.push(truck.liters_collected) }
  truck = Truck { lost: truck.lost + lost.map(it => it.liters), left_aboard: truck.left_aboard }
  cast.drivers[Int(who)].send(Server.shifts.start(Shift { tank, hours: hours("10:00", "16:00") }))
}

fn Model.compare(self, cast: Cast) {
  for who in Driver.all {
    (client, truck) = (cast.drivers[Int(who)], @trucks[Int(who)])
    plan = plan_of(client)
    expect plan.ahead.map(it => it.id).sorted() == @held_by(who).map(it => it.id)
    expect plan.aboard.map(it => it.drum_id) == truck.collected
    expect plan.liters == tank - @room(who)
    told = truck.lost.map(liters => Text("{liters} L at luigi is off your route"))
      + truck.left_aboard.map(liters => Text("Your route ended with {liters} L in the tank"))
    expect client.send(Server.news.mine()).map(it => Text(it.text.cut('.').0)).sorted()
      == told.sorted()

    // They all have the same detour, so the fullest drum is first.
    expect client.send(Server.board.mine()).listings.map(it => it.quote.pickup.drum_id)
      == @offered(who).reversed().map(it => it.id)
  }

  expect cast.luigi.send(Server.drums.mine()).map(it => "{it.drum.id} {it.drum.driver else ""}")
    == @drums.map(it => "{it.id} {it.holder?.name else ""}")
  expect cast.admin.send(Server.dispatch.overview()).waiting.map(it => it.pickup.drum_id)
    == @held_by(none).map(it => it.id)
  expect cast.luigi.send(Server.history.ledger(none)).records.sum(it => it.liters) == @ledger
}
