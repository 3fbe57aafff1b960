// The whole server against a plain list of drums. The proofs say nothing of a call that panics, of
// what restaurants and dispatchers are shown, or of the news, so this looks at those after each
// step.
import server/scenarios { TestClient, kill, start, wait }
import ../../share/clock { hours }
import ../board
import ../dispatch
import ../driving
import ../drums
import ../helpers/scenes {
  driver, end_route_of, harbor, news_of, open_town, plan_of, post_drum, quote_for, restaurant,
  withdraw_drum,
}
import ../history
import ../main { play }
import ../route { Shift }
import ../shifts

type Driver = ann | bo
type Pick = Int where 0 <= it <= 3
type Removal = release | collect(Surplus) | withdraw | dispatchers_release

// How much more is pumped than was posted.
table Surplus | liters: Int {
  nothing     | 0
  less        | -49
  one_more    | 1
  more        | 50
  much_more   | 250
}

// A Pick chooses among the waiting drums, or among the driver's stops.
type Step =
  | take_drum(Driver, Pick)
  | remove(Driver, Pick, Removal)
  | unload(Driver)
  | end_route(Driver)
  | crash
  | midnight

type Steps = List<Step> where it.size <= 12

data ModelDrum { id: Text, liters: Int, holder: Driver? = none }

// An unloading is a stop with no liters.
data ModelStop { id: Text, liters: Int? = none }

// `lost` has the liters of each drum that was taken away, and that its driver hasn't taken since.
// `left_aboard` has what was in the tank each time that a route was ended for them.
data Truck {
  aboard: List<Text> = [],
  unloaded: List<Int> = [],
  liters_aboard: Int = 0,
  ahead: List<ModelStop> = [],
  lost: List<Int> = [],
  left_aboard: List<Int> = [],
}

data Model {
  drums: List<ModelDrum> = [],
  trucks: List<Truck> = [Truck {}, Truck {}],
  ledger: List<(Text, Int, Int?)> = [],  // each drum's id, its pumped liters and any posted ones
}

data Clients { admin: TestClient, luigi: TestClient, drivers: List<TestClient> }

// The hours are long enough that every drum fits, if only with an unloading.
const tank = 500
const until = "23:00"

test "everyone's screen agrees with a plain list of drums" (steps: Steps) with scenarios {
  set_time_limit(5m)
  play(() => {
    clients = Clients {
      admin: open_town(),
      luigi: restaurant("luigi", harbor),
      drivers: Driver.all.map(who => driver(who.name, tank: tank, until: until)),
    }

    var model = Model {}
    for liters in [50, 100, 150, 200, 250, 300, 350] {
      model.drums.push(ModelDrum { id: post_drum(clients.luigi, liters, until: until), liters })
    }

    opening: List<Step> = [
      :take_drum(:ann, 0), :take_drum(:bo, 0), :take_drum(:ann, 0), :take_drum(:bo, 0),
      :take_drum(:ann, 2),
    ]
    for step in opening + steps {
      model.take_step(clients, step)
      model.compare(clients)
    }
  })
}

fn Model.held_by(self, holder: Driver?) -> List<ModelDrum> {
  @drums.filter(it => it.holder == holder)
}

fn Truck.loads(self) -> List<Int> {
  var loads: List<Int> = [@liters_aboard]
  for stop in @ahead {
    if stop.liters is some(liters) { loads[loads.size - 1] += liters } else { loads.push(0) }
  }

  loads
}

// Every drum is at one door. So it costs its loading, or a trip from the depot, or an unloading
// too.
fn Truck.detour(self, liters: Int) -> Int {
  if @loads().any(load => 0 < load <= tank - liters) { return 10 }
  if @loads().has(0) { 52 } else { 72 }
}

// The last words of the reason, or none if it's accepted.
fn Truck.refusal(self, drum: ModelDrum, pumped: Int) -> Str? {
  is_in_this_load = @ahead.first_where(it => it.id == drum.id or it.liters is none)?.id == drum.id
  if @loads()[0] + pumped - (if is_in_this_load { drum.liters } else { 0 }) <= tank { return none }
  if not is_in_this_load and pumped <= tank { return "Unload first." }
  if @liters_aboard + pumped > tank { "your tank's size." } else { "Release one of them first." }
}

fn Model.give(edit self, id: Str, holder: Driver?) {
  for edit drum in @drums {
    if drum.id == id { drum.holder = holder }
  }
}

fn picked(drums: [ModelDrum], pick: Pick) -> ModelDrum? { drums.get(min(pick, drums.size - 1)) }

fn Model.take_step(edit self, clients: Clients, step: Step) {
  match step {
    :take_drum(who, pick) => if picked(@held_by(none), pick) is some(drum) {
      @take_drum(clients, who, drum)
    }
    :remove(who, pick, how) => if picked(@held_by(who), pick) is some(drum) {
      @remove(clients, who, drum, how)
    }
    :unload(who) => @unload(clients, who)
    :end_route(who) => {
      end_route_of(clients.admin, clients.drivers[Int(who)])
      @start_again(clients, who)
    }
    :crash => {
      kill()
      start([])
    }
    :midnight => {
      wait(24h)
      for who in Driver.all { @start_again(clients, who) }
    }
  }
}

fn Model.take_drum(edit self, clients: Clients, who: Driver, drum: ModelDrum) {
  client = clients.drivers[Int(who)]
  seen = quote_for(client, drum.id)
  client.send(Server.board.take_drum(seen))
  @give(drum.id, who)
  edit truck = @trucks[Int(who)]
  truck.lost.retain(liters => liters != drum.liters)
  truck.ahead.insert(seen.value.position, ModelStop { id: drum.id, liters: drum.liters })
  if seen.value.unloading is not :without {
    index = seen.value.position + if seen.value.unloading is :after_drum { 1 } else { 0 }
    truck.ahead.insert(index, ModelStop { id: plan_of(client).ahead[index].id })
  }
}

fn Model.remove(edit self, clients: Clients, who: Driver, drum: ModelDrum, how: Removal) {
  client = clients.drivers[Int(who)]
  edit truck = @trucks[Int(who)]
  match how {
    :release => client.send(Server.board.release(drum.id))
    :collect(surplus) => {
      pumped = drum.liters + surplus.liters
      if truck.refusal(drum, pumped) is some(reason) {
        expect client.send(Server.driving.collect(drum.id, pumped)) fails e
          and e.message.ends_with(reason)
        return
      }

      client.send(Server.driving.collect(drum.id, pumped))
      truck.aboard.push(drum.id)
      truck.liters_aboard += pumped
      @ledger.push((drum.id, pumped, if surplus is :nothing { none } else { some(drum.liters) }))
    }
    :withdraw => {
      withdraw_drum(clients.luigi, drum.id)
      truck.lost.push(drum.liters)
    }
    :dispatchers_release => {
      clients.admin.send(Server.dispatch.release(plan_of(client).driver_id, drum.id))
      truck.lost.push(drum.liters)
    }
  }

  truck.ahead.retain(it => it.id != drum.id)
  if how is :collect(_) | :withdraw {
    @drums.retain(it => it.id != drum.id)
  } else {
    @give(drum.id, none)
  }
}

// Collects whatever comes before their first unloading, and marks that done.
fn Model.unload(edit self, clients: Clients, who: Driver) {
  index = @trucks[Int(who)].ahead.find_where(it => it.liters is none) else return
  stops = copy @trucks[Int(who)].ahead
  for drum in @held_by(who) {
    if stops[..index].any(it => it.id == drum.id) {
      @remove(clients, who, drum, :collect(:nothing))
    }
  }

  edit truck = @trucks[Int(who)]
  clients.drivers[Int(who)].send(Server.driving.unload(truck.ahead.remove(0).id))
  truck.unloaded.push(truck.liters_aboard)
  truck = Truck { ..truck, aboard: [], liters_aboard: 0 }
}

fn Model.start_again(edit self, clients: Clients, who: Driver) {
  lost = @held_by(who)
  for drum in lost { @give(drum.id, none) }
  edit truck = @trucks[Int(who)]
  if truck.liters_aboard > 0 { truck.left_aboard.push(truck.liters_aboard) }
  truck = Truck { lost: truck.lost + lost.map(it => it.liters), left_aboard: truck.left_aboard }
  clients.drivers[Int(who)].send(Server.shifts.start(Shift { tank, hours: hours("10:00", until) }))
}

fn Model.compare(self, clients: Clients) {
  for who in Driver.all {
    (client, truck) = (clients.drivers[Int(who)], @trucks[Int(who)])
    plan = plan_of(client)
    expect plan.ahead.map(it => it.id) == truck.ahead.map(it => it.id)
    expect plan.aboard.map(it => it.drum_id) == truck.aboard
    expect plan.unloaded.map(it => it.liters) == truck.unloaded
    loads = truck.loads()
    expect plan.liters == truck.unloaded.sum() + loads.sum() and loads.all(liters => liters <= tank)
    expect plan.ahead.filter_map(it => if it.task is :unload(liters, _) {
      some(liters)
    } else {
      none
    }) == loads[..loads.size - 1]

    told = truck.lost.map(liters => Text("{liters} L at luigi is off your route"))
      + truck.left_aboard.map(liters => Text("Your route ended with {liters} L in the tank"))
    expect news_of(client).map(it => Text(it.cut('.').0)).sorted() == told.sorted()

    // Each detour divides 4,680, so the rates are compared exactly.
    offered = @held_by(none).sorted_by(it => -it.liters * 4680 / truck.detour(it.liters))
    listings = client.send(Server.board.mine()).listings
    expect listings.map(it => (it.quote.pickup.drum_id, it.quote.extra_minutes))
      == offered.map(it => (it.id, truck.detour(it.liters)))
  }

  expect clients.luigi.send(Server.drums.mine()).map(it => "{it.drum.id} {it.drum.driver else ""}")
    == @drums.map(it => "{it.id} {it.holder?.name else ""}")
  expect clients.admin.send(Server.dispatch.overview()).waiting.map(it => it.pickup.drum_id)
    == @held_by(none).map(it => it.id)
  for client in [clients.luigi, clients.admin] {
    records = client.send(Server.history.ledger(none)).records
    expect records.map(it => (it.id, it.liters, it.posted_as)).sorted_by(it => it.0)
      == @ledger.sorted_by(it => it.0)
  }
}
