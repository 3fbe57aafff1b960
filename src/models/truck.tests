// One driver's morning on the real server, against a plain model of where their truck is. The model
// follows the words of NOTES.md, and shares nothing with the planner or its definitions.
import calls { Seen }
import server/scenarios { TestClient, wait }
import ../../share/clock { at, clock_text }
import ../board { Quote }
import ../dispatch
import ../driving
import ../drums
import ../helpers/scenes {
  driver, harbor, hills, market, open_town, plan_of, post_drum, quote_for, restaurant, undo_drive,
  withdraw_drum,
}
import ../main { play }

type Pick = Int where 0 <= it <= 5
type Place = Int where 0 <= it <= hills
type Minutes = Int where 1 <= it <= 25
type Removal = release | withdraw | dispatchers_release | collect(Pumped)

// Every drum is posted as 100 L.
table Pumped | liters: Int {
  as_posted  | 100
  a_drop     | 1
  half       | 50
  just_over  | 101
  double     | 200
}

type Tank = Int where 1 <= it <= 6  // in drums

// A Pick chooses among the waiting drums, or among the stops ahead. To collect an unloading is to
// mark it done, and any other removal is its driver's.
type Action =
  | take_drum(Pick)
  | remove(Pick, Removal)
  | remove_next(Removal)
  | give_place(Place)
  | set_off
  | undo_set_off
  | arrive

data Step { action: Action, then_wait: Minutes }

type Steps = List<Step> where it.size <= 12

// `owner` is an index into the clients' restaurants, or none for an unloading. `liters` is what was
// pumped, once it's done.
data Door {
  id: Text,
  owner: Int?,
  district: Int,
  opens: Int,
  closes: Int,
  liters: Int = drum_liters,
}

const unloading = Door { id: "", owner: none, district: 0, opens: 0, closes: 10_000 }

data Model {
  now: Int,
  starts_work: Int,
  tank: Int,
  waiting: List<Door> = [],
  ahead: List<Door> = [],
  done: List<Door> = [],
  given: Int? = none,
  left_at: Int? = none,
  arrived_at: Int? = none,
  has_lost_its_stop: Bool = false,
}

data Clients { admin: TestClient, ann: TestClient, owners: List<TestClient> }

const travel = [[0, 20, 10, 40], [22, 4, 15, 35], [11, 14, 5, 30], [40, 37, 30, 8]]
const place_names: [Str] = ["Depot", "Harbor", "Market", "Hills"]
const drum_liters = 100
const ends_work = 12 * 60 + 30

test "a driver is planned from just what they've reported" (
  starts_late: Bool,
  tank: Tank,
  steps: Steps,
) with scenarios {
  set_time_limit(5m)
  play(() => {
    (admin, homes) = (open_town(), [harbor, market, hills, harbor])
    var model = Model {
      now: at("09:00"),
      starts_work: at(if starts_late { "09:15" } else { "08:00" }),
      tank: tank * drum_liters,
    }

    clients = Clients {
      admin,
      ann: driver(
        "ann",
        tank: model.tank,
        from: clock_text(model.starts_work),
        until: clock_text(ends_work),
      ),
      owners: List.filled_by(homes.size, i => restaurant("diner{i}", homes[i])),
    }

    for (owner, from, until) in [
      (0, "09:20", "09:50"),
      (1, "09:40", "11:00"),
      (2, "08:00", "11:30"),
      (3, "08:00", "18:00"),
      (0, "09:20", "10:10"),
      (2, "08:00", "18:00"),
    ] {
      id = post_drum(clients.owners[owner], drum_liters, from: from, until: until)
      model.waiting.push(Door {
        id,
        owner,
        district: homes[owner],
        opens: at(from),
        closes: at(until),
      })
    }

    model.act(clients, :take_drum(0))
    if tank == 1 { model.act(clients, :take_drum(2)) }  // which adds an unloading
    for step in steps {
      model.act(clients, step.action)
      model.compare(clients)
      wait(1m * step.then_wait)
      model.now += step.then_wait
      model.compare(clients)
    }
  })
}

// ## Planning

fn Model.is_between_places(self) -> Bool {
  @has_lost_its_stop or (@left_at is not none and @ahead.is_empty())
}

// A district, and the restaurant in it if the truck is at one.
type Point = (Int, Int?)

const depot: Point = (0, none)

fn Door.point(self) -> Point { (@district, @owner) }

fn Door.minutes(self) -> Int {
  if @owner is none { 20 } else { 10 }
}

fn leg(from: Point, to: Point) -> Int {
  if from.1 is not none and from == to { 0 } else { travel[from.0][to.0] }
}

// Where the truck has been, as far as the route's minutes go.
fn Model.way_so_far(self) -> List<Point> {
  var way: List<Point> = [depot]
  way.extend(@done.map(it => it.point()))
  if @given is some(place) { way.push((place, none)) }
  way
}

fn Model.last_place(self) -> Point { @way_so_far().last() else depot }

fn Model.minutes(self, ahead: [Door]) -> Int {
  way = @way_so_far() + ahead.map(it => it.point()) + [depot]
  List.filled_by(way.size - 1, i => leg(way[i], way[i + 1])).sum()
    + (@done + ahead).sum(it => it.minutes())
}

data Trip { begins: List<Int> = [], are_late: List<Bool> = [], back_at: Int = 0 }

fn Model.drive(self, ahead: [Door]) -> Trip {
  var trip = Trip {}, place = @last_place(), clock = max(@left_at else @now, @starts_work)
  for i, door in ahead {
    if i == 0 and @arrived_at is some(minute) {
      clock = max(max(minute, door.opens), @starts_work)
    } else {
      clock = max(max(clock + leg(place, door.point()), @now), door.opens)
    }

    trip.begins.push(clock)
    clock = max(clock + door.minutes(), @now)
    trip.are_late.push(clock > door.closes)
    place = door.point()
  }

  trip.back_at = max(clock + leg(place, depot), @now)
  trip
}

fn loads_of(doors: [Door]) -> List<Int> {
  var loads: List<Int> = [0]
  for door in doors {
    if door.owner is none { loads.push(0) } else { loads[loads.size - 1] += door.liters }
  }

  loads
}

fn Model.fits(self, ahead: [Door]) -> Bool { loads_of(@done + ahead).all(it => it <= @tank) }

fn Model.needs_unloading(self, index: Int) -> Bool {
  not @fits(@ahead[..index] + @ahead[index + 1..])
}

// `ahead` has the stops that the route would then have.
data Offer { detour: Int, back_at: Int, ahead: List<Door> }

// It's none if the drum isn't to be offered.
fn Model.offer(self, door: Door) -> Offer? {
  if @is_between_places() { return none }
  @best_of([[door]]) else @best_of([[door, unloading], [unloading, door]])
}

fn Model.best_of(self, ways: [List<Door>]) -> Offer? {
  var offers = List<Offer>()
  for position in (if @left_at is none and @arrived_at is none { 0 } else { 1 })..=@ahead.size {
    for way in ways {
      ahead = @ahead[..position] + way + @ahead[position..]
      trip = @drive(ahead)
      if @fits(ahead) and not trip.are_late.has(true) and trip.back_at <= ends_work {
        detour = @minutes(ahead) - @minutes(@ahead)
        offers.push(Offer { detour, back_at: trip.back_at, ahead })
      }
    }
  }

  offers.sorted_by(it => (it.detour, it.back_at)).first()
}

// ## Acting

fn Model.act(edit self, clients: Clients, action: Action) {
  match action {
    :take_drum(pick) => if not @waiting.is_empty() { @take_drum(clients, pick % @waiting.size) }
    :remove(pick, how) => if not @ahead.is_empty() { @remove(clients, pick % @ahead.size, how) }
    :remove_next(how) => if not @ahead.is_empty() { @remove(clients, 0, how) }
    :give_place(place) => {
      clients.ann.send(Server.driving.give_place(place))
      @park(place)
    }
    :set_off => {
      setting_off = @ahead.first().map(next => Server.driving.set_off(next.id))
        else Server.driving.set_off_for_depot()
      if @has_lost_its_stop {
        expect clients.ann.send(setting_off) fails e and e.kind is :invalid
      } else {
        clients.ann.send(setting_off)
        if @arrived_at is none { @left_at = @left_at else @now }
      }
    }
    :undo_set_off => if @left_at is none {
      expect undo_drive(clients.ann) fails e and e.kind is :invalid
    } else {
      undo_drive(clients.ann)
      @left_at = none
    }
    :arrive => if @ahead.first() is some(next) {
      clients.ann.send(Server.driving.arrive(next.id))
      since = @arrived_at else @now
      @park(@given)
      @arrived_at = since
    }
  }
}

fn Model.park(edit self, given: Int?) {
  @given = given
  @arrived_at = none
  @left_at = none
  @has_lost_its_stop = false
}

fn Model.take_drum(edit self, clients: Clients, index: Int) {
  id = copy @waiting[index].id
  if @offer(@waiting[index]) is none {
    misfit =
      clients.ann.send(Server.board.mine()).misfits.first_where(it => it.pickup.drum_id == id)
    forged = Quote {
      pickup: misfit?.pickup else panic("it's offered"),
      position: 0,
      unloading: :without,
      extra_minutes: 0,
    }

    expect clients.ann.send(Server.board.take_drum(Seen.of(forged))) fails e
      and e.message.starts_with("That drum no longer fits.")
    return
  }

  (seen, minutes_before) = (quote_for(clients.ann, id), @minutes(@ahead))
  clients.ann.send(Server.board.take_drum(seen))
  door = @waiting.remove(index)
  @ahead = @offer(door)?.ahead else panic("it's offered")
  for i, shown in plan_of(clients.ann).ahead {
    if @ahead[i].id == "" { @ahead[i].id = shown.id }
  }

  expect @minutes(@ahead) == minutes_before + seen.value.extra_minutes
  expect not @drive(@ahead).are_late.has(true)
}

fn Model.remove(edit self, clients: Clients, index: Int, how: Removal) {
  if @ahead[index].owner is none { return @end_unloading(clients, index, how is :collect(_)) }
  var door = copy @ahead[index]
  if how is :collect(pumped) {
    door.liters = pumped.liters
    if not @fits([door] + @ahead[..index] + @ahead[index + 1..]) {
      expect clients.ann.send(Server.driving.collect(door.id, door.liters)) fails e
        and e.kind is :invalid
      return
    }
  }

  if how is :withdraw | :dispatchers_release and index == 0 and @arrived_at is not none {
    expect clients.take_away(door, how) fails e and e.message.starts_with("ann is at the door")
    return
  }

  _ = @ahead.remove(index)
  match how {
    :release => clients.ann.send(Server.board.release(door.id))
    :withdraw | :dispatchers_release => clients.take_away(door, how)
    :collect(_) => {
      clients.ann.send(Server.driving.collect(door.id, door.liters))
      @done.push(door)
      return @park(none)
    }
  }

  if index == 0 { @lose_next_stop(door) }
  if how is not :withdraw { @waiting.push(door) }
}

fn Clients.take_away(self, door: Door, how: Removal) {
  if how is :dispatchers_release {
    return @admin.send(Server.dispatch.release(plan_of(@ann).driver_id, door.id))
  }

  withdraw_drum(@owners[door.owner else panic("it's a drum")], door.id)
}

fn Model.end_unloading(edit self, clients: Clients, index: Int, is_done: Bool) {
  id = copy @ahead[index].id
  call = if is_done { Server.driving.unload(id) } else { Server.board.remove_unloading(id) }
  if (is_done and index > 0) or (not is_done and @needs_unloading(index)) {
    expect clients.ann.send(call) fails e and e.kind is :invalid
    return
  }

  clients.ann.send(call)
  door = @ahead.remove(index)
  if is_done {
    @done.push(door)
    @park(none)
  } else if index == 0 {
    @lose_next_stop(door)
  }
}

fn Model.lose_next_stop(edit self, door: Door) {
  if @left_at is not none {
    @left_at = none
    @has_lost_its_stop = true
  }

  if @arrived_at is not none { @park(door.district) }
}

// ## Comparing

fn Model.compare(self, clients: Clients) {
  offered = @waiting
    .filter_map(
      door => @offer(door).map(it => (door.id, it.detour, it.ahead.size > @ahead.size + 1))
    )
    .sorted()
  listings = clients.ann.send(Server.board.mine()).listings
  expect listings
      .map(it => (it.quote.pickup.drum_id, it.quote.extra_minutes, it.unloads_at is not none))
      .sorted()
    == offered

  waiting = clients.admin.send(Server.dispatch.overview()).waiting
  expect waiting.filter_map(
    it => it.best_fit.map(fit => (it.pickup.drum_id, fit.extra_minutes, fit.adds_unloading))
  ) == offered

  (plan, trip) = (plan_of(clients.ann), @drive(@ahead))
  expect (plan.now, plan.minutes, plan.back_at) == (@now, @minutes(@ahead), trip.back_at)
  expect plan.is_between_places == @is_between_places()
  expect plan.planned_from
    == place_names[if @arrived_at is none { @last_place().0 } else { @ahead[0].district }]
  expect plan.ahead.map(it => it.visit.begins) == trip.begins
  expect plan.ahead.map(it => it.is_late) == trip.are_late

  expect plan.ahead.map(it => it.id) == @ahead.map(it => it.id)
  expect plan.unloaded.map(it => it.liters) + [plan.liters_aboard] == loads_of(@done)
  expect plan.liters == loads_of(@done + @ahead).sum()

  for i, door in @ahead {
    owner = door.owner else {
      liters = loads_of(@done + @ahead[..i]).last() else 0
      expect plan.ahead[i].task == :unload(liters, @needs_unloading(i))
      continue
    }

    shown = clients.owners[owner].send(Server.drums.mine()).first_where(it => it.drum.id == door.id)
    expect shown?.arrival.map(it => (it.minute, it.is_late, it.is_there))
      == (trip.begins[i], trip.are_late[i], i == 0 and @arrived_at is not none)
  }
}
