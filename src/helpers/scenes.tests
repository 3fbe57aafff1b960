// What a scene does on the server, and reads back from it. `Server.FILE.NAME(…)` makes the call
// that the page would. A client's `send` sends it and returns the result, or fails as it would on
// the page.
import calls { Edit, Seen }
import tasks
import server/scenarios {
  Call, Checkpoint, TestClient, anonymous, as_user, becomes_true, checkpoint, last_as_reply,
}
import ../../share/clock { clock_text, hours }
import ../account { UserName }
import ../board { Quote }
import ../depot
import ../dispatch { RouteAndStops }
import ../districts { Details, Leg }
import ../driving
import ../drums { OwnDrum, Posting }
import ../history
import ../news
import ../people
import ../plans { Plan }
import ../reset
import ../restaurants { Profile }
import ../roles { Role }
import ../route { Liters, Shift }
import ../shifts
import ../state { Entrance }
import ../town { DistrictId, DistrictName, DriveMinutes, Settings }

// ## People

// The settings in `play` add an admin, who is `signed_in("admin")`.
pub fn signed_in(name: Str) -> TestClient {
  signing_in = Server.account.sign_in("{name}@example.com", "a-password")
  as_user(name).with_login(anonymous().post_call(signing_in))
}

// Returns someone whom the admin has invited, and who has chosen a password and signed in.
pub fn invited(name: Str, role: Role = :restaurant) -> TestClient {
  (admin, since) = (signed_in("admin"), checkpoint())
  admin.send(Server.people.invite(name, "{name}@example.com", role))
  anonymous().send(Server.reset.set_password(mailed_code(name, since), "a-password"))
  signed_in(name)
}

pub fn id_of(staff: TestClient, name: Str) -> Text {
  everyone = staff.send(Server.people.list())
  copy (everyone.first_where(it => it.email == "{name}@example.com") else panic("not listed")).id
}

// Returns the code that ends the link in the newest mail to them.
pub fn mailed_code(name: Str, since: Checkpoint) -> Text {
  to_them: Text = "MAIL {name.lower_ascii()}@example.com"
  expect becomes_true(20s, () => not since.outgoing_calls(to_them).is_empty())
  line = copy last_as_reply(since.outgoing_calls(to_them)).body.lines()[0]
  Text(line.cut('#').1 else panic("that mail has no link"))
}

// ## The town

// The ids that `open_town` gives its districts.
pub const harbor = 1
pub const market = 2
pub const hills = 3

// Returns the admin, who has entered these travel times. No two pairs share a time, and most differ
// by direction, so that a wrong leg gives a wrong total.
//
//     from \ to  Depot  Harbor  Market  Hills
//     Depot          0      20      10     40
//     Harbor        22       4      15     35
//     Market        11      14       5     30
//     Hills         40      37      30      8
pub fn open_town() -> TestClient {
  admin = signed_in("admin")
  _ = admin.send(Server.districts.add(new_district("Harbor", 4, [(22, 20)])))
  _ = admin.send(Server.districts.add(new_district("Market", 5, [(11, 10), (14, 15)])))
  _ = admin.send(Server.districts.add(new_district("Hills", 8, [(40, 40), (37, 35), (30, 30)])))
  admin
}

// `times` are there and back, for the depot and then each district in turn.
pub fn new_district(name: DistrictName, within: DriveMinutes, times: [(Int, Int)]) -> Details {
  legs = List.filled_by(times.size, i => Leg { other: i, there: times[i].0, back: times[i].1 })
  Details { name, within, legs }
}

pub fn saved_details(admin: TestClient, id: DistrictId) -> Details {
  rows = admin.send(Server.districts.travel_times())
  rows.first_where(row => row.district.id == id)?.details else panic("there's no such district")
}

// Sets the time between a district and the depot, in both directions.
pub fn set_depot_drive(admin: TestClient, id: DistrictId, minutes: DriveMinutes) {
  seen = saved_details(admin, id)
  var changed = copy seen
  changed.legs[0] = Leg { other: town.depot, there: minutes }
  _ = admin.send(Server.districts.update(id, Edit.of(seen, changed)))
}

// The depot has to have the settings that it began with.
pub fn set_up_depot(admin: TestClient, settings: Settings) {
  _ = admin.send(Server.depot.save_settings(Edit.of(Settings {}, settings)))
}

// ## Restaurants and their drums

// Returns a restaurant that has filled in its details.
pub fn restaurant(name: UserName, district: DistrictId) -> TestClient {
  owner = invited(name.lower_ascii().replace(" ", "-"))
  _ = owner.send(Server.restaurants.save(Edit.of(none, some(profile(name, district)))))
  owner
}

pub fn profile(name: UserName, district: DistrictId, gate_code: Int = 1234) -> Profile {
  entrance = Entrance {
    address: "1 {name} Street",
    phone: "555 0100",
    directions: "Gate {gate_code}",
  }

  Profile { name, district, entrance }
}

pub fn move_to(owner: TestClient, district: DistrictId) {
  seen = owner.send(Server.restaurants.mine())
  _ = owner.send(Server.restaurants.save(Edit.of(seen, seen.map(it => Profile { ..it, district }))))
}

pub fn post_drum(
  owner: TestClient,
  liters: Liters,
  from: Str = "08:00",
  until: Str = "18:00",
) -> Text {
  owner.send(Server.drums.post(Posting { liters, door: hours(from, until) }))
}

pub fn first_drum(owner: TestClient) -> OwnDrum { copy owner.send(Server.drums.mine())[0].drum }

pub fn set_liters(owner: TestClient, drum: OwnDrum, liters: Liters) {
  change = Edit.of(drum.posting, Posting { ..drum.posting, liters })
  _ = owner.send(Server.drums.update(drum.id, change))
}

pub fn withdraw_drum(owner: TestClient, id: Str) {
  shown = owner.send(Server.drums.mine()).first_where(it => it.drum.id == id)?.drum
  owner.send(Server.drums.withdraw(Seen.of(shown else panic("it isn't listed"))))
}

// ## Drivers

// Returns a driver who has started a route. A scene begins at 09:00.
pub fn driver(
  name: Str,
  tank: Liters = 1000,
  from: Str = "10:00",
  until: Str = "16:00",
) -> TestClient {
  client = invited(name, :driver)
  client.send(Server.shifts.start(Shift { tank, hours: hours(from, until) }))
  client
}

pub fn change_shift(client: TestClient, tank: Liters, from: Str, until: Str) {
  change = Edit.of(plan_of(client).shift, Shift { tank, hours: hours(from, until) })
  _ = client.send(Server.shifts.update(change))
}

pub fn quote_for(client: TestClient, drum_id: Str) -> Seen<Quote> {
  listings = client.send(Server.board.mine()).listings
  Seen.of(
    listings.first_where(it => it.quote.pickup.drum_id == drum_id)?.quote
      else panic("it isn't offered")
  )
}

pub fn take_offer(client: TestClient, drum_id: Str) {
  client.send(Server.board.take_drum(quote_for(client, drum_id)))
}

pub fn collect_from(owner: TestClient, collector: TestClient, liters: Liters) {
  drum = post_drum(owner, liters, until: "23:59")
  take_offer(collector, drum)
  collector.send(Server.driving.collect(drum, liters))
}

// These three do as a screen that's up to date would.
pub fn undo_drive(client: TestClient) {
  plan = plan_of(client)
  client.send(Server.driving.undo_set_off(plan.route_id, plan.drive_number))
}

pub fn finish_route(client: TestClient) {
  client.send(Server.driving.finish(plan_of(client).route_id))
}

pub fn end_route_of(admin: TestClient, trucker: TestClient) {
  plan = plan_of(trucker)
  stops = RouteAndStops {
    route_id: plan.route_id,
    collected: (plan.unloaded.flat_map(it => it.drums) + plan.aboard).map(it => it.drum_id),
    ahead: plan.ahead.map(it => it.id),
  }

  admin.send(Server.dispatch.end_route(plan.driver_id, Seen.of(stops)))
}

// ## What people are shown

pub fn has_route(client: TestClient) -> Bool { client.send(Server.shifts.today()).plan is not none }

pub fn plan_of(client: TestClient) -> Plan {
  client.send(Server.shifts.today()).plan else panic("they have no route")
}

// The route's minutes, and when they'll be back.
pub fn route_of(client: TestClient) -> Text {
  plan = plan_of(client)
  "{plan.minutes} min, back by {clock_text(plan.back_at)}"
}

// That drum's offer, or else why it has none.
pub fn offer_of(client: TestClient, drum_id: Str) -> Text {
  sent = client.send(Server.board.mine())
  if sent.misfits.first_where(it => it.pickup.drum_id == drum_id) is some(misfit) {
    return misfit.reason
  }

  listing = sent.listings.first_where(it => it.quote.pickup.drum_id == drum_id)
    else panic("it isn't waiting")
  unloading = listing.unloads_at.map(minute => Text(", unloading at {clock_text(minute)}")) else ""
  "+{listing.quote.extra_minutes} at {clock_text(listing.visit.begins)}{unloading}, back by {clock_text(listing.back_at)}"
}

// Each offer's liters and detour, when its loading would begin, and when they'd be back.
pub fn offers_of(client: TestClient) -> List<Text> {
  client.send(Server.board.mine()).listings.map(it => {
    times = "at {clock_text(it.visit.begins)}, back by {clock_text(it.back_at)}"
    Text("{it.quote.pickup.liters} L for +{it.quote.extra_minutes}, {times}")
  })
}

pub fn news_of(client: TestClient) -> List<Text> {
  client.send(Server.news.mine()).map(it => it.text)
}

pub fn liters_listed(client: TestClient) -> List<Int> {
  client.send(Server.history.ledger(none)).records.map(record => record.liters)
}

// ## Races

// Sends two calls at once, and says of each whether it was accepted. If not, it has to have been
// refused with a reason.
pub fn race(first: Call, second: Call) -> (Bool, Bool) {
  (both, starter) = ([first, second], each(0, 1))
  replies = simulate(only: [], () => tasks.map_index(2, i => both[(starter + i) % 2].send()))
  expect replies.all(it => it.status() < 500)
  (replies[starter].status() == 200, replies[1 - starter].status() == 200)
}

// For a race in which just one call can be accepted.
pub fn first_wins(first: Call, second: Call) -> Bool {
  (first_won, second_won) = race(first, second)
  expect first_won != second_won
  first_won
}
