// What the server saves, and the rules that it follows. Rows are held in memory, and each change is
// synced to a log on disk before the reply is sent.
import json { Json }
import time { Date }
import server/members
import server/private_rows { Private }
import server/saved_state
import server/store
import ../share/clock { Hours }
import ./roles { Role }
import ./route { DrumStop, Liters, Route, Shift }
import ./route_rules
import ./rules
import ./town { DistrictId, Town }
import ./valid_state { is_valid }

// A form shows the message that follows each `where`.
pub type UserName = Text
  where not it.is_blank() and it.char_count() <= 100, "Enter a name of up to 100 characters."

pub type Address = Text
  where not it.is_blank() and it.char_count() <= 200, "Enter an address of up to 200 characters."

pub type Phone = Text where it.char_count() <= 40, "Keep the number to 40 characters."
pub type Directions = Text where it.char_count() <= 500, "Keep the directions to 500 characters."

// `usual_door` has the hours on the drum that they posted last.
pub data Restaurant { name: UserName, district: DistrictId, usual_door: Hours? = none }

// How to get to a restaurant's drums. Used oil gets stolen, and the directions may hold a gate's
// code, so this is kept private.
pub data Entrance { address: Address, phone: Phone = "", directions: Directions = "" }

pub Entrance is Json

// A drum that's on the board. `driver_id` is none until someone takes it.
pub data Drum {
  restaurant_id: Text,
  district: DistrictId,
  liters: Liters,
  door: Hours,
  posted_at: Moment,
  driver_id: Text? = none,
}

pub fn Drum.stop(self, drum_id: Str) -> DrumStop {
  DrumStop {
    drum_id,
    restaurant_id: @restaurant_id,
    district: @district,
    liters: @liters,
    door: @door,
  }
}

pub data DrumIndexes { restaurant: store.Index<Text> }

pub DrumIndexes is store.Indexes<Text, Drum> {
  fn add_keys(edit self, _id: Text, drum: Drum) { @restaurant.add(drum.restaurant_id) }
}

pub data RouteIndexes { closes: store.Due }

pub RouteIndexes is store.Indexes<Text, Route> {
  fn add_keys(edit self, _id: Text, route: Route) { @closes.add(route.closes_at) }
}

pub data Collection {
  restaurant_id: Text,
  driver_id: Text,
  liters: Liters,  // as pumped
  minute: Int,     // on the depot's clock

  // None if it's from before drivers were asked, when `liters` was what had been posted.
  posted_liters: Liters? = none,
}

pub type State {
  // By user id. Show these to others, and not email addresses.
  pub names: store.Table<Text, UserName> = store.Table(),
  pub town: Town = Town {},

  // By the id of the restaurant's account.
  pub restaurants: store.Table<Text, Restaurant> = store.Table(),
  pub entrances: store.Table<Text, Private<Entrance>> = store.Table(),

  pub drums: store.Table<Text, Drum, store.InMemory, DrumIndexes> = store.Table(),

  // By the id of the driver's account.
  pub routes: store.Table<Text, Route, store.InMemory, RouteIndexes> = store.Table(),
  pub usual_shifts: store.Table<Text, Shift> = store.Table(),
  pub news: store.Table<(Text, Text), Text> = store.Table(),  // and then by a drum's id

  // By the depot's date, and the id that the drum had.
  pub collections: store.Table<(Date, Text), Collection> = store.Table(),
}

pub State is store.Tables

pub fn State.restaurant_name(self, id: Str) -> Text {
  @restaurants.get(id)?.name else panic("a restaurant that has posted a drum has a name")
}

pub const database = saved_state.Database<State>.new()

// Users sign in with an email address that they've shown is theirs. Their session is in a cookie.
pub const store_options: saved_state.Options = saved_state.Options {
  members: members.Options {
    token_transport: :cookie,
    names: :confirmed_emails,
    // So that an admin who leaves can be removed by another. Any admin can then demote or disable
    // the rest, so say that in your README.
    top_role: Role.admin.rank(),
  },
}

pub State is saved_state.Stored {
  keeps_members = true
  keeps_jobs = true
  staff_role = Role.dispatcher.rank()  // The lowest rank for an export that takes `Staff`.

  // This runs after every change, whichever mutation, job or sign-up made it. If a rule is broken,
  // nothing is saved.
  fn rules(before: State, after: State, edit tx: saved_state.Tx) {
    State {
      names,
      town: _,
      restaurants,
      entrances,
      drums: _,
      routes,
      usual_shifts,
      news: _,
      collections,
    } = after

    is_dispatcher = tx.role >= Role.dispatcher.rank()

    only_own_name = names.all_changes(before.names, (id, _, _) => id == tx.user_id)
    kept_names =
      tx.keeps_rule("only a dispatcher sets someone else's name", only_own_name or is_dispatcher)
    proved require kept_names

    kept_town = tx.keeps_rule(
      "only a dispatcher changes the town",
      is_dispatcher or after.town == before.town,
    )
    proved require kept_town

    only_own_details = restaurants.all_changes(before.restaurants, (id, _, _) => id == tx.user_id)
      and entrances.all_changes(before.entrances, (id, _, _) => id == tx.user_id)
    kept_details = tx.keeps_rule("only a restaurant changes its own details", only_own_details)
    proved require kept_details

    kept_postings = tx.keeps_rule(
      "only its restaurant posts or edits a drum, and no stranger withdraws it",
      rules.only_restaurant_edits(before, after, tx),
    )
    proved require kept_postings

    // A call that was on its way when its sender was promoted gets past access.stet.
    tx.guard_rule(
      "only someone who is a restaurant now posts a drum, and only a driver starts a route",
      rules.added_only_for_own_role(before, after, tx),
      message: "Your role has just changed, so that wasn't saved.",
    )

    released_by_right = rules.released_only_by_right(before, after, tx)
    tx.guard_rule(
      "only its driver or a dispatcher releases a drum before midnight",
      released_by_right,
    )

    kept_one_taker = tx.keeps_rule(
      "a drum is only taken while it's waiting, by the driver who gets it",
      rules.taken_only_while_waiting(before, after, tx),
    )
    proved require kept_one_taker

    kept_workable = tx.keeps_rule(
      "a drum is only taken if the route then works",
      rules.taken_only_if_route_works(before, after, tx),
    )
    proved require kept_workable

    only_own_shift = usual_shifts.all_changes(before.usual_shifts, (id, _, _) => id == tx.user_id)
      and routes.all_changes(before.routes, (id, was, new) => {
        id == tx.user_id or new is none or new?.shift == was?.shift
      })

    kept_shifts = tx.keeps_rule("only its driver sets a route's tank and hours", only_own_shift)
    proved require kept_shifts

    kept_hours = tx.keeps_rule(
      "a route's hours are only cut if it then works",
      route_rules.hours_are_only_cut_if_it_works(before, after, tx),
    )
    proved require kept_hours

    collections_are_real = rules.collections_are_real(before, after, tx)
    tx.guard_rule("a collection records a drum that its driver had, once", collections_are_real)

    kept_collections = tx.keeps_rule(
      "a collection is never changed",
      collections.all_old_rows(before.collections, _ => false),
    )
    proved require kept_collections

    kept_day = tx.keeps_rule(
      "a route begins empty, on the depot's date, and keeps that day",
      route_rules.begins_empty_and_keeps_its_day(before, after, tx),
    )
    proved require kept_day

    ended_by_right = route_rules.ended_only_by_right(before, after, tx)
    tx.guard_rule("only its driver or a dispatcher ends a route before midnight", ended_by_right)

    kept_oil = tx.keeps_rule(
      "until it's unloaded, what's aboard only grows, by the drum that's just been collected",
      route_rules.oil_stays_in_the_tank(before, after, tx),
    )
    proved require kept_oil

    kept_unloadings = tx.keeps_rule(
      "only its driver finishes an unloading, when it's next, and it takes just what was aboard",
      route_rules.unloads_what_is_aboard(before, after, tx),
    )
    proved require kept_unloadings

    kept_own_unloadings = tx.keeps_rule(
      "only its driver adds or removes an unloading",
      route_rules.only_driver_changes_unloadings(before, after, tx),
    )
    proved require kept_own_unloadings

    in_order = route_rules.stops_keep_their_order(before, after)
    tx.guard_rule("the stops ahead keep their order", in_order)

    kept_progress = tx.keeps_rule(
      "only its driver says when a truck sets off or arrives, and that counts for one drive",
      route_rules.reports_count_for_one_drive(before, after, tx),
    )
    proved require kept_progress

    kept_numbers = tx.keeps_rule(
      "a route keeps its id, and each of its drives has a new number",
      route_rules.each_drive_has_its_own_number(before, after),
    )
    proved require kept_numbers

    kept_place = tx.keeps_rule(
      "only its driver gives a truck's place, which holds until their next place or finished stop",
      route_rules.only_driver_gives_place(before, after, tx),
    )
    proved require kept_place

    kept_waiting = tx.keeps_rule(
      "a truck that's between places takes no drum",
      route_rules.gains_no_stop_between_places(before, after),
    )
    proved require kept_waiting

    // This is only guarded, since the prover can't tell that a member has been disabled.
    tx.guard_rule(
      "nobody else takes away a drum that its driver has arrived for, unless its route or restaurant goes",
      route_rules.drum_stays_while_its_driver_is_there(before, after, tx),
    )

    tx.guard_rule(
      "a driver who loses a drum that they had arrived for is told that its oil isn't counted",
      route_rules.driver_is_told_of_lost_oil(before, after, tx),
    )

    if not tx.skips_proof {
      // No mutation or job relies on the invariants to stop it.
      proved require if is_valid(before) { is_valid(after) }
      proved require if is_valid(before) { collections_are_real }
      proved require if is_valid(before) { in_order }

      // The job has no user, and the prover isn't told that it only runs once a route has closed.
      proved require if tx.user_id != "" and is_valid(before) { released_by_right }
      proved require if tx.user_id != "" { ended_by_right }
    }
  }

  // These are true of all that's saved, and a new release tests them before it starts.
  fn invariants(before: State, after: State, edit checks: saved_state.Checks) {
    checks.guard_rule(
      "every two districts have a travel time",
      after.town == before.town or after.town.has_every_travel_time(),
    )

    checks.guard_rule(
      "every drum, stop and truck is in a district that exists",
      rules.districts_in_use_exist(before, after),
    )

    are_in_step = rules.routes_match_drums(before, after)
    checks.guard_rule("a taken drum is on its driver's route, and on no other", are_in_step)

    tanks_hold = after.routes.all_changes(before.routes, (id, _, _) => rules.tank_holds(after, id))
    checks.guard_rule("no tank overfills", tanks_hold)

    ids_differ =
      after.routes.all_changes(before.routes, (id, _, _) => rules.unloadings_differ(after, id))
    checks.guard_rule("an unloading is on its route once", ids_differ)

    // Those three tests are enough, so a release only starts on valid rows, whichever one saved
    // them.
    proved require if is_valid(before)
        and checks.have_passed()
        and are_in_step
        and tanks_hold
        and ids_differ {
      is_valid(after)
    }
  }
}
