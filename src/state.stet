// What the server saves, and the rules that it follows. Rows are held in memory, and each change is
// synced to a log on disk before the reply is sent.
import json { Json }
import time { Date }
import server/members
import server/private_rows { Private }
import server/saved_state
import server/store
import ../share/clock { Hours }
import ./invariants
import ./roles { Role }
import ./route { DrumStop, Liters, Route, Shift }
import ./route_rules
import ./rules
import ./town { DistrictId, Town }
import ./valid_state { is_valid }

// A form shows the message that follows each `where`.
pub type UserName = Text
  where not it.is_blank() and it.char_count() <= 100, "Enter a name of up to 100 characters."

pub type Address = Text
  where not it.is_blank() and it.char_count() <= 200, "Enter an address of up to 200 characters."

pub type Phone = Text where it.char_count() <= 40, "Keep the number to 40 characters."
pub type Directions = Text where it.char_count() <= 500, "Keep the directions to 500 characters."

// `usual_door` has the hours on the drum that they posted last.
pub data Restaurant { name: UserName, district: DistrictId, usual_door: Hours? = none }

// How to get to a restaurant's drums. Used oil gets stolen, and the directions may hold a gate's
// code, so this is kept private.
pub data Entrance { address: Address, phone: Phone = "", directions: Directions = "" }

pub Entrance is Json

// A drum that's on the board. `driver_id` is none until someone takes it.
pub data Drum {
  restaurant_id: Text,
  district: DistrictId,
  liters: Liters,
  door: Hours,
  posted_at: Moment,
  driver_id: Text? = none,
}

pub fn Drum.stop(self, drum_id: Str) -> DrumStop {
  DrumStop {
    drum_id,
    restaurant_id: @restaurant_id,
    district: @district,
    liters: @liters,
    door: @door,
  }
}

pub data DrumIndexes { restaurant: store.Index<Text> }

pub DrumIndexes is store.Indexes<Text, Drum> {
  fn add_keys(edit self, _id: Text, drum: Drum) { @restaurant.add(drum.restaurant_id) }
}

pub data RouteIndexes { closes: store.Due }

pub RouteIndexes is store.Indexes<Text, Route> {
  fn add_keys(edit self, _id: Text, route: Route) { @closes.add(route.closes_at) }
}

pub data Collection {
  restaurant_id: Text,
  driver_id: Text,
  liters: Liters,  // as pumped
  minute: Int,     // on the depot's clock

  // None if it's from before drivers were asked, when `liters` was what had been posted.
  posted_liters: Liters? = none,
}

pub type State {
  // By user id. Show these to others, and not email addresses.
  pub names: store.Table<Text, UserName> = store.Table(),
  pub town: Town = Town {},

  // By the id of the restaurant's account.
  pub restaurants: store.Table<Text, Restaurant> = store.Table(),
  pub entrances: store.Table<Text, Private<Entrance>> = store.Table(),

  pub drums: store.Table<Text, Drum, store.InMemory, DrumIndexes> = store.Table(),

  // By the id of the driver's account.
  pub routes: store.Table<Text, Route, store.InMemory, RouteIndexes> = store.Table(),
  pub usual_shifts: store.Table<Text, Shift> = store.Table(),
  pub news: store.Table<(Text, Text), Text> = store.Table(),  // and then by a drum's id

  // By the depot's date, and the id that the drum had.
  pub collections: store.Table<(Date, Text), Collection> = store.Table(),
}

pub State is store.Tables

pub fn State.restaurant_name(self, id: Str) -> Text {
  @restaurants.get(id)?.name else panic("a restaurant that has posted a drum has a name")
}

pub const database = saved_state.Database<State>.new()

// Users sign in with an email address that they've shown is theirs. Their session is in a cookie.
pub const store_options: saved_state.Options = saved_state.Options {
  members: members.Options {
    token_transport: :cookie,
    names: :confirmed_emails,
    // So that an admin who leaves can be removed by another. Any admin can then demote or disable
    // the rest.
    top_role: Role.admin.rank(),
  },
}

pub State is saved_state.Stored {
  keeps_members = true
  keeps_jobs = true
  staff_role = Role.dispatcher.rank()  // The lowest rank for an export that takes `Staff`.

  // This runs after every change, whichever mutation or job made it. If a rule is broken, nothing
  // is saved. Each rule is in one of three forms, which shows how much of it is proved:
  // - `keeps_rule`, and then `proved require`: it's proved of every change.
  // - `guard_rule`, and then `proved require if`: it's proved of the changes that meet that
  //   condition. `invariants` below keeps the rows valid.
  // - `guard_rule` alone: it's only guarded, and its comment says why.
  fn rules(before: State, after: State, edit tx: saved_state.Tx) {
    // A new table won't compile until it's listed here, so give it its rules then.
    State {
      names: _,
      town: _,
      restaurants: _,
      entrances: _,
      drums: _,
      routes: _,
      usual_shifts: _,
      news: _,
      collections: _,
    } = after

    rules.check_details(before, after, edit tx)
    rules.check_drums(before, after, edit tx)
    rules.check_collections(before, after, edit tx)
    route_rules.check_days(before, after, edit tx)
    route_rules.check_loads_and_stops(before, after, edit tx)
    route_rules.check_reports(before, after, edit tx)
    route_rules.check_doors(before, after, edit tx)

    // No mutation or job relies on the invariants to stop it.
    if not tx.skips_proof {
      proved require if is_valid(before) { is_valid(after) }
    }
  }

  // These are true of all that's saved, and a new release tests them before it starts.
  fn invariants(before: State, after: State, edit checks: saved_state.Checks) {
    checks.guard_rule(
      "every two districts have a travel time",
      after.town == before.town or after.town.has_every_travel_time(),
    )

    checks.guard_rule(
      "every drum, stop and truck is in a district that exists",
      invariants.districts_in_use_exist(before, after),
    )

    are_in_step = invariants.routes_match_drums(before, after)
    checks.guard_rule("a taken drum is on its driver's route, and on no other", are_in_step)

    tanks_hold =
      after.routes.all_changes(before.routes, (id, _, _) => invariants.tank_holds(after, id))
    checks.guard_rule("no tank overfills", tanks_hold)

    ids_differ =
      after.routes.all_changes(before.routes, (id, _, _) => invariants.unloadings_differ(after, id))
    checks.guard_rule("an unloading is on its route once", ids_differ)

    // Those three tests are enough, so a release only starts on valid rows, whichever one saved
    // them.
    proved require if is_valid(before)
        and checks.have_passed()
        and are_in_step
        and tanks_hold
        and ids_differ {
      is_valid(after)
    }
  }
}
