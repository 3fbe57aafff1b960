// Presses on a screen that shows an earlier drive or route.
import test_tabs { BrowserTab, css }
import server/scenarios { becomes_true, wait }
import ./board
import ./driving
import ./helpers/openings { ann_and_luigi, Cast }
import ./helpers/scenes {
  collect_from, end_route_of, finish_route, has_route, liters_listed, market, news_of, offer_of,
  plan_of, post_drum, restaurant, take_offer, undo_drive,
}
import ./helpers/screens { press }
import ./main { play }
import ./shifts

const drive_is_over =
  "You're no longer on the drive that this screen showed, so nothing was undone."

const route_is_over = "The route that this screen showed has already ended, so nothing was changed."

fn is_told_once_online(tab: BrowserTab, message: Str) -> Bool {
  tab.set_network(:ok)
  becomes_true(10s, () => tab.is_visible(message))
}

test "an old \"I haven't left\" doesn't cancel the next drive" with scenarios, test_tabs {
  set_time_limit(2m)
  play(() => {
    Cast { ann, luigi, .. } = ann_and_luigi()
    wait(30m)
    first = post_drum(restaurant("rosa", market), 300, until: "09:55")
    second = post_drum(luigi, 200)
    for drum in [copy first, copy second] { take_offer(ann, drum) }
    ann.send(Server.driving.set_off(first))
    stale = ann.open_tab("/", browser: "second")
    stale.set_network(:offline)
    wait(20m)
    ann.send(Server.driving.collect(first, 300))
    ann.send(Server.driving.set_off(second))
    wait(12m)
    third = post_drum(restaurant("wong", market), 100, until: "10:20")

    stale.click("I haven't left")
    expect is_told_once_online(stale, drive_is_over)
    expect luigi.open_tab("/").is_visible("ann is on the way, due at 10:04")
    expect ann.send(Server.board.mine()).listings.is_empty()

    press(ann, ["I haven't left"])
    expect offer_of(ann, third).starts_with("+15 at 10:07")
  })
}

test "an old \"Yes, I'm back\" doesn't end the next route" with scenarios, test_tabs {
  set_time_limit(2m)
  play(() => {
    Cast { ann, luigi, .. } = ann_and_luigi()
    wait(29m)
    stale = ann.open_tab("/", browser: "second")
    stale.click("Finish route")
    stale.set_network(:offline)
    press(ann, ["Finish route", "Yes, I'm back", "Start my route"])
    wait(1m)
    collect_from(luigi, ann, 900)

    stale.click("Yes, I'm back")
    expect is_told_once_online(stale, route_is_over)
    expect plan_of(ann).liters_aboard == 900

    press(ann, ["Finish route", "Yes, I'm back"])
    expect not has_route(ann)
  })
}

test "an old \"Yes, I'm back\" ends the same route, whatever that has collected since"
    with scenarios, test_tabs {
  play(() => {
    cast = ann_and_luigi()
    stale = cast.ann.open_tab("/", browser: "second")
    stale.click("Finish route")
    expect stale.is_visible("Are you back at the depot?")
    stale.set_network(:offline)
    drum = cast.take_at_luigis(900)
    wait(30m)
    cast.ann.send(Server.driving.collect(drum, 900))

    stale.click("Yes, I'm back")
    stale.set_network(:ok)
    expect becomes_true(10s, () => not has_route(cast.ann))
    expect news_of(cast.ann) == [] and liters_listed(cast.admin) == [900]
  })
}

test "a question that stays open while its screen catches up is still about the old route"
    with scenarios, test_tabs {
  play(() => {
    Cast { ann, luigi, .. } = ann_and_luigi()
    collect_from(luigi, ann, 100)
    stale = ann.open_tab("/", browser: "second")
    stale.click("Finish route")
    stale.set_network(:offline)
    press(ann, ["Finish route", "Yes, I'm back", "Start my route"])
    collect_from(luigi, ann, 900)
    stale.set_network(:ok)
    expect becomes_true(1m, () => stale.texts(css(".done h3")) == ["luigi · 900 L"])

    stale.click("Yes, I'm back")
    expect stale.is_visible(route_is_over) and plan_of(ann).liters_aboard == 900
  })
}

// ## Whatever has happened since

// What Ann does on her first screen. No time passes, so a minute can't tell two drives apart.
type Step = set_off | undo | arrive | give_place | take_drum | collect | start_again | is_ended
type Steps = List<Step> where it.size <= 6

table OldPress  | question: Str     | answer: Str? {
  undo_to_stop  | "I haven't left"  | none
  undo_to_depot | "I haven't left"  | none
  finish        | "Finish route"    | "Yes, I'm back"
  end_route     | "End ann's route" | "End it"
}

// Does nothing if her screen wouldn't have that button. Returns whether it began another route.
fn take_step(cast: Cast, step: Step) -> Bool {
  Cast { admin, ann, .. } = cast
  plan = plan_of(ann)
  next = plan.ahead.first()
  match step {
    :set_off if plan.progress is :parked => ann.send(
      next.map(stop => Server.driving.set_off(stop.id)) else Server.driving.set_off_for_depot()
    )
    :undo if plan.progress is :set_off(_) => undo_drive(ann)
    :arrive if next is some(stop) => ann.send(Server.driving.arrive(stop.id))
    :give_place => ann.send(Server.driving.give_place(market))
    :take_drum if not plan.is_between_places => _ = cast.take_at_luigis(100)
    :collect if next is some(stop) => ann.send(Server.driving.collect(stop.id, 100))
    :start_again if next is none => finish_route(ann)
    :is_ended => end_route_of(admin, ann)
    else => {}
  }

  has_ended = not has_route(ann)
  if has_ended { ann.send(Server.shifts.start(plan.shift)) }
  has_ended
}

fn check_old_press(old_press: OldPress, steps: [Step]) {
  cast = ann_and_luigi()
  if old_press is :undo_to_stop { _ = take_step(cast, :take_drum) }
  _ = take_step(cast, :set_off)
  presser = if old_press is :end_route { cast.admin } else { cast.ann }
  stale = presser.open_tab("/", browser: "second")
  stale.set_network(:offline)

  var is_same_route = true, is_same_drive = true
  for step in steps {
    if take_step(cast, step) { is_same_route = false }
    if plan_of(cast.ann).progress is not :set_off(_) { is_same_drive = false }
  }

  before = plan_of(cast.ann)
  stale.click(old_press.question)
  if old_press.answer is some(yes) { stale.click(yes) }
  stale.set_network(:ok)
  wait(10s)

  counts = match old_press {
    :undo_to_stop | :undo_to_depot => is_same_drive
    :finish => is_same_route and before.ahead.is_empty()
    :end_route => is_same_route and before.liters == 0
  }

  after = cast.ann.send(Server.shifts.today()).plan
  expect stale.is_visible("Dismiss") == not counts
  if not counts {
    expect after == before
  } else if old_press is :undo_to_stop | :undo_to_depot {
    expect after?.progress == :parked
  } else {
    expect after is none
  }
}

test "a press counts for just the drive or the route that its screen showed" (
  old_press: OldPress,
  steps: Steps,
) with scenarios, test_tabs {
  set_time_limit(5m)
  play(() => check_old_press(old_press, steps))
}

test "a later drive or route that looks just the same is another one" with scenarios, test_tabs {
  set_time_limit(2m)
  play(() => {
    steps = each<List<Step>>([:undo, :set_off], [:start_again, :set_off], [:is_ended, :set_off])
    check_old_press(each(OldPress.all), steps)
  })
}
