// A driver's stops in order, from the depot back to the depot.
import icons { Icon }
import widgets/toasts
import ../../share/clock { clock_text }
import ../../src/board
import ../../src/plans { Plan, PlannedStop }
import ../../src/state { Entrance }

pub view RoutePanel(plan: Plan) {
  if plan.ahead.is_empty() and plan.collected.is_empty() {
    <p class="empty">
      "Your route is empty. Take a drum that's on offer, and it goes in at its best place."
    </p>
    return
  }
  <ol class="stops">
    <li>
      <span class="marker depot"><Icon name={icons.warehouse}/></span>
      <div class="grow"><h3>"Leave the depot"</h3></div>
      if plan.collected.is_empty() { <time>{clock_text(plan.leaves)}</time> }
    </li>
    for i, stop in plan.ahead key stop.pickup.drum_id {
      <StopRow stop={stop} number={plan.collected.size + i + 1}/>
    }
    <li>
      <span class="marker depot"><Icon name={icons.flag}/></span>
      <div class="grow">
        <h3>"Back at the depot"</h3>
        <p class="muted leg">"{plan.drive_home} min drive"</p>
      </div>
      <time class.danger={plan.ends_late}>{clock_text(plan.back_at)}</time>
    </li>
  </ol>
}

view StopRow(stop: PlannedStop, number: Int) {
  live pickup = stop.pickup
  live label = "{@pickup.liters} L at {@pickup.restaurant}"

  <li>
    <span class="marker">"{number}"</span>
    <div class="grow">
      <h3>"{@pickup.restaurant} · {@pickup.liters.with_commas()} L"</h3>
      <p class="muted leg">{leg_text(stop)}</p>
      <p class="door" class.danger={stop.is_late}>
        "{@pickup.district} · door open {@pickup.door.label()}"
        if stop.is_late { " · closes before you'd be done" }
      </p>
      if stop.entrance is some(entrance) { <Directions entrance={entrance}/> }
      <div class="row">
        <button
          class="small"
          aria-label="Release {@label}"
          on.click={
            await Server.board.release(@pickup.drum_id)
            toasts.show("That drum is back on the board.")
          }
        >
          "Release"
        </button>
      </div>
    </div>
    <time class.danger={stop.is_late}>{clock_text(stop.visit.begins)}</time>
  </li>
}

fn leg_text(stop: PlannedStop) -> Text {
  wait = stop.visit.begins - stop.visit.arrives
  waiting = if wait > 0 { " · {wait} min wait" } else { "" }
  "{stop.drive_minutes} min drive{waiting} · {stop.visit.leaves - stop.visit.begins} min to load"
}

view Directions(entrance: Entrance) {
  <div class="directions">
    <p><Icon name={icons.map_pin}/>{entrance.address}</p>
    if not entrance.directions.is_blank() {
      <p><Icon name={icons.door_open}/>{entrance.directions}</p>
    }
    if not entrance.phone.is_blank() {
      <p><Icon name={icons.phone}/><a href="tel:{entrance.phone}">{entrance.phone}</a></p>
    }
  </div>
}
