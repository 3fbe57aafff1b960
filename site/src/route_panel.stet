// A driver's stops in order, from the depot back to the depot.
import icons { Icon }
import ../../src/plans { Pickup, Plan, PlannedStop }
import ../../src/state { Entrance }
import ./drum_text { door_text, drum_title }
import ./route_summary { collected, done_title, stop_title }
import ./stop_buttons { DepotButtons, StopButtons }

pub view RoutePanel(plan: Plan) {
  live has_no_past = plan.unloaded.is_empty() and plan.aboard.is_empty() and plan.place is none

  if plan.ahead.is_empty() and @has_no_past {
    <p class="empty">
      "Your route is empty. Take a drum that's on offer, and it goes in at its best place."
    </p>
    <DepotButtons plan={plan}/>
    return
  }
  <ol class="stops">
    <li>
      <span class="marker depot"><Icon name={icons.warehouse}/></span>
      <div class="grow"><h3>"Leave the depot"</h3></div>
      if @has_no_past and plan.progress is :parked {
        <time>{plan.clock.text_at(plan.leaves)}</time>
      }
    </li>
    for load in plan.unloaded {
      for pickup in load.drums { <CollectedRow pickup={pickup}/> }
      <li class="done">
        <span class="marker"><Icon name={icons.warehouse}/></span>
        <div class="grow"><h3>{done_title(load)}</h3></div>
        <time class="muted">{plan.clock.text_at(load.minute)}</time>
      </li>
    }
    for pickup in plan.aboard { <CollectedRow pickup={pickup}/> }
    if plan.place is some(place) {
      <li class="given">
        <span class="marker depot"><Icon name={icons.map_pin}/></span>
        <div class="grow">
          <h3>{place}</h3><p class="muted">"The last place that you gave"</p>
        </div>
      </li>
    }
    for i, stop in plan.ahead { <StopRow plan={plan} index={i} stop={stop}/> }
    <li>
      <span class="marker depot"><Icon name={icons.flag}/></span>
      <div class="grow">
        <h3>"Back at the depot"</h3>
        <p class="muted leg">"{plan.drive_home} min drive"</p>
        if plan.ahead.is_empty() { <DepotButtons plan={plan}/> }
      </div>
      <time class.danger={plan.ends_late}>{plan.clock.text_at(plan.back_at)}</time>
    </li>
  </ol>
}

view CollectedRow(pickup: Pickup) {
  <li class="done">
    <span class="marker"><Icon name={icons.check}/></span>
    <div class="grow"><h3>{drum_title(pickup)}</h3></div>
    <span class="muted">"Collected"</span>
  </li>
}

view StopRow(plan: Plan, index: Int, stop: PlannedStop) {
  <li>
    if stop.task is :unload(_, _) {
      <span class="marker unloading"><Icon name={icons.warehouse}/></span>
    } else {
      drums_before = plan.ahead[..index].count(it => it.task is not :unload(_, _))
      <span class="marker">"{collected(plan).size + drums_before + 1}"</span>
    }
    <div class="grow">
      <h3>{stop_title(stop)}</h3>
      <p class="muted leg">{leg_text(plan, index, stop)}</p>
      if stop.task is :collect(pickup, entrance) {
        <p class="door" class.danger={stop.is_late}>
          {door_text(pickup)}
          if stop.is_late { " · closes before you'd be done" }
        </p>
        if entrance is some(way_in) { <Directions entrance={way_in}/> }
      }
      if stop.task is :unload(_, false) { <span class="badge warning">"Not needed"</span> }
      <StopButtons plan={plan} index={index} stop={stop}/>
    </div>
    <time class.danger={stop.is_late}>{plan.clock.text_at(stop.visit.begins)}</time>
  </li>
}

fn leg_text(plan: Plan, index: Int, stop: PlannedStop) -> Text {
  if plan.progress.arrival_at(index) is some(minute) {
    return "Arrived at {plan.clock.text_at(minute)} · leaving at {plan.clock.text_at(stop.visit.leaves)}"
  }

  wait = stop.visit.begins - stop.visit.arrives
  waiting = if wait > 0 { " · {wait} min wait" } else { "" }
  work = if stop.task is :unload(_, _) { "unload" } else { "load" }
  "{stop.drive_minutes} min drive{waiting} · {stop.visit.leaves - stop.visit.begins} min to {work}"
}

view Directions(entrance: Entrance) {
  <div class="directions">
    <p><Icon name={icons.map_pin}/>{entrance.address}</p>
    if not entrance.directions.is_blank() {
      <p><Icon name={icons.door_open}/>{entrance.directions}</p>
    }
    if not entrance.phone.is_blank() {
      <p><Icon name={icons.phone}/><a href="tel:{entrance.phone}">{entrance.phone}</a></p>
    }
  </div>
}
