// One driver's route, as a dispatcher sees it.
import avatar { Avatar }
import calls
import widgets/dialog
import ../../src/dispatch { RouteAndStops }
import ../../src/plans { Pickup, Plan, PlannedStop }
import ./day_bar { DayBar }
import ./drum_text { door_text, drum_label }
import ./route_summary { collected, done_title, RouteWarning, stop_title }

pub view RouteCard(plan: Plan) {
  <article class="card stack route">
    <div class="row">
      <Avatar name={plan.driver}/>
      <div class="grow">
        <h3>{plan.driver}</h3>
        <p class="muted">
          "{plan.liters_aboard.with_commas()} of {plan.shift.tank.with_commas()} L aboard · day's total {plan.liters.with_commas()} L · {plan.minutes} min · {collected(plan).size} collected · back by {plan.clock.text_at(plan.back_at)}"
        </p>
      </div>
      <EndButton plan={plan}/>
    </div>
    <div><DayBar plan={plan}/></div>
    if plan.is_between_places {
      <p class="alert warning">
        "This truck's place is unknown. It has left {plan.planned_from}, and its driver is asked where they are."
      </p>
    }
    <RouteWarning plan={plan}/>
    if not (plan.unloaded.is_empty() and plan.ahead.is_empty()) {
      <ul class="list">
        for load in plan.unloaded {
          <li class="muted">
            <time class="number">{plan.clock.text_at(load.minute)}</time>
            <div class="grow">{done_title(load)}</div>
          </li>
        }
        for i, stop in plan.ahead {
          <StopLine plan={plan} stop={stop} is_there={plan.progress.is_at(i)}/>
        }
      </ul>
    }
  </article>
}

view StopLine(plan: Plan, stop: PlannedStop, is_there: Bool) {
  <li>
    <time class="number" class.danger={stop.is_late}>{plan.clock.text_at(stop.visit.begins)}</time>
    <div class="grow">
      {stop_title(stop)}
      if stop.task is :collect(pickup, entrance) {
        <small>
          {door_text(pickup)}
          if entrance?.phone is some(phone) and not phone.is_blank() { " · {phone}" }
        </small>
        if is_there { <p class="status success">"{plan.driver} is at the door"</p> }
      }
    </div>
    if stop.task is :unload(_, false) { <span class="badge warning">"Not needed"</span> }
    if stop.task is :collect(pickup, _) { <ReleaseButton plan={plan} pickup={pickup}/> }
  </li>
}

view ReleaseButton(plan: Plan, pickup: Pickup) {
  live label = drum_label(pickup)

  <button
    class="ghost small"
    aria-label="Release {@label}"
    on.click={
      if await dialog.confirm("Take {@label} off {plan.driver}'s route?", accept: "Release it") {
        await Server.dispatch.release(plan.driver_id, pickup.drum_id)
      }
    }
  >
    "Release"
  </button>
}

view EndButton(plan: Plan) {
  live decision = calls.deciding_on(RouteAndStops {
    route_id: plan.route_id,
    collected: collected(plan).map(pickup => pickup.drum_id),
    ahead: plan.ahead.map(stop => stop.id),
  })

  <button
    class="small"
    aria-label="End {plan.driver}'s route"
    on.click={
      if await dialog.confirm(
        "End {plan.driver}'s route?",
        detail: "Any drums that they haven't collected go back on the board.",
        accept: "End it",
        is_destructive: true,
      ) {
        await Server.dispatch.end_route(plan.driver_id, @decision.seen)
      }
    }
  >
    "End route"
  </button>
}
