// One driver's route, as a dispatcher sees it.
import avatar { Avatar }
import calls
import widgets/dialog
import ../../src/dispatch { Load }
import ../../src/plans { Plan, PlannedStop }
import ./day_bar { DayBar }
import ./route_summary { RouteWarning }

pub view RouteCard(plan: Plan) {
  <article class="card stack route">
    <div class="row">
      <Avatar name={plan.driver}/>
      <div class="grow">
        <h3>{plan.driver}</h3>
        <p class="muted">
          "{plan.liters.with_commas()} of {plan.shift.tank.with_commas()} L · {plan.minutes} min · {plan.collected.size} collected · back by {plan.clock.text_at(plan.back_at)}"
        </p>
      </div>
      <EndButton plan={plan}/>
    </div>
    <DayBar plan={plan}/>
    if plan.is_between_places {
      <p class="alert warning">
        "This truck's place is unknown. It has left {plan.planned_from}, and its driver is asked where they are."
      </p>
    }
    <RouteWarning plan={plan}/>
    if not plan.ahead.is_empty() {
      <ul class="list">
        for stop in plan.ahead key stop.pickup.drum_id { <StopLine plan={plan} stop={stop}/> }
      </ul>
    }
  </article>
}

view StopLine(plan: Plan, stop: PlannedStop) {
  live pickup = stop.pickup
  live label = "{@pickup.liters} L at {@pickup.restaurant}"

  <li>
    <time class="number" class.danger={stop.is_late}>{plan.clock.text_at(stop.visit.begins)}</time>
    <div class="grow">
      "{@pickup.restaurant} · {@pickup.liters.with_commas()} L"
      <small>
        "{@pickup.district} · door open {@pickup.door.label()}"
        if stop.entrance is some(entrance) and not entrance.phone.is_blank() {
          " · {entrance.phone}"
        }
      </small>
    </div>
    <button
      class="ghost small"
      aria-label="Release {@label}"
      on.click={
        if await dialog.confirm("Take {@label} off {plan.driver}'s route?", accept: "Release it") {
          await Server.dispatch.release(plan.driver_id, @pickup.drum_id)
        }
      }
    >
      "Release"
    </button>
  </li>
}

view EndButton(plan: Plan) {
  live decision = calls.deciding_on(Load {
    collected: plan.collected.map(pickup => pickup.drum_id),
    ahead: plan.ahead.map(stop => stop.pickup.drum_id),
  })

  <button
    class="small"
    aria-label="End {plan.driver}'s route"
    on.click={
      if await dialog.confirm(
        "End {plan.driver}'s route?",
        detail: "Any drums that they haven't collected go back on the board.",
        accept: "End it",
        is_destructive: true,
      ) {
        await Server.dispatch.end_route(plan.driver_id, @decision.seen)
      }
    }
  >
    "End route"
  </button>
}
