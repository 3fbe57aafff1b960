// A route at a glance, for its driver or a dispatcher.
import locale
import ../../src/plans { DoneUnloading, Pickup, Plan, PlannedStop }
import ./drum_text { drum_title }

pub view RouteFigures(plan: Plan) {
  live spare = plan.shift.hours.end(plan.clock) - plan.back_at
  live has_unloading =
    not plan.unloaded.is_empty() or plan.ahead.any(stop => stop.task is :unload(_, _))

  <dl class="stats">
    <div>
      <dt>"Route"</dt>
      <dd>"{plan.minutes} min"</dd>
      <dd>
        if @has_unloading { "driving, loading and unloading" } else { "driving and loading" }
      </dd>
    </div>
    <div>
      <dt>"Aboard"</dt>
      <dd>"{plan.liters_aboard.with_commas()} L"</dd>
      <dd>"room for {plan.room.with_commas()} L in this load"</dd>
    </div>
    <div>
      <dt>"Day's total"</dt>
      <dd>"{plan.liters.with_commas()} L"</dd>
      <dd>"{collected(plan).sum(it => it.liters).with_commas()} L collected"</dd>
    </div>
    <div>
      <dt>"Back by"</dt>
      <dd>{plan.clock.text_at(plan.back_at)}</dd>
      <dd class.danger={plan.ends_late}>
        if plan.ends_late { "{-@spare} min late" } else { "{@spare} min to spare" }
      </dd>
    </div>
  </dl>
}

// Draws nothing while the stops ahead still work.
pub view RouteWarning(plan: Plan) {
  live missed = plan.ahead.filter(stop => stop.is_late).map(stop => stop_name(stop))

  if not @missed.is_empty() {
    <p class="alert danger" role="status">
      "This route now misses the door at {locale.list(@missed)}. Release a drum, so that someone else can get it."
    </p>
  } else if plan.ends_late and not plan.ahead.is_empty() {
    <p class="alert warning" role="status">
      "This route now ends after {plan.clock.text_at(plan.shift.hours.end(plan.clock))}. It needs longer hours or fewer drums."
    </p>
  }
}

pub fn stop_name(stop: PlannedStop) -> Text {
  if stop.task is :collect(pickup, _) { pickup.restaurant } else { "the depot" }
}

pub fn stop_title(stop: PlannedStop) -> Text {
  match stop.task {
    :collect(pickup, _) => drum_title(pickup)
    :unload(liters, _) => "Unload at the depot · {liters.with_commas()} L"
  }
}

pub fn done_title(load: DoneUnloading) -> Text {
  "Unloaded at the depot · {load.liters.with_commas()} L"
}

// Every drum that's been collected, whether it's aboard or unloaded.
pub fn collected(plan: Plan) -> List<Pickup> {
  plan.unloaded.flat_map(load => load.drums) + plan.aboard
}
