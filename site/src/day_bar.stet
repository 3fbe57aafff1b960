// A driver's working day drawn as a bar, which shows where the free time is.
import ../../src/plans { Plan }

type Activity = driving | waiting | loading

data Span { activity: Activity, from: Int, until: Int }

pub view DayBar(plan: Plan) {
  live start = plan.shift.hours.start(plan.clock)

  // Hours that the clocks skip have no length, and the bar needs some.
  live end = max(max(plan.shift.hours.end(plan.clock), plan.back_at), @start + 1)
  live step = 60 * max(1, (@end - @start).ceil_div(6 * 60))

  fn share(minutes: Int) -> F64 { F64(minutes * 100) / F64(@end - @start) }

  <div
    class="day"
    role="img"
    aria-label="Works {plan.shift.hours.label()}, back by {plan.clock.text_at(plan.back_at)}"
  >
    <div class="track">
      <span class="past" style.width="{share(plan.now.clamp(@start, @end) - @start)}%"></span>
      for i, span in spans(plan) key i {
        <span
          class={span.activity.name}
          style.left="{share(span.from - @start)}%"
          style.width="{share(span.until - span.from)}%"
        ></span>
      }
      <span class="overtime" style.width="{share(@end - plan.shift.hours.end(plan.clock))}%"></span>
    </div>
    <div class="ticks">
      for tick in @start.ceil_div(@step)..@end.ceil_div(@step) {
        <small style.left="{share(tick * @step - @start)}%">
          {plan.clock.text_at(tick * @step)}
        </small>
      }
    </div>
  </div>
}

pub view Legend() {
  <div class="row legend" aria-hidden="true">
    for activity in Activity.all {
      <small><i class={activity.name}></i>{activity.name}</small>
    }
  </div>
}

fn spans(plan: Plan) -> List<Span> {
  var found = List<Span>()
  for stop in plan.ahead {
    visit = stop.visit
    found.push(Span {
      activity: :driving,
      from: visit.arrives - stop.drive_minutes,
      until: visit.arrives,
    })

    found.push(Span { activity: :waiting, from: visit.arrives, until: visit.begins })
    found.push(Span { activity: :loading, from: visit.begins, until: visit.leaves })
  }

  found.push(Span { activity: :driving, from: plan.back_at - plan.drive_home, until: plan.back_at })
  found.filter(span => span.from < span.until)
}
