// A driver's working day drawn as a bar, which shows where the free time is.
import ../../src/plans { Plan }

type Activity = driving | waiting | loading | unloading

data Span { activity: Activity, from: Int, until: Int }

// One that's done is just a mark, at the minute when its driver said so.
data Unloading { key id: Text, from: Int, until: Int, label: Text }

pub view DayBar(plan: Plan) {
  live unloadings = unloadings_of(plan)
  live starts_work = plan.shift.hours.start(plan.clock)
  live start = min(@starts_work, @unloadings.first()?.from else @starts_work)

  // Hours that the clocks skip have no length, and the bar needs some.
  live end = max(max(plan.shift.hours.end(plan.clock), plan.back_at), @start + 1)
  live step = 60 * max(1, (@end - @start).ceil_div(6 * 60))

  fn share(minutes: Int) -> F64 { F64(minutes * 100) / F64(@end - @start) }

  <div
    class="day"
    role="img"
    aria-label="Works {plan.shift.hours.label()}, back by {plan.clock.text_at(plan.back_at)}"
  >
    <div class="track">
      <span class="past" style.width="{share(plan.now.clamp(@start, @end) - @start)}%"></span>
      for i, span in spans(plan) key i {
        <span
          class={span.activity.name}
          style.left="{share(span.from - @start)}%"
          style.width="{share(span.until - span.from)}%"
        ></span>
      }
      for unloading in @unloadings {
        <span
          class="unloading"
          title={unloading.label}
          style.left="{share(unloading.from - @start)}%"
          style.width="{share(unloading.until - unloading.from)}%"
        ></span>
      }
      <span class="overtime" style.width="{share(@end - plan.shift.hours.end(plan.clock))}%"></span>
    </div>
    <div class="ticks">
      for tick in @start.ceil_div(@step)..@end.ceil_div(@step) {
        <small style.left="{share(tick * @step - @start)}%">
          {plan.clock.text_at(tick * @step)}
        </small>
      }
    </div>
  </div>
  if not @unloadings.is_empty() {
    <div class="row legend captions">
      for unloading in @unloadings { <small><i class="unloading"></i>{unloading.label}</small> }
    </div>
  }
}

pub view Legend() {
  <div class="row legend" aria-hidden="true">
    for activity in Activity.all {
      <small><i class={activity.name}></i>{activity.name}</small>
    }
  </div>
}

fn spans(plan: Plan) -> List<Span> {
  var found = List<Span>()
  for stop in plan.ahead {
    visit = stop.visit
    found.push(Span {
      activity: :driving,
      from: visit.arrives - stop.drive_minutes,
      until: visit.arrives,
    })

    found.push(Span { activity: :waiting, from: visit.arrives, until: visit.begins })
    if stop.task is :collect(_, _) {
      found.push(Span { activity: :loading, from: visit.begins, until: visit.leaves })
    }
  }

  found.push(Span { activity: :driving, from: plan.back_at - plan.drive_home, until: plan.back_at })
  found.filter(span => span.from < span.until)
}

fn unloadings_of(plan: Plan) -> List<Unloading> {
  var found = plan.unloaded.map(done => Unloading {
    id: done.id,
    from: done.minute,
    until: done.minute,
    label: "{plan.clock.text_at(done.minute)} unloaded {done.liters.with_commas()} L",
  })

  for stop in plan.ahead {
    :unload(liters, _) = stop.task else continue
    found.push(Unloading {
      id: stop.id,
      from: stop.visit.begins,
      until: stop.visit.leaves,
      label: "{plan.clock.text_at(stop.visit.begins)} unload {liters.with_commas()} L",
    })
  }

  found
}
