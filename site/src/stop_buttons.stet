// What a driver can do at a stop, and on the way back to the depot.
import icons { Icon }
import widgets/dialog
import widgets/toasts
import ../../src/board
import ../../src/driving
import ../../src/plans { Pickup, Plan, PlannedStop }
import ./drum_text { drum_label }
import ./layout { Field }
import ./route_summary { stop_title }

pub view StopButtons(plan: Plan, index: Int, stop: PlannedStop) {
  live is_next = index == 0
  live is_on_the_way = plan.progress.is_on_the_way_to(index)
  live is_there = plan.progress.is_at(index)
  live label = if stop.task is :collect(pickup, _) { drum_label(pickup) } else { "the unloading" }

  <div class="row buttons" class.next={@is_next}>
    if @is_next {
      <p class="caption">
        "Next, at {plan.clock.text_at(stop.visit.begins)}: " <b>{stop_title(stop)}</b>
      </p>
    }
    if @is_next and plan.progress is :parked {
      <button aria-label="Set off for {@label}" on.click={await Server.driving.set_off(stop.id)}>
        <Icon name={icons.navigation}/>"Set off"
      </button>
    }
    if @is_next and not @is_there {
      <button
        class.primary={@is_on_the_way}
        aria-label="I've arrived for {@label}"
        on.click={await Server.driving.arrive(stop.id)}
      >
        <Icon name={icons.map_pin}/>"I've arrived"
      </button>
    }
    match stop.task {
      :collect(pickup, _) => <DrumButtons pickup={pickup} is_there={@is_there}/>
      :unload(_, is_needed) => {
        if @is_next { <UnloadButton id={stop.id} is_there={@is_there}/> }
        if not is_needed {
          <button
            class="ghost"
            aria-label="Remove the unloading at {plan.clock.text_at(stop.visit.begins)}"
            on.click={await Server.board.remove_unloading(stop.id)}
          >
            "Remove"
          </button>
        }
      }
    }
    if @is_on_the_way { <OnTheWay plan={plan}/> }
  </div>
}

view DrumButtons(pickup: Pickup, is_there: Bool) {
  var is_asking = false
  live label = drum_label(pickup)

  <button
    class.primary={is_there}
    aria-label="Mark collected: {@label}"
    on.click={@is_asking = true}
  >
    <Icon name={icons.check}/>"Mark collected"
  </button>
  <button
    class="ghost"
    aria-label="Release {@label}"
    on.click={
      await Server.board.release(pickup.drum_id)
      toasts.show("That drum is back on the board.")
    }
  >
    "Release"
  </button>
  if @is_asking {
    <CollectDialog pickup={pickup} on.close={@is_asking = false}/>
  }
}

// The box doesn't get the focus, since a phone's keyboard would then cover the button. Once the
// drum is collected, this goes with its stop.
view CollectDialog(pickup: Pickup, on.close) {
  live question = "Have you collected the drum at {pickup.restaurant}?"

  <dialog.AlertDialog aria-label={@question} on.close={on.close()}>
    // allow(unchecked-edit): it adds a collection, and only suggests the posted liters.
    <form on.submit={await Server.driving.collect(pickup.drum_id, form)}>
      <h2>{@question}</h2>
      <Field
        label="Liters pumped"
        name="pumped"
        inputmode="numeric"
        value="{pickup.liters}"
        required
      />
      <p class="muted">
        "It was posted as {pickup.liters.with_commas()} L. What you enter can't be changed later."
      </p>
      <footer>
        <button type="button" on.click={on.close()}>"Cancel"</button>
        <button class="primary" autofocus>"Yes, it's in the tank"</button>
      </footer>
    </form>
  </dialog.AlertDialog>
}

view UnloadButton(id: Text, is_there: Bool) {
  <button
    class.primary={is_there}
    on.click={
      if await dialog.confirm(
        "Have you unloaded?",
        detail: "This can't be undone.",
        accept: "Yes, the tank is empty",
      ) {
        await Server.driving.unload(id)
      }
    }
  >
    <Icon name={icons.check}/>"Mark unloaded"
  </button>
}

// For a route with no stops ahead.
pub view DepotButtons(plan: Plan) {
  <div class="row buttons">
    if plan.progress is :parked and plan.drive_home > 0 {
      <button on.click={await Server.driving.set_off_for_depot()}>
        <Icon name={icons.navigation}/>"Set off for the depot"
      </button>
    }
    <button
      on.click={
        route_id = copy plan.route_id  // The screen may show another by the time that they answer.
        if await dialog.confirm(
          "Are you back at the depot?",
          detail: "You can start another route once the tank is empty.",
          accept: "Yes, I'm back",
        ) {
          await Server.driving.finish(route_id)
        }
      }
    >
      "Finish route"
    </button>
    if plan.progress is :set_off(_) { <OnTheWay plan={plan}/> }
  </div>
}

view OnTheWay(plan: Plan) {
  <span class="row">
    <span class="badge success">"On the way"</span>
    <button
      class="link"
      on.click={await Server.driving.undo_set_off(plan.route_id, plan.drive_number)}
    >
      "I haven't left"
    </button>
  </span>
}
