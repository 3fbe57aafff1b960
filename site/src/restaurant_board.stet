// A restaurant's first screen: a form to post a drum, and the drums that it has out.
import calls
import editing { Draft }
import icons { Icon }
import widgets/dialog
import widgets/relative_time { RelativeTime }
import ../../share/clock { clock_text, Hours }
import ../../src/districts
import ../../src/drums { Arrival, OwnDrum, Posting }
import ../../src/restaurants
import ./hours_fields { HoursFields }
import ./layout { Field, Shell }
import ./restaurant_screen { ProfileForm }

view RestaurantBoard() at "/drums" in Shell {
  live profile = await Server.restaurants.mine()
  live choices = await Server.districts.list()
  live posted = await Server.drums.mine()
  live usual_door = await Server.drums.usual_door()

  <title>"Your drums"</title>
  if @profile is some(restaurant) {
    <hgroup><h1>{restaurant.name}</h1><p>{restaurant.entrance.address}</p></hgroup>
    <div class="board">
      <PostForm usual_door={@usual_door}/>
      <div class="stack">
        <h2>"Your drums"</h2>
        if @posted.is_empty() {
          <p class="empty">
            "Nothing is waiting. Post a drum when it's full, and drivers who can fit it in will see it."
          </p>
        }
        for tracked in @posted key tracked.drum.id {
          <DrumCard
            drum={tracked.drum}
            arrival={tracked.arrival}
            needs_minutes={tracked.needs_minutes}
          />
        }
      </div>
    </div>
  } else {
    <hgroup>
      <h1>"Where's your restaurant?"</h1>
      <p>
        "Tell us once, and you can post drums. If you're here to drive, ask the dispatcher to make you a driver."
      </p>
    </hgroup>
    <ProfileForm profile={none} choices={@choices}/>
  }
}

view PostForm(usual_door: Hours?) {
  var draft =
    Draft<Posting>.blank().preset((edit new) => if usual_door is some(door) { new.door.set(door) })

  <form
    class="card"
    edits={edit @draft}
    key={1}
    on.submit={
      _ = await Server.drums.post(form)
      form.reset()
    }
  >
    <h2>"A drum is ready"</h2>
    <Field label="Liters" inputmode="numeric" value={edit @draft.liters} required/>
    <HoursFields
      from_label="Back door opens"
      until_label="Back door closes"
      hours={edit @draft.door}
    />
    <small class="muted">"These hours hold every day until the drum is collected."</small>
    <button class="primary">"Post drum"</button>
  </form>
}

view DrumCard(drum: OwnDrum, arrival: Arrival?, needs_minutes: Int?) {
  live decision = calls.deciding_on(drum)
  live size = "{drum.posting.liters.with_commas()} L"
  var is_editing = false

  <article class="card drum">
    <span class="drum-icon"><Icon name={icons.cylinder}/></span>
    <div class="grow">
      <h3>{@size}</h3>
      <p class="muted">
        "Door open {drum.posting.door.label()} · posted "
        <RelativeTime at={drum.posted_at} is_past={true}/>
      </p>
      <Status driver={drum.driver} arrival={arrival}/>
    </div>
    <div class="row">
      if drum.driver is none {
        <button class="small" aria-label="Edit {@size}" on.click={@is_editing = true}>
          "Edit"
        </button>
      }
      <button
        class="small"
        aria-label="Withdraw {@size}"
        on.click={
          if await dialog.confirm(
            "Withdraw this {@size} drum?",
            detail: if drum.driver is some(name) and arrival?.is_there != true {
              "{name} will be told not to come."
            } else {
              ""
            },
            accept: "Withdraw it",
            is_destructive: true,
          ) {
            await Server.drums.withdraw(@decision.seen)
          }
        }
      >
        "Withdraw"
      </button>
    </div>
    if needs_minutes is some(minutes) {
      <p class="alert warning" role="status">
        "No driver can be offered this drum. Loading takes {minutes.with_noun("minute", "minutes")}, and the door isn't open for that long."
      </p>
    }
    if @is_editing { <DrumDialog drum={drum} on.close={@is_editing = false}/> }
  </article>
}

view Status(driver: Text?, arrival: Arrival?) {
  if driver is some(name) and arrival is some(due) {
    if due.is_there and due.is_late {
      <p class="status danger">"{name} is here, but running late"</p>
    } else if due.is_there {
      <p class="status success">"{name} is here"</p>
    } else if due.is_late {
      <p class="status danger">"{name} is running late, now due at {clock_text(due.minute)}"</p>
    } else if due.is_on_the_way {
      <p class="status success">"{name} is on the way, due at {clock_text(due.minute)}"</p>
    } else {
      <p class="status success">"{name} is coming at about {clock_text(due.minute)}"</p>
    }
  } else {
    <p class="status warning">"Waiting for a driver"</p>
  }
}

view DrumDialog(drum: OwnDrum, on.close) {
  var draft = Draft.of(drum.posting)

  <dialog.Dialog aria-label="Edit this drum" on.close={on.close()}>
    <form
      edits={edit @draft}
      key={drum.id}
      on.submit={
        await Server.drums.update(drum.id, form)
        on.close()
      }
    >
      <h2>"Edit this drum"</h2>
      <Field label="Liters in it" inputmode="numeric" value={edit @draft.liters} required/>
      <HoursFields from_label="Door opens" until_label="Door closes" hours={edit @draft.door}/>
      <footer>
        <button type="button" on.click={on.close()}>"Cancel"</button>
        <button class="primary">"Save drum"</button>
      </footer>
    </form>
  </dialog.Dialog>
}
