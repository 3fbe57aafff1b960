// The forms for a driver's tank and hours.
import editing { Draft }
import widgets/dialog
import ../../src/route { Shift }
import ../../src/shifts
import ./hours_fields { HoursFields }
import ./layout { Field }

pub view StartForm(usual: Shift?) {
  var draft = Draft<Shift>.blank().preset((edit new) => if usual is some(shift) { new.set(shift) })

  <form
    class="card short-form"
    edits={edit @draft}
    key={1}
    on.submit={await Server.shifts.start(form)}
  >
    <h2>"Driving today?"</h2>
    <p class="muted">
      "Your route starts and ends at the depot. You'll see just the drums that fit your tank and your hours."
    </p>
    <ShiftFields shift={edit @draft}/>
    <button class="primary">"Start my route"</button>
  </form>
}

pub view ShiftButton(shift: Shift) {
  var is_editing = false

  <button on.click={@is_editing = true}>"Change tank or hours"</button>
  if @is_editing {
    <ShiftDialog shift={shift} on.close={@is_editing = false}/>
  }
}

view ShiftDialog(shift: Shift, on.close) {
  var draft = Draft.of(shift)

  <dialog.Dialog aria-label="Tank and hours" on.close={on.close()}>
    <form
      edits={edit @draft}
      key={1}
      on.submit={
        await Server.shifts.update(form)
        on.close()
      }
    >
      <h2>"Tank and hours"</h2>
      <ShiftFields shift={edit @draft}/>
      <footer>
        <button type="button" on.click={on.close()}>"Cancel"</button>
        <button class="primary">"Save"</button>
      </footer>
    </form>
  </dialog.Dialog>
}

view ShiftFields(edit shift: Draft<Shift>) {
  <Field label="Tank size in liters" inputmode="numeric" value={edit @shift.tank} required/>
  <HoursFields from_label="Start work" until_label="Finish by" hours={edit @shift.hours}/>
}
