// A driver's screen: their route for today, beside the drums that would fit into it.
import locale
import ../../src/shifts
import ./layout { Shell }
import ./shift_forms { ShiftDialog, StartForm }

view DriverBoard() at "/route" in Shell {
  live day = await Server.shifts.today()
  var is_editing = false

  <title>"Today's route"</title>
  <header>
    <hgroup>
      <h1>"Today's route"</h1>
      <p>
        {locale.date(@day.now.date, :month_and_day)}
        if @day.plan is some(plan) {
          " · {plan.shift.hours.label()} · {plan.shift.tank.with_commas()} L tank"
        }
      </p>
    </hgroup>
    if @day.plan is not none {
      <button on.click={@is_editing = true}>"Change tank or hours"</button>
    }
  </header>
  if @day.plan is some(plan) {
    if @is_editing {
      <ShiftDialog shift={plan.shift} on.close={@is_editing = false}/>
    }
  } else {
    <StartForm usual={@day.usual}/>
  }
}
