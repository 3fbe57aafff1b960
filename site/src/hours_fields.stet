// The two fields for a door's or a driver's hours.
import editing { Draft }
import ../../share/clock { Hours }
import ./layout { Field }

pub view HoursFields(from_label: Str, until_label: Str, edit hours: Draft<Hours>) {
  <div class="fields">
    <Field label={from_label} type="time" value={edit @hours.from} required/>
    <Field label={until_label} type="time" value={edit @hours.until} required/>
  </div>
}
