// Where a driver says that their truck is.
import ../../src/driving
import ../../src/town { District }

pub view PlaceForm(places: [District]) {
  <form
    class="place"
    data-never-store=""  // A place that was chosen before a reload may no longer be true.
    on.submit={
      await Server.driving.give_place(form)
      form.reset()
    }
  >
    <label>
      "Where you are now"
      <select name="place" required>
        <option value="">"Choose…"</option>
        for place in places { <option value="{place.id}">{place.name}</option> }
      </select>
    </label>
    <button>"Plan from here"</button>
  </form>
}
