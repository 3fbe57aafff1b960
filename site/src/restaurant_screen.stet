// Where a restaurant says where it is, and how to get to its drums.
import editing { Draft }
import widgets/toasts
import ../../src/districts
import ../../src/restaurants { Profile }
import ../../src/town { District }
import ./layout { Field, Shell }

view RestaurantScreen() at "/restaurant" in Shell {
  live profile = await Server.restaurants.mine()
  live choices = await Server.districts.list()

  <title>"Your restaurant"</title>
  <hgroup>
    <h1>"Your restaurant"</h1>
    <p>
      "Every driver sees your name and district. The rest is only for the dispatcher, and the driver who is coming."
    </p>
  </hgroup>
  <ProfileForm profile={@profile} choices={@choices}/>
}

pub view ProfileForm(profile: Profile?, choices: List<District>) {
  var draft = Draft.of(profile)

  if choices.is_empty() {
    <p class="empty">
      "The dispatcher hasn't added any districts yet. You can go on as soon as they have."
    </p>
    return
  }
  <form
    class="card short-form"
    edits={edit @draft}
    key={1}
    on.submit={
      await Server.restaurants.save(form)
      toasts.show("Your details are saved.", kind: :success)
    }
  >
    <Field label="Restaurant's name" value={edit @draft.name} required autocomplete="organization"/>
    <div>
      <label>
        "District"
        <select value={edit @draft.district} required>
          <option value="">"Choose…"</option>
          if @draft.district.value() is some(id) and not choices.any(it => it.id == id) {
            <option value="{id}">"(removed)"</option>
          }
          for district in choices { <option value="{district.id}">{district.name}</option> }
        </select>
      </label>
    </div>
    <Field label="Street address" value={edit @draft.entrance.address} required/>
    <Field
      label="Phone (optional)"
      type="tel"
      autocomplete="tel"
      value={edit @draft.entrance.phone}
    />
    <div>
      <label>
        "How to find the back door (optional)"
        <textarea
          placeholder="Down the alley, green gate, ring twice"
          value={edit @draft.entrance.directions}
        ></textarea>
      </label>
    </div>
    <button class="primary">"Save details"</button>
  </form>
}
