// The form for a district's name and all of its travel times.
import editing { Draft }
import widgets/dialog
import ../../src/districts { Details, Leg, Row }
import ../../src/town { District }
import ./layout { Field }

// `row` is none for a new district.
pub view DistrictDialog(places: List<District>, row: Row?, on.close) {
  var draft = Draft.of(copy row?.details).preset((edit new) => {
    if row is none {
      for place in places { new.legs.add().other.set(place.id) }
    }
  })

  // A saved district's draft follows its row, but a new one has none to follow.
  task follow_places {
    run while row is none
    restart on places

    @draft.legs.retain(leg => places.any(it => it.id == leg.other.value()))
    for place in places {
      if not @draft.legs.any(leg => leg.other.value() == place.id) {
        @draft.legs.add().other.set(place.id)
      }
    }
  }

  <dialog.Dialog aria-label="District" on.close={on.close()}>
    <form
      edits={edit @draft}
      key={row?.district.id else 0}
      on.submit={
        if row is some(saved) {
          await Server.districts.update(saved.district.id, form)
        } else {
          _ = await Server.districts.add(form)
        }
        on.close()
      }
    >
      <h2>{row?.district.name else "A new district"}</h2>
      <div class="fields">
        <Field label="Name" value={edit @draft.name} required/>
        <Field
          label="Minutes between its stops"
          inputmode="numeric"
          value={edit @draft.within}
          required
        />
      </div>
      for i, leg in @draft.legs {
        place = places.first_where(it => it.id == leg.other.value()) else continue
        <LegFields name={place.name} leg={edit @draft.legs[i]}/>
      }
      <footer>
        if row is some(saved) { <RemoveButton district={saved.district}/> }
        <button type="button" on.click={on.close()}>"Cancel"</button>
        <button class="primary">"Save district"</button>
      </footer>
    </form>
  </dialog.Dialog>
}

view LegFields(name: Str, edit leg: Draft<Leg>) {
  <div class="fields">
    <Field label="Minutes to {name}" inputmode="numeric" value={edit @leg.there} required/>
    <Field
      label="Back from {name}"
      inputmode="numeric"
      placeholder="The same"
      value={edit @leg.back}
    />
  </div>
}

view RemoveButton(district: District) {
  <button
    type="button"
    class="ghost"
    on.click={
      if await dialog.confirm(
        "Remove {district.name}?",
        detail: "Its travel times go with it.",
        accept: "Remove it",
        is_destructive: true,
      ) {
        await Server.districts.remove(district.id)
      }
    }
  >
    "Remove"
  </button>
}
