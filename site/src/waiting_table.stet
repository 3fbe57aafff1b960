// The drums that nobody has taken, and who could take each one most cheaply.
import calls
import icons { Icon }
import extra/data_table { DataTable, column }
import widgets/dialog
import widgets/relative_time { RelativeTime }
import ../../src/dispatch { WaitingDrum }
import ../../src/drums { Posting }
import ../../src/plans { Pickup }
import ./offers_panel { detour_text }

pub view WaitingTable(drums: List<WaitingDrum>) {
  live columns = [
    column("pickup.restaurant", "Restaurant", cell_class: "wrap"),
    column("pickup.district", "District", filter: true),
    column("pickup.liters", "Liters"),
    column("door", "Door open", has_data: false),
    column("posted_at", "Posted"),
    column("fit", "Smallest detour", has_data: false),
    data_table.actions_column("Withdraw"),
  ]
  live table =
    data_table.table(drums, drum => drum.pickup.drum_id, @columns, default_sort: "posted_at")

  <DataTable table={@table} label="Waiting drums" empty="No drums are waiting.">
    view cell(drum, field) {
      match field {
        "pickup.restaurant" => <Contact drum={drum}/>
        "door" => "{drum.pickup.door.label()}"
        "posted_at" => <RelativeTime at={drum.posted_at} is_past={true}/>
        "fit" => <Fit drum={drum}/>
        "actions" => <WithdrawButton pickup={drum.pickup}/>
        else => "{@table.cell_text(drum, field)}"
      }
    }
  </DataTable>
}

view Contact(drum: WaitingDrum) {
  <b>{drum.pickup.restaurant}</b>
  if drum.entrance is some(entrance) {
    <div>
      <small class="muted">
        {entrance.address} if not entrance.phone.is_blank() { " · {entrance.phone}" }
      </small>
    </div>
  }
}

view Fit(drum: WaitingDrum) {
  if drum.best_fit is some(fit) {
    <span class="fit">
      "{fit.driver}, {detour_text(fit.extra_minutes)}"
      if fit.adds_unloading { ", with an unloading" }
    </span>
  } else {
    <span class="fit badge warning">"Fits no route"</span>
  }
}

view WithdrawButton(pickup: Pickup) {
  live decision = calls.deciding_on(Posting { liters: pickup.liters, door: pickup.door })
  live label = "Withdraw {pickup.liters} L at {pickup.restaurant}"

  <button
    class="ghost icon small"
    aria-label={@label}
    on.click={
      if await dialog.confirm(
        "{@label}?",
        detail: "It disappears from the restaurant's screen too, so let them know.",
        accept: "Withdraw it",
        is_destructive: true,
      ) {
        await Server.dispatch.withdraw(pickup.drum_id, @decision.seen)
      }
    }
  >
    <Icon name={icons.x}/>
  </button>
}
