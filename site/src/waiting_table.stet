// The drums that nobody has taken, and who could take each one most cheaply.
import calls
import fields
import icons { Icon }
import extra/data_table { DataTable, column }
import widgets/dialog
import widgets/relative_time { RelativeTime }
import ../../src/dispatch { BestFit, WaitingDrum }
import ../../src/drums { Posting }
import ../../src/plans { Pickup }
import ../../src/state { Entrance }
import ./drum_text { drum_label }
import ./offers_panel { detour_text }
import ./searched_columns { searched_if_shown }

// A table searches its rows' fields, and not what's drawn, so these have the texts that are shown.
data Row {
  pickup: Pickup,
  contact: Text,
  door: Text,
  posted_at: Moment,
  fit: Text,
  is_misfit: Bool,
}

Row is fields.Fields

fn row_of(drum: WaitingDrum) -> Row {
  Row {
    pickup: drum.pickup,
    contact: drum.entrance.map(contact_text) else "",
    door: drum.pickup.door.label(),
    posted_at: drum.posted_at,
    fit: drum.best_fit.map(fit_text) else "Fits no route",
    is_misfit: drum.best_fit is none,
  }
}

fn contact_text(entrance: Entrance) -> Text {
  if entrance.phone.is_blank() { entrance.address } else { "{entrance.address} · {entrance.phone}" }
}

fn fit_text(fit: BestFit) -> Text {
  unloading = if fit.adds_unloading { ", with an unloading" } else { "" }
  "{fit.driver}, {detour_text(fit.extra_minutes)}{unloading}"
}

pub view WaitingTable(drums: List<WaitingDrum>) {
  live rows = drums.map(row_of)
  live shown = searched_if_shown([
    column("pickup.restaurant", "Restaurant", cell_class: "wrap", also_shows: ["contact"]),
    column("pickup.district", "District", filter: true),
    column("pickup.liters", "Liters"),
    column("door", "Door open", sortable: false),
    column("posted_at", "Posted", searchable: false),
    column("fit", "Smallest detour", sortable: false),
    data_table.actions_column("Withdraw"),
  ])
  live table = data_table.table(
    @rows,
    row => row.pickup.drum_id,
    @shown.columns,
    default_sort: "posted_at",
    choices: @shown.choices,
  )

  <DataTable table={@table} label="Waiting drums" empty="No drums are waiting.">
    view cell(row, field) {
      match field {
        "pickup.restaurant" => {
          <b>{row.pickup.restaurant}</b>
          <div><small class="muted">{row.contact}</small></div>
        }
        "posted_at" => <RelativeTime at={row.posted_at} is_past={true}/>
        "fit" => <span class="fit" class.badge={row.is_misfit} class.warning={row.is_misfit}>
          {row.fit}
        </span>
        "actions" => <WithdrawButton pickup={row.pickup}/>
        else => "{@table.cell_text(row, field)}"
      }
    }
  </DataTable>
}

view WithdrawButton(pickup: Pickup) {
  live decision = calls.deciding_on(Posting { liters: pickup.liters, door: pickup.door })
  live label = "Withdraw {drum_label(pickup)}"

  <button
    class="ghost icon small"
    aria-label={@label}
    on.click={
      if await dialog.confirm(
        "{@label}?",
        detail: "It disappears from the restaurant's screen too, so let them know.",
        accept: "Withdraw it",
        is_destructive: true,
      ) {
        await Server.dispatch.withdraw(pickup.drum_id, @decision.seen)
      }
    }
  >
    <Icon name={icons.x}/>
  </button>
}
