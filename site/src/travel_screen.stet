// The dispatcher's table of travel times, and the depot's settings.
import fields
import icons { Icon }
import extra/data_table { column }
import ../../share/clock { clock_text }
import ../../src/depot
import ../../src/districts { Row }
import ./depot_form { DepotForm }
import ./district_dialog { DistrictDialog }
import ./layout { Shell }

view TravelScreen() at "/travel" in Shell {
  live rows = await Server.districts.travel_times()
  live settings = await Server.depot.settings()
  live now = await Server.depot.time_now()
  live places = @rows.map(row => row.district)
  var is_adding = false
  var editing: Int? = none

  <title>"Travel times"</title>
  <header>
    <hgroup>
      <h1>"Travel times"</h1>
      <p>"Minutes of driving, from the place on the left to the one on top."</p>
    </hgroup>
    <button class="primary" on.click={@is_adding = true}>"Add a district"</button>
  </header>
  if @rows.size == 1 {
    <p class="empty">"Add your first district, so that restaurants can say where they are."</p>
  } else {
    <Matrix rows={@rows} on.edit={@editing = value}/>
  }
  <section id="depot">
    <hgroup>
      <h2>"The depot"</h2>
      <p>"It's {clock_text(@now.minute)} at the depot. Everyone's hours are on this clock."</p>
    </hgroup>
    <DepotForm settings={@settings}/>
  </section>

  if @is_adding {
    <DistrictDialog places={@places} row={none} on.close={@is_adding = false}/>
  }
  if @rows.first_where(it => it.district.id == @editing) is some(row) {
    <DistrictDialog places={@places} row={row} on.close={@editing = none}/>
  }
}

data Origin { index: Int, name: Text }

Origin is fields.Fields

view Matrix(rows: List<Row>, on.edit: Int) {
  live origins =
    List.filled_by(rows.size, index => Origin { index, name: rows[index].district.name })
  live columns = [column("name", "From", sortable: false)]
    + @origins.map(to => column("{to.index}", to.name, numeric: true, has_data: false))
    + [data_table.actions_column("Edit")]
  live table = data_table.table(@origins, origin => origin.name, @columns, data_table.Query {
    page_size: rows.size,
  })

  <data_table.Table
    table={@table}
    label="Minutes between districts"
    cards={false}
    class="pin-first matrix"
  >
    view cell(origin, field) {
      row = rows.get(origin.index) else return
      if field.to_int() is some(to) {
        if row.minutes.get(to) is some(minutes) {
          <span class="minutes" style.--heat="{min(minutes, 60)}%">"{minutes}"</span>
        }
      } else if field == "name" {
        <b>{origin.name}</b>
      } else if row.details is not none {
        <button
          class="ghost icon small"
          aria-label="Edit {origin.name}"
          on.click={on.edit(row.district.id)}
        >
          <Icon name={icons.pencil}/>
        </button>
      }
    }
  </data_table.Table>
}
