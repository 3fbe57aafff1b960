// A month's collections: a restaurant's or a driver's own, or everyone's for a dispatcher.
import icons { Icon }
import locale
import time { YearMonth }
import extra/data_table { DataTable, column }
import ../../share/clock { clock_text }
import ../../src/history { Record }
import ./layout { Shell }

view HistoryScreen(month: YearMonth? = none) at "/collected" in Shell {
  live ledger = await Server.history.ledger(month)

  <title>"Collected"</title>
  <header>
    <hgroup><h1>"Collected"</h1><p>{month_text(@ledger.month)}</p></hgroup>
    <nav class="row" aria-label="Months">
      if @ledger.month.plus_months(-1) is some(earlier) {
        <a class="button" href="/collected?month={earlier}">
          <Icon name={icons.chevron_left}/>{month_text(earlier)}
        </a>
      }
      if not @ledger.is_latest and @ledger.month.plus_months(1) is some(later) {
        <a class="button" href="/collected?month={later}">
          {month_text(later)}<Icon name={icons.chevron_right}/>
        </a>
      }
    </nav>
  </header>
  <Records records={@ledger.records}/>
}

// The totals follow the search and the filters.
view Records(records: List<Record>) {
  live columns = [
    column("date", "When"),
    column("restaurant", "Restaurant", filter: true),
    column("driver", "Driver", filter: true),
    column("liters", "Liters", cell_class: "wrap", also_shows: ["posted_as"]),
  ]
  live table = data_table.table(records, record => record.id, @columns)
  live matching = @table.matching_rows()

  <dl class="stats">
    <div><dt>"Oil"</dt><dd>"{@matching.sum(record => record.liters).with_commas()} L"</dd></div>
    <div><dt>"Drums"</dt><dd>{@matching.size.with_commas()}</dd></div>
  </dl>
  <DataTable table={@table} label="Collections" empty="Nothing was collected in this month.">
    view cell(record, field) {
      match field {
        "date" => "{locale.date(record.date, :month_and_day)}, {clock_text(record.minute)}"
        "liters" => {
          "{@table.cell_text(record, field)}"
          if record.posted_as is some(posted) {
            " " <small class="muted">"posted as {posted} L"</small>
          }
        }
        else => "{@table.cell_text(record, field)}"
      }
    }
  </DataTable>
}

fn month_text(month: YearMonth) -> Text { "{locale.month_name(month.month)} {month.year}" }
