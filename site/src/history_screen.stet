// A month's collections: a restaurant's or a driver's own, or everyone's for a dispatcher.
import fields
import icons { Icon }
import locale
import text_search
import time { Date, YearMonth }
import extra/data_table { DataTable, column }
import ../../share/clock { clock_text }
import ../../src/history { Record }
import ./layout { Shell }
import ./searched_columns { searched_if_shown }

view HistoryScreen(month: YearMonth? = none) at "/collected" in Shell {
  live ledger = await Server.history.ledger(month)

  <title>"Collected"</title>
  <header>
    <hgroup><h1>"Collected"</h1><p>{month_text(@ledger.month)}</p></hgroup>
    <nav class="row" aria-label="Months">
      if @ledger.month.plus_months(-1) is some(earlier) {
        <a class="button" href="/collected?month={earlier}">
          <Icon name={icons.chevron_left}/>{month_text(earlier)}
        </a>
      }
      if not @ledger.is_latest and @ledger.month.plus_months(1) is some(later) {
        <a class="button" href="/collected?month={later}">
          {month_text(later)}<Icon name={icons.chevron_right}/>
        </a>
      }
    </nav>
  </header>
  <Records month={@ledger.month} records={@ledger.records}/>
}

// A table searches its rows' fields, and not what's drawn, so these are the texts that are shown.
data Row {
  id: Text,

  // The When column sorts by this: the day and the time, as if the depot were on UTC. It's made up,
  // since a collection doesn't save its real moment. `when` is text in the reader's own format,
  // and the table would lay out an Int as a column of figures.
  order: Moment,
  day: Text,
  when: Text,
  restaurant: Text,
  driver: Text,
  liters: Int,
  posted: Text,
}

Row is fields.Fields

fn row_of(record: Record) -> Row {
  day = day_text(record.date)
  Row {
    id: record.id,
    order: Moment.epoch() + 24h * record.date.day_number() + 1m * record.minute,
    day,
    when: "{day}, {clock_text(record.minute)}",
    restaurant: record.restaurant,
    driver: record.driver,
    liters: record.liters,
    posted: if record.posted_as is some(posted) { "posted as {posted} L" } else { "" },
  }
}

// The totals follow the search and the filters.
view Records(month: YearMonth, records: List<Record>) {
  var query = data_table.Query {}
  live days = days_of(month.year)
  live all_rows = records.map(row_of)
  live rows = on_any_day_named(@all_rows, @days, @query.search)
  live shown = searched_if_shown([
    column("order", "When", searchable: false, also_shows: ["when"]),
    column("restaurant", "Restaurant", filter: true),
    column("driver", "Driver", filter: true),
    column("liters", "Liters", cell_class: "wrap", also_shows: ["posted"]),
  ])
  live table = data_table.table(
    @rows,
    row => row.id,
    @shown.columns,
    @query,
    choices: @shown.choices,
    on.query: @query = value,
  )
  live matching = @table.matching_rows()

  <dl class="stats">
    <div><dt>"Oil"</dt><dd>"{@matching.sum(row => row.liters).with_commas()} L"</dd></div>
    <div><dt>"Drums"</dt><dd>{@matching.size.with_commas()}</dd></div>
  </dl>
  <DataTable table={@table} label="Collections" empty="Nothing was collected in this month.">
    view cell(row, field) {
      match field {
        "order" => "{row.when}"
        "liters" => {
          "{@table.cell_text(row, field)}"
          if row.posted != "" { " " <small class="muted">{row.posted}</small> }
        }
        else => "{@table.cell_text(row, field)}"
      }
    }
  </DataTable>
}

// The table looks for each word by itself, so "Mar 2" would also find March 12, and 200 L on any
// day. In a longer search, those words may be part of a name instead.
fn on_any_day_named(rows: [Row], days: [Text], search: Str) -> List<Row> {
  typed = phrase(search)
  day = days.first_where(it => typed.contains(phrase(it))) else return rows
  wanted = phrase(day)
  rows.filter(row => {
    row.day == day
      or (typed != wanted
        and (phrase(row.restaurant).contains(wanted) or phrase(row.driver).contains(wanted)))
  })
}

// Each word has one space on either side, so that one phrase only contains another's whole words.
fn phrase(text: Str) -> Text {
  " {text_search.fold(text).replace(",", " ").words().list().join(" ")} "
}

// A day that has no rows, even one in another month, still has to be known as a day. Its search
// then finds nothing, and not the rows that happen to show its words.
fn days_of(year: time.Year) -> List<Text> {
  Date { year, month: 1, day: 1 }.through(Date { year, month: 12, day: 31 }).map(day_text)
}

fn day_text(date: Date) -> Text { locale.date(date, :month_and_day) }

fn month_text(month: YearMonth) -> Text { "{locale.month_name(month.month)} {month.year}" }
