// A data table goes on searching a column that has been hidden, and so lists rows that don't show
// what was typed. Give it these columns and choices instead.
import extra/data_table { Column }

pub helper searched_if_shown(declared: List<Column>) {
  pub live choices = data_table.column_choices()
  live hidden = @choices.arrange(declared).filter(it => it.hidden).map(it => it.field)
  pub live columns = declared.map(it => {
    if @hidden.has(it.field) { Column { ..it, searchable: false, also_shows: [] } } else { it }
  })
}
