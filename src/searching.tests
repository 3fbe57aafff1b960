// Checks a table's search against the text that's on the screen.
import test_tabs { BrowserTab, css, role }
import server/scenarios { wait }
import ./districts { harbor, open_town }
import ./main { play }
import ./restaurants { restaurant }
import ./shifts { driver }

pub fn search(tab: BrowserTab, typed: Str) {
  tab.type("Search", typed)
  wait(1s)
}

pub fn hide_column(tab: BrowserTab, label: Str) {
  tab.click("Columns")
  tab.click(role(:checkbox, label))
  tab.press("escape")
}

// Each row's cells that `cells` selects, as one text. A dash is typed as a hyphen.
fn rows_shown(tab: BrowserTab, cells: Str) -> List<Text> {
  List.filled_by(tab.count(css("tbody tr")), i => {
    tab.texts(css("tbody tr:nth-child({i + 1}) > {cells}"))
      .join(" ")
      .lower_ascii()
      .replace("–", "-")
  })
}

// Every word that a row shows has to find just the rows that show it. So does every letter and
// digit, which turns up text that's searched and not shown.
pub fn check_searches(tab: BrowserTab, cells: Str = "td") {
  search(tab, "")
  all = rows_shown(tab, cells)
  expect all.size > 1
  var words = Set<Text>()
  for row in all {
    for word in row.words() { words.add(word) }
  }

  for letter in "abcdefghijklmnopqrstuvwxyz0123456789-:".chars { words.add("{letter}") }
  for word in words {
    search(tab, word)
    expect (word, rows_shown(tab, cells)) == (word, all.filter(row => row.contains(word)))
  }

  search(tab, "")
}

test "a search of the people goes by the columns that are shown" with scenarios, test_tabs {
  set_time_limit(5m)
  play(() => {
    (admin, _, _) = (open_town(), restaurant("luigi", harbor), driver("ann"))
    tab = admin.open_tab("/people")
    hide_column(tab, each("Email", "Role"))
    check_searches(tab)
  })
}
