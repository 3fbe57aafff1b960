// What a scene does in a browser's tab.
import test_tabs { BrowserTab, css, role }
import server/scenarios { TestClient, wait }

pub fn sign_in_by_form(tab: BrowserTab, name: Str, password: Str) {
  tab.type("Email", "{name}@example.com")
  tab.type("Password", password)
  tab.click("Sign in")
}

// Presses those buttons on a screen that's up to date.
pub fn press(client: TestClient, buttons: [Str]) {
  tab = client.open_tab("/")
  for button in buttons { tab.click(button) }
  tab.close()
}

// ## Tables

pub fn search(tab: BrowserTab, typed: Str) {
  tab.type("Search", typed)
  wait(1s)
}

pub fn hide_column(tab: BrowserTab, label: Str) {
  tab.click("Columns")
  tab.click(role(:checkbox, label))
  tab.press("escape")
}

// Each row's cells that `cells` selects, as one text. A dash is typed as a hyphen.
fn rows_shown(tab: BrowserTab, cells: Str) -> List<Text> {
  List.filled_by(tab.count(css("tbody tr")), i => {
    tab.texts(css("tbody tr:nth-child({i + 1}) > {cells}"))
      .join(" ")
      .lower_ascii()
      .replace("–", "-")
  })
}

// Every word that a row shows has to find just the rows that show it. So does every letter and
// digit, which turns up text that's searched and not shown.
pub fn check_searches(tab: BrowserTab, cells: Str = "td") {
  search(tab, "")
  all = rows_shown(tab, cells)
  expect all.size > 1
  var words = Set<Text>()
  for row in all {
    for word in row.words() { words.add(word) }
  }

  for letter in "abcdefghijklmnopqrstuvwxyz0123456789-:".chars { words.add("{letter}") }
  for word in words {
    search(tab, word)
    expect (word, rows_shown(tab, cells)) == (word, all.filter(row => row.contains(word)))
  }

  search(tab, "")
}
