// Reads a time such as "09:30".
pub fn at(text: Str) -> Int { minute_of(read_time(text)) }

pub fn hours(from: Str, until: Str) -> Hours {
  Hours { from: read_time(from), until: read_time(until) }
}

fn read_time(text: Str) -> TimeOfDay { TimeOfDay.parse(text) else panic("that isn't a time") }

expect at("09:30") == 570
expect hours("08:05", "23:59").label() == "08:05–23:59"
expect clock_text(0) == "00:00" and clock_text(1440) == "00:00 (+1d)"

test "hours begin and end when the clock first reaches them" {
  (skipping, repeating) =
    (DayClock { changes_at: 120, jump: 60 }, DayClock { changes_at: 180, jump: -60 })
  (early, late) = (hours("01:59", "02:30"), hours("02:59", "03:01"))
  expect (early.start(skipping), early.end(skipping)) == (119, 120)
  expect (late.start(skipping), late.end(skipping)) == (120, 121)
  expect (early.start(repeating), early.end(repeating)) == (119, 150)
  expect (late.start(repeating), late.end(repeating)) == (179, 241)
}
