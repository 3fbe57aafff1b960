// Reads a time such as "09:30".
pub fn at(text: Str) -> Int { minute_of(read_time(text)) }

pub fn hours(from: Str, until: Str) -> Hours {
  Hours { from: read_time(from), until: read_time(until) }
}

fn read_time(text: Str) -> TimeOfDay { TimeOfDay.parse(text) else panic("that isn't a time") }

expect at("09:30") == 570
expect hours("08:05", "23:59").label() == "08:05–23:59"
expect clock_text(0) == "00:00" and clock_text(1440) == "00:00 (+1d)"
