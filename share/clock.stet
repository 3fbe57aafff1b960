// Times on the depot's clock. Routes are planned in whole minutes since its midnight.
import time { TimeOfDay }

pub const minutes_in_day = 1440

// When a door is open, or a driver works.
pub data Hours { from: TimeOfDay, until: TimeOfDay }
  where minute_of(from) < minute_of(until),
    "The hours have to end after they start, on the same day."

pub fn Hours.start(self) -> Int { minute_of(@from) }
pub fn Hours.end(self) -> Int { minute_of(@until) }
pub fn Hours.label(self) -> Text { "{clock_text(@start())}–{clock_text(@end())}" }

pub fn minute_of(of_day: TimeOfDay) -> Int { Int(of_day.hour) * 60 + Int(of_day.minute) }

pub fn clock_text(minute: Int) -> Text {
  shown = "{(minute / 60 % 24).zero_pad(2)}:{(minute % 60).zero_pad(2)}"
  if minute < minutes_in_day { shown } else { "{shown} (+{minute / minutes_in_day}d)" }
}
