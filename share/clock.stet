// Times on the depot's clock. Routes are planned in the whole minutes that have passed since its
// midnight, which aren't what it shows on a day when the clocks change.
import time { TimeOfDay }

pub const minutes_in_day = 1440

// When a door is open, or a driver works.
pub data Hours { from: TimeOfDay, until: TimeOfDay }
  where minute_of(until) > 0, "Hours can't end at 00:00. For midnight, enter 23:59.",
    minute_of(from) < minute_of(until), "The hours have to end after they start, on the same day."

pub fn Hours.start(self, clock: DayClock) -> Int { clock.reaches(@from) }
pub fn Hours.end(self, clock: DayClock) -> Int { clock.reaches(@until) }

pub fn Hours.label(self) -> Text {
  "{clock_text(minute_of(@from))}–{clock_text(minute_of(@until))}"
}

// The depot's clock through one day. When `changes_at` minutes have passed it's put forward by
// `jump` minutes, or back if that's negative. On most days that's 0.
pub data DayClock { changes_at: Int = 0, jump: Int = 0 }

// The first minute at which it shows that time, or a later one.
fn DayClock.reaches(self, of_day: TimeOfDay) -> Int {
  shown = minute_of(of_day)
  if shown < @changes_at { shown } else { max(shown - @jump, @changes_at) }
}

pub fn DayClock.shows(self, minute: Int) -> Int {
  if minute < @changes_at { minute } else { minute + @jump }
}

pub fn DayClock.text_at(self, minute: Int) -> Text { clock_text(@shows(minute)) }

pub fn minute_of(of_day: TimeOfDay) -> Int { Int(of_day.hour) * 60 + Int(of_day.minute) }

pub fn clock_text(minute: Int) -> Text {
  shown = "{(minute / 60 % 24).zero_pad(2)}:{(minute % 60).zero_pad(2)}"
  if minute < minutes_in_day { shown } else { "{shown} (+{minute / minutes_in_day}d)" }
}
