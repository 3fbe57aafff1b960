// The ways that a drum is written, on every screen.
import ../../src/plans { Pickup }

// For a heading or a list.
pub fn drum_title(pickup: Pickup) -> Text {
  "{pickup.restaurant} · {pickup.liters.with_commas()} L"
}

// For a button's label, or a question.
pub fn drum_label(pickup: Pickup) -> Text { "{pickup.liters} L at {pickup.restaurant}" }

pub fn door_text(pickup: Pickup) -> Text { "{pickup.district} · door open {pickup.door.label()}" }
