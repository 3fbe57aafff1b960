// What a driver has reported of their truck's next drive, and what that means for each stop. Each
// `index` is among the stops ahead.

// A minute is the one in which its driver said so.
pub type Progress =
  | parked
  | set_off(minute: Int)  // for the first stop ahead, or for the depot if there's none
  | arrived(minute: Int)  // at the first stop ahead
  | lost_its_stop         // It had set off for a stop that has since left the route.

pub fn Progress.is_on_the_way_to(self, index: Int) -> Bool { index == 0 and self is :set_off(_) }

pub fn Progress.is_at(self, index: Int) -> Bool { @arrival_at(index) is not none }

// When the truck got to that stop, or none if it isn't there.
pub fn Progress.arrival_at(self, index: Int) -> Int? {
  if index == 0 and self is :arrived(minute) { minute } else { none }
}
