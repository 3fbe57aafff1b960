// A driver's route for one day.
pub type Liters = Int where 1 <= it <= 100_000, "Enter whole liters, from 1 to 100,000."
