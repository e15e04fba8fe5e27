// The drill's day: its clock, and the three sittings at which people eat.

// Minutes since midnight.
pub type Minute = Int

// The clock moves in steps of this many minutes, and every time in a drill is a multiple of it.
pub const tick = 5
pub const day_starts = at(6, 0)
pub const day_ends = at(20, 0)

pub fn at(hours: Int, minutes: Int) -> Minute { hours * 60 + minutes }

// Everyone needs one portion at each sitting. It's served from `opens` until just before `closes`.
pub table Sitting | label: Str  | opens: Minute | closes: Minute {
  breakfast       | "Breakfast" | at(7, 30)     | at(9, 0)
  lunch           | "Lunch"     | at(12, 30)    | at(14, 0)
  dinner          | "Dinner"    | at(18, 30)    | at(20, 0)
}

pub fn Sitting.is_open(self, now: Minute) -> Bool { @opens <= now < @closes }

// The sittings that haven't closed yet, in order.
pub fn sittings_left(now: Minute) -> List<Sitting> {
  Sitting.all.filter(sitting => now < sitting.closes)
}

// The sitting that's being served, or else the next one. Food that's sent now is for this one.
pub fn current_sitting(now: Minute) -> Sitting? {
  claim if result is some(sitting) { now < sitting.closes }
  claim every other: Sitting {
    if now < other.closes { result is some(sitting) and sitting.opens <= other.opens }
  }

  Sitting.all.first_where(sitting => now < sitting.closes)
}

expect current_sitting(at(8, 55)) == :breakfast
expect current_sitting(at(9, 0)) == :lunch
expect current_sitting(day_ends) is none
expect sittings_left(at(9, 0)) == [Sitting.lunch, Sitting.dinner]
