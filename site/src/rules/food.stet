// Cooked food, and how long it may be kept.
import ./clock { Minute }
import ./recipes { Recipe }

// How many minutes food may be kept after it comes off the burner.
pub type Holding = Int where 60 <= it <= 240

// The coordinator chooses from these.
pub const holding_times: List<Holding> = [60, 90, 120, 180, 240]

pub data Food { recipe: Recipe, portions: Size, ready_at: Minute }

// The last minute at which it may be sent or served.
pub fn Food.good_until(self, holding: Holding) -> Minute { @ready_at + holding }

pub fn Food.is_good(self, time: Minute, holding: Holding) -> Bool {
  claim result == (time - @ready_at <= holding)

  time <= @good_until(holding)
}
