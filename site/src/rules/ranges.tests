// The ranges that several tests draw from. Drives and pauses are in ticks.

pub type Crowd = Int where 0 <= it <= 700

// Any drive that a trainer may write.
pub type Drive = Int where 1 <= it <= 36

pub type Pause = Int where 0 <= it <= 6

// It's shorter than any dish takes to cook, so batches that are this far apart cook together.
pub type ShortPause = Int where 0 <= it <= 4
