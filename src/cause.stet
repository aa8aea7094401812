// Why loads have to change.
import ./wall_clock { WallClock }

pub data Cause {
  reason: Text,  // a sentence for each notice

  // People know a load by its time on the clock as it was until now, which may be another zone's.
  old_clock: WallClock,

  // Any dryer that was out of use until this change.
  reopened: Text? = none,
}

// The reason that's given when a change has displaced nobody, but lets a drying move.
pub const dryer_is_free = "A dryer has become free."
