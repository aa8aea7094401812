// Stretches of time. Everything in the laundry room begins and ends on a whole minute.
import json { Json }

// Minutes since 1970 in UTC, so a cycle is just as long on the night when the clocks change.
pub type Minute = Int

pub fn minute_of(moment: Moment) -> Minute { moment.ms().floor_div(60_000) }
pub fn moment_of(minute: Minute) -> Moment { Moment.from_seconds(minute * 60) }

// A span includes its start but not its end, so one can begin just as another ends.
pub data Span { start: Minute, end: Minute }
pub Span is Json

pub fn Span.overlaps(self, other: Span) -> Bool { @start < other.end and other.start < @end }

pub fn from_then_on(start: Minute) -> Span { Span { start, end: Int.max_value() } }
