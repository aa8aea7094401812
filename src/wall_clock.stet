// The clock on the laundry room's wall. Every time that people type or read is on this clock.
import time { Date, TimeOfDay }
import tzdata
import zone
import ./span { Minute, Span, minute_of, moment_of }

pub type WallClock { zone: zone.Zone }

// What the calendar and the clock show at some minute.
pub data Reading { day: Date, time: TimeOfDay }

pub fn WallClock.in_zone(name: Str) -> WallClock? { WallClock { zone: try tzdata.load(name) } }

pub fn WallClock.read(self, minute: Minute) -> Reading {
  local = @zone.to_local(moment_of(minute))
  Reading { day: local.date, time: local.time }
}

// For a sentence that the server writes, as in "Mon, Mar 1 at 9:05 AM".
pub fn WallClock.describe(self, minute: Minute) -> Text {
  "{@zone.format("%a, %b %-d", moment_of(minute))} at {@describe_time(minute)}"
}

pub fn WallClock.describe_time(self, minute: Minute) -> Text {
  @zone.format("%-I:%M %p", moment_of(minute))
}

// When the clock first reaches this time. If it jumps over it, that's the minute of the jump.
pub fn WallClock.minute_at(self, day: Date, of_day: TimeOfDay) -> Minute {
  match @zone.to_moment(zone.LocalTime { date: day, time: of_day }) {
    :unique(moment) | :ambiguous(moment, _) => minute_of(moment)
    :skipped(before, _) => minute_of(@zone.next_change(before) else panic("the clocks jump then"))
  }
}

// What someone who looks at the clock `now` means by this time. Once the clocks have gone back, a
// time that they've already shown may be ahead again.
pub fn WallClock.minute_meant(self, now: Minute, day: Date, of_day: TimeOfDay) -> Minute {
  shown = @read(now)
  if @zone.to_moment(zone.LocalTime { date: day, time: of_day }) is :ambiguous(first, second)
      and minute_of(first) < now
      and (shown.day, shown.time) < (day, of_day) {
    return minute_of(second)
  }

  @minute_at(day, of_day)
}

pub const midnight = TimeOfDay { hour: 0, minute: 0, second: 0, ms: 0 }

pub fn WallClock.whole_day(self, day: Date) -> Span {
  Span { start: @minute_at(day, midnight), end: @minute_at(days_after(day, 1), midnight) }
}

// A day from a request has to be tested first, since the calendar ends in the year 9999.
pub fn days_after(day: Date, count: Int) -> Date {
  day.plus_days(count) else panic("that day is near today")
}
