// How the screens write days and times, and name loads and closures by them.
import locale
import time { Date }
import ../../src/closures { ListedClosure }
import ../../src/shown { ShownRun, ShownSlot }

pub fn day_name(day: Date, today: Date) -> Text {
  match time.days_between(today, day) {
    0 => "Today"
    1 => "Tomorrow"
    else => full_day_name(day)
  }
}

pub fn full_day_name(day: Date) -> Text {
  "{locale.date(day, :weekday)}, {locale.date(day, :month_and_day)}"
}

pub fn times_of(run: ShownRun) -> Text {
  "{locale.time(run.start.time)} – {locale.time(run.end.time)}"
}

pub fn what_is_closed(shown: ListedClosure) -> Text { shown.machine_name else "The whole room" }

pub fn closure_times(shown: ListedClosure, today: Date) -> Text {
  (start, end) = (shown.details.start, shown.details.end)
  last_day = if end.day == start.day { "" } else { "{far_day_name(end.day, today)}, " }
  "{far_day_name(start.day, today)}, {locale.time(start.time)} – {last_day}{locale.time(end.time)}"
}

// For a day that may be up to a year off. It's never "Tomorrow", which would mislead on another
// day's schedule.
pub fn far_day_name(day: Date, today: Date) -> Text {
  if day.year == today.year { return full_day_name(day) }
  "{locale.date(day, :weekday)}, {locale.date(day)}"
}

// From a day up, the minutes are left out.
pub fn length(minutes: Int) -> Text {
  match (minutes / (24 * 60), minutes / 60 % 24, minutes % 60) {
    (0, 0, rest) => "{rest} min"
    (0, hours, 0) => "{hours} h"
    (0, hours, rest) => "{hours} h {rest} min"
    (days, 0, _) => days.with_noun("day", "days")
    (days, hours, _) => "{days.with_noun("day", "days")} {hours} h"
  }
}

expect length(59) == "59 min" and length(60) == "1 h" and length(135) == "2 h 15 min"
expect length(24 * 60 + 5) == "1 day" and length(51 * 60) == "2 days 3 h"

// Tells a load from any other, for a screen reader.
pub fn load_name(slot: ShownSlot) -> Text {
  start = slot.wash.start
  "{slot.wash.machine} on {locale.date(start.day, :month_and_day)} at {locale.time(start.time)}"
}
