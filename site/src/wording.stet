// How the screens write days and times.
import locale
import time { Date }
import ../../src/shown { ShownRun }

pub fn day_name(day: Date, today: Date) -> Text {
  match time.days_between(today, day) {
    0 => "Today"
    1 => "Tomorrow"
    else => full_day_name(day)
  }
}

pub fn full_day_name(day: Date) -> Text {
  "{locale.date(day, :weekday)}, {locale.date(day, :month_and_day)}"
}

pub fn times_of(run: ShownRun) -> Text {
  "{locale.time(run.start.time)} – {locale.time(run.end.time)}"
}
