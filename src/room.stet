// What the caretaker decides about the room: when it's open, and the house rules.
import json { Json }
import time { Date, TimeOfDay }
import ./span { Span }
import ./wall_clock { WallClock, days_after }

pub type WaitMinutes = Int where 0 <= it <= 120, "Choose a wait from 0 to 120 minutes."
pub type LoadLimit = Int where 1 <= it <= 12, "Choose from 1 to 12 loads."
pub type DaysAhead = Int where 1 <= it <= 28, "Choose from 1 to 28 days."
pub type Note = Text where it.char_count() <= 300, "Keep the note to 300 characters."

// If `closes` isn't after `opens`, it's on the next day.
pub data Hours { is_open: Bool, opens: TimeOfDay, closes: TimeOfDay }

// Monday comes first.
pub type Week = List<Hours> where it.size == 7, "Give the hours for all seven days."

pub data Room {
  zone: Text,
  week: Week,
  longest_wait: WaitMinutes,  // from the end of a wash to the start of its drying
  load_limit: LoadLimit,      // for each resident at a time
  days_ahead: DaysAhead,
  note: Note,
}

// Every resident may read all of it.
pub Room is Json
pub Hours is Json

const usual_hours = Hours {
  is_open: true,
  opens: TimeOfDay { hour: 7, minute: 0, second: 0, ms: 0 },
  closes: TimeOfDay { hour: 22, minute: 0, second: 0, ms: 0 },
}

// What a new server starts with.
pub const usual_room = Room {
  zone: "UTC",
  week: List.filled(7, usual_hours),
  longest_wait: 15,
  load_limit: 6,
  days_ahead: 14,
  note: "",
}

pub fn Room.clock(self) -> WallClock {
  WallClock.in_zone(@zone) else panic("a zone is checked before it's saved")
}

// A wash can be booked to start on any day from today through this one.
pub fn Room.last_bookable_day(self, today: Date) -> Date { days_after(today, @days_ahead) }

// The opening that begins on this day, if there is one.
fn Room.opening(self, clock: WallClock, day: Date) -> Span? {
  hours = @week[day.weekday() - 1]
  closing_day = if hours.closes > hours.opens { day } else { days_after(day, 1) }
  (start, end) = (clock.minute_at(day, hours.opens), clock.minute_at(closing_day, hours.closes))
  if hours.is_open and start < end { Span { start, end } } else { none }
}

// The *closed hours* are the times that the weekly hours leave out, whatever closures there are.
// This gives those in `period`, in order.
pub fn Room.closed_hours_during(self, period: Span) -> List<Span> {
  clock = @clock()

  // The day before may stay open past midnight.
  days = days_after(clock.read(period.start).day, -1).through(clock.read(period.end).day)
  var found = List<Span>(), start = period.start
  for open in days.filter_map(day => @opening(clock, day)) {
    end = min(open.start, period.end)
    if start < end { found.push(Span { start, end }) }
    start = max(start, open.end)
  }

  if start < period.end { found.push(Span { start, end: period.end }) }
  found
}
