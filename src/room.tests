import ./scenes { at, every_day, march }

// The closed parts of a day in March, in hours since it began.
fn closed_hours(room: Room, day: Int) -> List<(Int, Int)> {
  start = room.clock().minute_at(march(day), at("00:00"))
  end = room.clock().minute_at(march(day + 1), at("00:00"))
  room.closed_hours_during(Span { start, end })
    .map(it => ((it.start - start) / 60, (it.end - start) / 60))
}

test "each day of the week has its own hours" {
  var room = Room { ..usual_room, zone: "America/New_York" }
  room.week[5].opens = at("09:00")
  room.week[6].is_open = false
  expect closed_hours(room, 5) == [(0, 7), (22, 24)]
  expect closed_hours(room, 6) == [(0, 9), (22, 24)]
  expect closed_hours(room, 7) == [(0, 24)]
}

test "a room can stay open past midnight, or never close" {
  var late = Room { ..usual_room, week: every_day("08:00", "02:00") }
  late.week[6].is_open = false
  expect closed_hours(late, 6) == [(2, 8)]
  expect closed_hours(late, 7) == [(2, 24)]
  expect closed_hours(late, 8) == [(0, 8)]
  expect closed_hours(Room { ..usual_room, week: every_day("00:00", "00:00") }, 3).is_empty()
}

test "the hours follow the wall clock when it goes forward" {
  expect closed_hours(Room { ..usual_room, zone: "Europe/Berlin" }, 28) == [(0, 6), (21, 23)]
}

// ## The nights when the clocks change

fn day_of(text: Str) -> Date { Date.parse(text) else panic("not a day") }

test "the day on which the clocks go back has 25 hours, and the room opens and closes once" {
  var room = Room { ..usual_room, zone: "Europe/Berlin" }
  day = room.clock().whole_day(day_of("2027-10-31"))
  (opens, closes, expected) = each(
    ("07:00", "22:00", "0-480 1380-1500"),
    ("08:00", "02:30", "150-540"),
    ("02:30", "22:00", "0-150 1380-1500"),
    ("00:00", "00:00", ""),
  )
  room.week = every_day(opens, closes)
  closed = room.closed_hours_during(day).map(it => "{it.start - day.start}-{it.end - day.start}")
  expect closed.join(" ") == expected
}

test "a room whose closing time is skipped closes as the clocks go forward" {
  room = Room { ..usual_room, zone: "Europe/Berlin", week: every_day("08:00", "02:30") }
  closed = room.closed_hours_during(room.clock().whole_day(march(28)))
  expect room.clock().read(closed[0].start).time == at("03:00")
}

test "a room that never closes is open just after the clocks have skipped the end of a day" {
  room = Room { ..usual_room, zone: "America/Nuuk", week: every_day("23:30", "23:30") }
  expect room.closed_hours_during(room.clock().whole_day(march(28))).is_empty()
}

// Each zone's clocks go forward, and then back. Nuuk's and Havana's do that on either side of
// midnight, and Lord Howe's move by half an hour.
const clock_changes: List<(Text, Text)> = [
  ("Europe/Berlin", "2027-03-28"), ("Europe/Berlin", "2027-10-31"),
  ("America/Nuuk", "2027-03-28"), ("America/Nuuk", "2027-10-31"),
  ("America/Havana", "2027-03-14"), ("America/Havana", "2027-11-07"),
  ("Australia/Lord_Howe", "2027-10-03"), ("Australia/Lord_Howe", "2027-04-04"),
]

// Counted from 22:00, so that the small numbers fall when the clocks change.
type QuarterHour = Int where 0 <= it < 96
type MinuteOfDay = Int where 0 <= it < 1440

fn time_of(quarter: QuarterHour) -> TimeOfDay {
  TimeOfDay { hour: (22 + quarter / 4) % 24, minute: quarter % 4 * 15, second: 0, ms: 0 }
}

test "the room is closed just when someone who watched the clock would have it locked" (
  days: [(Bool, QuarterHour, QuarterHour); 7],
  offset: MinuteOfDay,
) {
  week = days.map(((is_day_off, opens, closes)) => {
    Hours { is_open: not is_day_off, opens: time_of(opens), closes: time_of(closes) }
  })

  for (zone, day) in clock_changes {
    room = Room { ..usual_room, zone, week }
    clock = room.clock()
    start = clock.whole_day(day_of(day)).start - 1200 + offset
    closed = room.closed_hours_during(Span { start, end: start + 1500 })

    // When the clocks go back, the door stays as it is until they've caught up.
    var latest = (day_of("2000-01-01"), at("00:00"))
    for minute in start - 60..start + 1500 {
      reading = clock.read(minute)
      latest = max(latest, (reading.day, reading.time))
      if minute < start { continue }
      expect closed.any(it => it.start <= minute < it.end) != is_open_at(week, latest.0, latest.1)
    }
  }
}

fn is_open_at(week: [Hours], day: Date, of_day: TimeOfDay) -> Bool {
  (today, yesterday) = (week[day.weekday() - 1], week[(day.weekday() + 5) % 7])
  (today.is_open and today.opens <= of_day and not (today.opens < today.closes <= of_day))
    or (yesterday.is_open and of_day < yesterday.closes <= yesterday.opens)
}
