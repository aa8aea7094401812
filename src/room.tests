pub fn at(text: Str) -> TimeOfDay { TimeOfDay.parse(text) else panic("not a time") }

// March 1, 2027 is a Monday, and is the day on which each scene starts.
pub fn march(day: Int) -> Date { Date.of(2027, 3, day) else panic("not a day") }

pub fn every_day(opens: Str, closes: Str) -> Week {
  List.filled(7, Hours { is_open: true, opens: at(opens), closes: at(closes) })
}

// The closed parts of a day in March, in hours since it began.
fn closed_hours(room: Room, day: Int) -> List<(Int, Int)> {
  start = room.clock().minute_at(march(day), at("00:00"))
  end = room.clock().minute_at(march(day + 1), at("00:00"))
  room.closed_during(Span { start, end })
    .map(it => ((it.start - start) / 60, (it.end - start) / 60))
}

test "each day of the week has its own hours" {
  var room = Room { ..usual_room, zone: "America/New_York" }
  room.week[5].opens = at("09:00")
  room.week[6].is_open = false
  expect closed_hours(room, 5) == [(0, 7), (22, 24)]
  expect closed_hours(room, 6) == [(0, 9), (22, 24)]
  expect closed_hours(room, 7) == [(0, 24)]
}

test "a room can stay open past midnight, or never close" {
  var late = Room { ..usual_room, week: every_day("08:00", "02:00") }
  late.week[6].is_open = false
  expect closed_hours(late, 6) == [(2, 8)]
  expect closed_hours(late, 7) == [(2, 24)]
  expect closed_hours(late, 8) == [(0, 8)]
  expect closed_hours(Room { ..usual_room, week: every_day("00:00", "00:00") }, 3).is_empty()
}

test "the hours follow the wall clock when it goes forward" {
  expect closed_hours(Room { ..usual_room, zone: "Europe/Berlin" }, 28) == [(0, 6), (21, 23)]
}
