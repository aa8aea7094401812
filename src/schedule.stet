// One day of the laundry book: when each machine is taken.
import json { Json }
import time { Date, TimeOfDay }
import server/backend { Now, User }
import ./access { Holder }
import ./closures { ListedClosure }
import ./machine { Machine }
import ./shown { ShownRun }
import ./span { Minute, Span, minute_of }
import ./state { State }
import ./wall_clock { WallClock, days_after }

pub data Block { run: ShownRun, holder: Holder }
pub data Lane { machine: Machine, blocks: List<Block> }
pub data HourMark { minute: Minute, time: TimeOfDay }

pub data Sheet {
  day: Date,
  today: Date,
  can_book: Bool,
  now: Minute,
  drawn: Span,  // It's empty on a day with no opening hours.
  marks: List<HourMark>,
  closed_hours: List<Span>,
  closures: List<ListedClosure>,  // all of that day's, in order of start
  lanes: List<Lane>,
}

// A script, or a page that's already open, knows the closed hours by this name.
pub Sheet is Json { closed_hours as "closed" }

// With no day, this gives today. The book reaches a year each way.
export query sheet(user: User, now: Now, db: State, asked_day: Date?) -> Sheet {
  clock = db.room.clock()
  today = clock.read(minute_of(now)).day
  day = min(max(asked_day else today, days_after(today, -365)), days_after(today, 365))
  whole_day = clock.whole_day(day)
  lanes = lanes_during(db, user, clock, whole_day)
  closed_hours = db.room.closed_hours_during(whole_day)
  drawn = hours_to_draw(whole_day, closed_hours, lanes)
  Sheet {
    day,
    today,
    can_book: today <= day <= db.room.last_bookable_day(today),
    now: minute_of(now),
    drawn,
    marks: hour_marks(clock, drawn),
    closed_hours: closed_hours.filter(it => it.overlaps(drawn)),
    closures: closures.during(db, user, whole_day),
    lanes,
  }
}

// Each machine's runs, in order.
pub fn lanes_during(db: State, user: User, clock: WallClock, period: Span) -> List<Lane> {
  slots = access.slots_during(db, user, period)
  db.all_machines().map(used => {
    var blocks = List<Block>()
    for (taken, holder) in slots {
      for run in taken.runs()
          .filter(it => it.machine_id == used.id and it.span().overlaps(period)) {
        blocks.push(Block { run: shown.run_of(db, clock, run, used.kind), holder })
      }
    }

    Lane { machine: used, blocks: blocks.sorted_by(block => block.run.span.start) }
  })
}

// The whole hours from opening to closing, and any others that have a run, as they may if the
// hours have changed since.
fn hours_to_draw(day: Span, closed_hours: [Span], lanes: [Lane]) -> Span {
  var start = closed_hours.first_where(it => it.start == day.start)?.end else day.start
  var end = closed_hours.first_where(it => it.end == day.end)?.start else day.end
  for block in lanes.flat_map(lane => lane.blocks) {
    start = min(start, max(block.run.span.start, day.start))
    end = max(end, min(block.run.span.end, day.end))
  }

  if end <= start { return Span { start, end: start } }
  Span { start: start - (start - day.start) % 60, end: end + (day.end - end) % 60 }
}

fn hour_marks(clock: WallClock, drawn: Span) -> List<HourMark> {
  var marks = List<HourMark>()
  for minute in drawn.start..drawn.end by 60 {
    marks.push(HourMark { minute, time: clock.read(minute).time })
  }

  marks
}
