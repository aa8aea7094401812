// What a resident would find if they walked down to the laundry room now.
import time { Date }
import server/backend { Now, User }
import ./machine { Machine }
import ./schedule { Lane }
import ./span { Minute, Span, minute_of }
import ./state { State }
import ./wall_clock { Reading }

// A missing time is too far off to mention.
pub type Door = open(until: Reading?) | closed(until: Reading?)
pub type Use = free(until: Reading?) | taken(until: Reading) | out_of_order

pub data MachineNow { machine: Machine, use: Use }
pub data Glance { today: Date, door: Door, machines: List<MachineNow>, note: Text }

const one_day = 24 * 60
const one_week = 7 * one_day

export query glance(user: User, now: Now, db: State) -> Glance {
  (clock, minute) = (db.room.clock(), minute_of(now))
  today = clock.read(minute).day
  midnight = clock.whole_day(today).end

  // A machine that's taken now may stay so into tomorrow.
  lanes = schedule.lanes_during(db, user, clock, Span { start: minute, end: midnight + one_day })
  Glance {
    today,
    door: door_at(db, minute),
    machines: lanes.map(lane => MachineNow {
      machine: lane.machine,
      use: use_at(lane, minute, midnight),
    }),
    note: db.room.note,
  }
}

fn door_at(db: State, now: Minute) -> Door {
  (clock, week) = (db.room.clock(), Span { start: now, end: now + one_week })
  closed = db.room.closed_during(week)
  next = closed.first() else return :open(none)
  if now < next.start { return :open(clock.read(next.start)) }
  :closed(if next.end < week.end { some(clock.read(next.end)) } else { none })
}

fn use_at(lane: Lane, now: Minute, midnight: Minute) -> Use {
  if lane.machine.is_out_of_order { return :out_of_order }
  first = lane.blocks.first_where(it => it.run.span.start < midnight) else return :free(none)
  if now < first.run.span.start { return :free(first.run.start) }

  // Runs that follow with no gap keep the machine taken.
  var last = copy first.run
  for block in lane.blocks {
    if block.run.span.start == last.span.end { last = block.run }
  }

  :taken(last.end)
}
