// What a resident would find if they walked down to the laundry room now.
import time { Date }
import server/backend { Now, User }
import ./access
import ./closure { Closure }
import ./machine { Machine }
import ./schedule { Lane }
import ./span { Minute, Span, minute_of }
import ./state { State }
import ./wall_clock { Reading, WallClock }

// To a resident, "closed" covers both closures and closed hours. A missing time is too far off to
// mention.
pub data ClosedUntil { until: Reading?, reasons: List<Text> }
pub type Door = open(until: Reading?) | closed(ClosedUntil)
pub type Use = free(until: Reading?) | taken(until: Reading) | closed(ClosedUntil) | out_of_order

pub data MachineNow { machine: Machine, use: Use }
pub data Glance { today: Date, door: Door, machines: List<MachineNow>, note: Text }

const one_day = 24 * 60
const one_week = 7 * one_day

export query glance(user: User, now: Now, db: State) -> Glance {
  (clock, minute) = (db.room.clock(), minute_of(now))
  today = clock.read(minute).day
  midnight = clock.whole_day(today).end

  // A machine that's taken now may stay so into tomorrow.
  lanes = schedule.lanes_during(db, user, clock, Span { start: minute, end: midnight + one_day })
  downtime = Downtime(db, user, minute)
  Glance {
    today,
    door: door_at(downtime, clock),
    machines: lanes.map(lane => MachineNow {
      machine: lane.machine,
      use: use_at(lane, downtime, clock, midnight),
    }),
    note: db.room.note,
  }
}

// The closed hours and the closures from `now` on, each in order of start. The hours repeat, so the
// horizon is a week past the last closure.
data Downtime { now: Minute, horizon: Minute, closed_hours: List<Span>, closures: List<Closure> }

fn Downtime.new(db: State, user: User, now: Minute) -> Downtime {
  closures = access.closures_during(db, user, span.from_then_on(now)).map(((_, closure)) => closure)
  horizon = (closures.map(it => it.end).max() else now) + one_week
  Downtime {
    now,
    horizon,
    closed_hours: db.room.closed_hours_during(Span { start: now, end: horizon }),
    closures: closures.sorted_by(it => it.start),
  }
}

// The first minute that's in neither closed hours nor one of these closures.
fn Downtime.next_opening(self, closures: [Closure]) -> Minute {
  var opening = @now
  for stretch in (@closed_hours + closures.map(it => it.span())).sorted_by(it => it.start) {
    if opening < stretch.start { break }
    opening = max(opening, stretch.end)
  }

  opening
}

// It gives the reasons of just this machine's own closures, or with none, of the room's.
fn Downtime.closed_until(
  self,
  clock: WallClock,
  closures: [Closure],
  machine_id: Text?,
) -> ClosedUntil {
  opening = @next_opening(closures)

  // If the hours never open, a closure that's still to come isn't why it's closed.
  (until, last): (Reading?, Minute) = if opening < @horizon {
    (some(clock.read(opening)), opening - 1)
  } else {
    (none, @now)
  }

  own = closures.filter(it => it.machine_id == machine_id and it.start <= last)
  ClosedUntil { until, reasons: Set.of(own.map(it => Text(it.reason))).into_list() }
}

fn door_at(downtime: Downtime, clock: WallClock) -> Door {
  closures = downtime.closures.filter(it => it.machine_id is none)
  starts = downtime.closed_hours.map(it => it.start) + closures.map(it => it.start)
  next = starts.min() else return :open(none)
  if downtime.now < next { return :open(clock.read(next)) }
  :closed(downtime.closed_until(clock, closures, none))
}

fn use_at(lane: Lane, downtime: Downtime, clock: WallClock, midnight: Minute) -> Use {
  if lane.machine.is_out_of_order { return :out_of_order }
  closures = downtime.closures.filter(it => it.covers(lane.machine.id))
  if closures.any(it => it.start <= downtime.now) {
    return :closed(downtime.closed_until(clock, closures, lane.machine.id))
  }

  starts = lane.blocks.map(it => it.run.span.start) + closures.map(it => it.start)
  next = starts.filter(it => it < midnight).min() else return :free(none)
  if downtime.now < next { return :free(clock.read(next)) }

  // Runs that follow with no gap keep the machine taken.
  var last = copy lane.blocks[0].run
  for block in lane.blocks {
    if block.run.span.start == last.span.end { last = block.run }
  }

  :taken(last.end)
}
