// Runs, slots and loads as people read them, with machines' names and the times on the wall clock.
import ./machine { Kind }
import ./slot { Run, Slot }
import ./span { Span }
import ./state { State }
import ./wall_clock { Reading, WallClock }

pub data ShownRun { machine: Text, kind: Kind, span: Span, start: Reading, end: Reading }
pub data ShownSlot { wash: ShownRun, dry: ShownRun?, wait: Int }

pub fn slot_of(db: State, clock: WallClock, saved: Slot) -> ShownSlot {
  claim shows(db, result, saved)

  ShownSlot {
    wash: run_of(db, clock, saved.wash, :washer),
    dry: saved.dry.map(dry => run_of(db, clock, dry, :dryer)),
    wait: saved.wait(),
  }
}

pub fn run_of(db: State, clock: WallClock, saved: Run, kind: Kind) -> ShownRun {
  ShownRun {
    machine: db.machines.get(saved.machine_id)?.name else "A removed machine",
    kind,
    span: saved.span(),
    start: clock.read(saved.start),
    end: clock.read(saved.end),
  }
}

// It has the slot's machines and minutes. What the wall clock reads then is only tested.
pub spec fn shows(db: State, seen: ShownSlot, saved: Slot) -> Bool {
  shows_run(db, seen.wash, saved.wash) and match (seen.dry, saved.dry) {
    (some(seen_dry), some(dry)) => shows_run(db, seen_dry, dry)
    (none, none) => true
    else => false
  }
}

spec fn shows_run(db: State, seen: ShownRun, saved: Run) -> Bool {
  seen.span == Span { start: saved.start, end: saved.end }
    and (db.machines.row(saved.machine_id) is not some(used) or seen.machine == used.name)
}
