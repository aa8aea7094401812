// Runs, slots and loads as people read them, with machines' names and the times on the wall clock.
import ./machine { Kind }
import ./slot { Run, Slot }
import ./span { Span }
import ./state { State }
import ./wall_clock { Reading, WallClock }

pub data ShownRun { machine: Text, kind: Kind, span: Span, start: Reading, end: Reading }
pub data ShownSlot { wash: ShownRun, dry: ShownRun?, wait: Int }

pub fn slot_of(db: State, clock: WallClock, saved: Slot) -> ShownSlot {
  ShownSlot {
    wash: run_of(db, clock, saved.wash, :washer),
    dry: saved.dry.map(dry => run_of(db, clock, dry, :dryer)),
    wait: saved.wait(),
  }
}

pub fn run_of(db: State, clock: WallClock, saved: Run, kind: Kind) -> ShownRun {
  ShownRun {
    machine: db.machines.get(saved.machine_id)?.name else "A removed machine",
    kind,
    span: saved.span(),
    start: clock.read(saved.start),
    end: clock.read(saved.end),
  }
}
