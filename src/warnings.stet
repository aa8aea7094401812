// The warning that a caretaker has to agree to, before a change cancels or strands loads.
import calls
import server/backend { Staff }
import ./access
import ./span { Minute }
import ./state { Load, State }
import ./wall_clock { WallClock }

const listed_in_warning = 6

// The loads that a change cancels or strands, and the clock that people have known them by.
pub data Losses { canceled: List<Load>, stranded: List<(Text, Load)>, old_clock: WallClock }

// Nothing is canceled or stranded before the caretaker has been warned.
pub spec fn warns_first(before: State, after: State, now: Minute, agreed_warning: Str) -> Bool {
  not agreed_warning.is_empty()
    or (after.keeps_loads_of(before) and after.stranded_since(before, now).is_empty())
}

// Refuses a change that cancels or strands loads, with a warning that says which. To go ahead, the
// caretaker sends that warning back. If it would now read differently, they're asked again.
pub fn check_agreed(db: State, staff: Staff, losses: Losses, agreed_warning: Str) {
  spec is_harmless = losses.canceled.is_empty() and losses.stranded.is_empty()
  claim if agreed_warning.is_empty() { succeeds == is_harmless }
  claim if succeeds and warning_of(db, staff, losses) returns current {
    is_harmless or agreed_warning == current
  }

  if losses.canceled.is_empty() and losses.stranded.is_empty() { return }
  warning = warning_of(db, staff, losses)
  if warning != agreed_warning { fail calls.invalid(warning).with_code("needs_agreement") }
}

fn warning_of(db: State, staff: Staff, losses: Losses) -> Text {
  claim result.is_empty() == (losses.canceled.is_empty() and losses.stranded.is_empty())

  Losses { canceled, stranded, old_clock } = losses
  var warning = ""
  if not canceled.is_empty() {
    warning += "This cancels {canceled.size.with_noun("load", "loads")} that can't be moved:\n"
    warning += list_loads(db, staff, old_clock, canceled)
  }

  if not stranded.is_empty() {
    count = stranded.size.with_noun("load", "loads")
    warning += "This leaves {count} begun, with no way to finish:\n"
    warning += list_loads(db, staff, old_clock, stranded.map(((_, load)) => load))
  }

  warning
}

fn list_loads(db: State, staff: Staff, clock: WallClock, listed: [Load]) -> Text {
  var lines = ""
  for load in listed[..min(listed.size, listed_in_warning)] {
    lines += "{access.owner_of(db, staff, load)}, {clock.describe(load.slot.start())}\n"
  }

  if listed.size > listed_in_warning { lines += "and {listed.size - listed_in_warning} more\n" }
  lines
}
