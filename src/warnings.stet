// The warning that a caretaker has to agree to, before a change cancels or strands loads.
import calls
import server/backend { Staff }
import ./access
import ./cause { Cause }
import ./state { Load, State }
import ./wall_clock { WallClock }

const listed_in_warning = 6

// Refuses a change that cancels or strands loads, with a warning that says which. To go ahead, the
// caretaker sends that warning back. If it would now read differently, they're asked again.
pub fn check_agreed(
  db: State,
  staff: Staff,
  cause: Cause,
  canceled: [Load],
  stranded: [(Text, Load)],
  agreed_warning: Str,
) {
  claim if agreed_warning.is_empty() { succeeds == (canceled.is_empty() and stranded.is_empty()) }
  claim if succeeds and warning_of(db, staff, cause, canceled, stranded) returns current {
    (canceled.is_empty() and stranded.is_empty()) or agreed_warning == current
  }

  if canceled.is_empty() and stranded.is_empty() { return }
  warning = warning_of(db, staff, cause, canceled, stranded)
  if warning != agreed_warning { fail calls.invalid(warning).with_code("needs_agreement") }
}

fn warning_of(
  db: State,
  staff: Staff,
  cause: Cause,
  canceled: [Load],
  stranded: [(Text, Load)],
) -> Text {
  claim result.is_empty() == (canceled.is_empty() and stranded.is_empty())

  var warning = ""
  if not canceled.is_empty() {
    warning += "This cancels {canceled.size.with_noun("load", "loads")} that can't be moved:\n"
    warning += list_loads(db, staff, cause.old_clock, canceled)
  }

  if not stranded.is_empty() {
    count = stranded.size.with_noun("load", "loads")
    warning += "This leaves {count} begun, with no way to finish:\n"
    warning += list_loads(db, staff, cause.old_clock, stranded.map(((_, load)) => load))
  }

  warning
}

fn list_loads(db: State, staff: Staff, clock: WallClock, listed: [Load]) -> Text {
  var lines = ""
  for load in listed[..min(listed.size, listed_in_warning)] {
    lines += "{access.owner_of(db, staff, load)}, {clock.describe(load.slot.start())}\n"
  }

  if listed.size > listed_in_warning { lines += "and {listed.size - listed_in_warning} more\n" }
  lines
}
