// The app can't see inside a machine, so a dialog that frees a load during one of its cycles asks
// whether that machine is empty.
import calls { CallError }
import locale
import ../../src/shown { ShownRun, ShownSlot }

// The `usual_question` is for a load that isn't in a machine.
pub helper empty_check(slot: ShownSlot, now: Int, usual_question: Str) {
  // This only changes after a refusal, so that nobody answers a question that they haven't read.
  pub var asked_about = machine_in_use(slot, now)
  pub live question = @asked_about.map(name => "Is {name} empty?") else Text(usual_question)
  pub live freed = what_is_freed(slot, now)

  // Brings the question up to date, and passes the refusal on for the form to show.
  pub fn ask_again(error: CallError) {
    @asked_about = machine_in_use(slot, now)
    fail error
  }
}

pub view EmptyQuestion(check: empty_check) {
  <h2>{check.question}</h2>
  if check.asked_about is not none { <p>"Go ahead only if it is."</p> }
}

fn what_is_freed(slot: ShownSlot, now: Int) -> Text {
  freed = runs_left(slot, now).map(run => "{run.machine} at {locale.time(run.start.time)}")
  "That frees {freed.join(" and ")}."
}

// The name of the machine that the clothes would be in, during a wash or a drying.
fn machine_in_use(slot: ShownSlot, now: Int) -> Text? {
  runs_left(slot, now).first_where(run => run.span.start <= now)?.machine
}

fn runs_left(slot: ShownSlot, now: Int) -> List<ShownRun> {
  runs: List<ShownRun> = if slot.dry is some(dry) { [slot.wash, dry] } else { [slot.wash] }
  runs.filter(run => now < run.span.end)
}
