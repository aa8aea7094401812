// One of a resident's own loads, and how far along it is.
import calls
import widgets/dialog
import widgets/toasts
import ../../src/loads { BookedLoad }
import ../../src/shown { ShownSlot }
import ./slot_steps { SlotSteps }
import ./wording

pub view LoadCard(load: BookedLoad, why_stranded: Text?, now: Int) {
  live decision = calls.deciding_on(load)
  live start = load.slot.wash.span.start
  live end = (load.slot.dry else load.slot.wash).span.end

  <article class="card stack">
    <div class="row">
      <h3>
        {if why_stranded is none { stage(load.slot, now) } else { "Needs help" }}
      </h3>
      <button
        class="small end"
        aria-label="Give back {wording.load_name(load.slot)}"
        on.click={
          if await dialog.confirm(
            "Give this load back?",
            detail: wording.what_is_freed(load.slot),
            accept: "Give it back",
            decline: "Keep it",
          ) {
            give_back(@decision.seen)
          }
        }
      >
        "Give back"
      </button>
    </div>
    <SlotSteps slot={load.slot}/>
    if why_stranded is some(reasons) {
      <p class="alert danger snags">{reasons}</p>
    } else if @start <= now {
      <progress aria-label="Progress" value="{now - @start}" max="{@end - @start}"></progress>
    }
  </article>
}

action give_back(seen: calls.Seen<BookedLoad>) {
  queue if running

  await Server.loads.give_back(seen)
  toasts.show("Thank you. A neighbor can have that time now.", kind: :success)
}

fn stage(slot: ShownSlot, now: Int) -> Text {
  wash = slot.wash.span
  if now < wash.start { return "Starts in {wording.length(wash.start - now)}" }
  if now < wash.end { return "Washing, {wording.length(wash.end - now)} left" }
  dry = slot.dry else return "Done"
  if now < dry.span.start {
    return "Washed. {dry.machine} is yours in {wording.length(dry.span.start - now)}"
  }

  "Drying, {wording.length(dry.span.end - now)} left"
}
