// One of a resident's own loads, and how far along it is.
import calls
import widgets/dialog
import widgets/toasts
import ../../src/loads { BookedLoad }
import ../../src/running_late { Outlook }
import ../../src/shown { ShownSlot }
import ./empty_check { EmptyQuestion, empty_check }
import ./running_late_dialog { RunningLateDialog }
import ./slot_steps { SlotSteps }
import ./wording

pub view LoadCard(load: BookedLoad, why_stranded: Text?, outlook: Outlook?, now: Int) {
  var is_asking = false
  var choosing_for: Outlook? = none
  live decision = calls.deciding_on(load)
  live start = load.slot.wash.span.start
  live end = (load.slot.dry else load.slot.wash).span.end

  <article class="card stack">
    <div class="row">
      <h3>
        {if why_stranded is none { stage(load.slot, now) } else { "Needs help" }}
      </h3>
      <div class="row end">
        if outlook is not none {
          <button
            class="small"
            aria-label="Running late for {wording.load_name(load.slot)}"
            on.click={@choosing_for = outlook}
          >
            "Running late"
          </button>
        }
        <button
          class="small"
          aria-label="Give back {wording.load_name(load.slot)}"
          on.click={@is_asking = true}
        >
          "Give back"
        </button>
      </div>
    </div>
    <SlotSteps slot={load.slot}/>
    if why_stranded is some(reasons) {
      <p class="alert danger snags">{reasons}</p>
    } else if @start <= now {
      <progress aria-label="Progress" value="{now - @start}" max="{@end - @start}"></progress>
    }
  </article>
  if @choosing_for is some(opened) {
    <RunningLateDialog opened={opened} on.close={@choosing_for = none}/>
  }
  if @is_asking {
    <GiveBackDialog
      slot={load.slot}
      now={now}
      on.agree={await give_back(@decision.seen, value)}
      on.close={@is_asking = false}
    />
  }
}

// `on.agree` is given the machine that they've said is empty, if they were asked.
view GiveBackDialog(slot: ShownSlot, now: Int, on.agree: Text?, on.close) {
  live check = empty_check(slot, now, "Give this load back?")

  <dialog.AlertDialog aria-label={@check.question} on.close={on.close()}>
    <form on.submit={await on.agree(@check.asked_about) catch error { @check.ask_again(error) }}>
      <EmptyQuestion check={@check}/>
      <p>{@check.freed}</p>
      <footer>
        <button type="button" on.click={on.close()}>"Keep it"</button>
        <button class="primary">"Give it back"</button>
      </footer>
    </form>
  </dialog.AlertDialog>
}

fn give_back(seen: calls.Seen<BookedLoad>, empty_machine: Text?) {
  await Server.loads.give_back(seen, empty_machine)
  toasts.show("Thank you. A neighbor can have that time now.", kind: :success)
}

fn stage(slot: ShownSlot, now: Int) -> Text {
  wash = slot.wash.span
  if now < wash.start { return "Starts in {wording.length(wash.start - now)}" }
  if now < wash.end { return "Washing, {wording.length(wash.end - now)} left" }
  dry = slot.dry else return "Done"
  if now < dry.span.start {
    return "Washed. {dry.machine} is yours in {wording.length(dry.span.start - now)}"
  }

  "Drying, {wording.length(dry.span.end - now)} left"
}
