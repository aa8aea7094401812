// The caretaker's list of a day's loads, each of which they can cancel.
import calls
import time { Date }
import widgets/dialog
import ../../src/oversight { OwnedLoad }
import ./empty_check { EmptyQuestion, empty_check }
import ./layout { Field }
import ./slot_steps { SlotSteps }
import ./wording

pub view DayLoads(day: Date, now: Int) {
  live found = Server.oversight.loads_on(day)

  listed = @found else return

  if listed.is_empty() { return }
  <div class="card stack">
    <h2>"Loads that aren't done yet"</h2>
    <ul class="list day-loads">
      for owned in listed key owned.load.id { <LoadRow owned={owned} now={now}/> }
    </ul>
  </div>
}

view LoadRow(owned: OwnedLoad, now: Int) {
  var is_canceling = false

  <li>
    <strong class="owner">{owned.owner}</strong>
    <SlotSteps slot={owned.load.slot}/>
    <button
      class="small"
      aria-label="Cancel {wording.load_name(owned.load.slot)}"
      on.click={@is_canceling = true}
    >
      "Cancel"
    </button>
    if owned.why_stranded is some(reasons) {
      <p class="snags"><span class="badge danger">"Needs help"</span>" {reasons}"</p>
    }
    if @is_canceling {
      <CancelDialog owned={owned} now={now} on.close={@is_canceling = false}/>
    }
  </li>
}

view CancelDialog(owned: OwnedLoad, now: Int, on.close) {
  live decision = calls.deciding_on(owned.load)
  live check = empty_check(owned.load.slot, now, "Cancel this load?")

  <dialog.Dialog aria-label={@check.question} on.close={on.close()}>
    <form
      on.submit={
        await Server.oversight.cancel(
          @decision.seen,
          form,
          empty_machine: @check.asked_about,
        ) catch error {
          @check.ask_again(error)
        }
      }
    >
      <EmptyQuestion check={@check}/>
      <p>"{@check.freed} We'll tell {owned.owner} why."</p>
      <Field label="Reason" name="reason" required autocomplete="off"/>
      <footer>
        <button type="button" on.click={on.close()}>"Keep it"</button>
        <button class="danger">"Cancel the load"</button>
      </footer>
    </form>
  </dialog.Dialog>
}
