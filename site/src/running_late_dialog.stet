// Asks a resident who has been held up how long to put their load off for.
import calls { Seen }
import widgets/dialog
import widgets/toasts
import ../../src/loads
import ../../src/running_late { Delay, Outlook }
import ./slot_steps { SlotSteps }

pub view RunningLateDialog(opened: Outlook, on.close) {
  // This only changes after a refusal, so that nobody chooses by times that they haven't read.
  var asked = opened

  fn choose(delay: Delay) {
    // allow(unchecked-edit): No refresh changes `asked`, so it's just what the dialog has shown.
    await Server.running_late.put_off(Seen.of(@asked), delay) catch error {
      if error.code == "changed_elsewhere" {
        // The screen may not have heard of the change yet, so this asks the server.
        mine = await Server.loads.mine()
        own = mine.loads.first_where(it => it.load.id == opened.load.id)
        if own?.outlook is some(current) { @asked = current }
      }

      fail error
    }

    toasts.show("Put off by {delay} minutes.", kind: :success)
    await on.close()
  }

  <dialog.Dialog aria-label="Running late" on.close={on.close()}>
    // allow(unchecked-edit): Its one field is the delay that's pressed, which isn't a saved value.
    <form on.submit={await choose(form)}>
      <h2>"Running late"</h2>
      <SlotSteps slot={@asked.load.slot}/>
      <fieldset>
        <legend>"Put off {what_moves(@asked)} by:"</legend>
        <div class="row delays">
          for minutes in [10, 20, 30] {
            <button name="delay" value="{minutes}">"{minutes} min"</button>
          }
        </div>
      </fieldset>
      <footer>
        <button type="button" autofocus on.click={on.close()}>"Keep these times"</button>
      </footer>
    </form>
  </dialog.Dialog>
}

fn what_moves(outlook: Outlook) -> Text {
  if outlook.next is :dryer { return "just the drying" }
  if outlook.load.slot.dry is none { "the wash" } else { "the wash and the drying" }
}
