// The caretaker's list of the closures that aren't over.
import calls
import icons { Icon }
import widgets/dialog
import ../../src/closures { ListedClosure, Overview }
import ../../src/machines
import ./closure_forms { ClosureEditor, NewClosureDialog }
import ./closure_list { ClosureSummary }
import ./layout { Shell }
import ./wording

view ClosuresScreen() at "/closures" in Shell {
  live overview = await Server.closures.list()
  live listed_machines = await Server.machines.list()
  var is_adding = false

  <title>"Closures"</title>
  <header>
    <hgroup>
      <h1>"Closures"</h1><p>"Close a machine, or the whole room, until a set time."</p>
    </hgroup>
    <button class="primary" on.click={@is_adding = true}>
      <Icon name={icons.plus}/>"Add a closure"
    </button>
  </header>
  <div class="card">
    if @overview.closures.is_empty() {
      <p class="empty">"No closure is on or still to come."</p>
    } else {
      <ul class="list closure-rows">
        for shown in @overview.closures { <ClosureRow shown={shown} overview={@overview}/> }
      </ul>
    }
  </div>
  if @is_adding {
    <NewClosureDialog
      choices={@listed_machines}
      now={@overview.reading}
      on.close={@is_adding = false}
    />
  }
}

view ClosureRow(shown: ListedClosure, overview: Overview) {
  live today = overview.reading.day
  live name = "{wording.what_is_closed(shown)}: {shown.details.reason}"
  live label = "{@name}, {wording.closure_times(shown, @today)}"
  live decision = calls.deciding_on(shown)
  var is_editing = false

  <li>
    <ClosureSummary shown={shown} today={@today}/>
    <span class="row end">
      <button class="ghost" aria-label="Edit {@label}" on.click={@is_editing = true}>"Edit"</button>
      <button
        class="ghost icon"
        aria-label="Remove {@label}"
        on.click={
          if await dialog.confirm("Remove “{@name}”?", accept: "Remove it", is_destructive: true) {
            await Server.closures.remove(@decision.seen)
          }
        }
      >
        <Icon name={icons.trash_2}/>
      </button>
    </span>
    if @is_editing {
      <ClosureEditor
        shown={shown}
        has_begun={shown.span.start <= overview.now}
        on.close={@is_editing = false}
      />
    }
  </li>
}
