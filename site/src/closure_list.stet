// What's closed, when and why, as every screen says it.
import icons { Icon }
import time { Date }
import ../../src/closures { ListedClosure }
import ./wording

pub view ClosureList(listed: List<ListedClosure>, today: Date) {
  if listed.is_empty() { return }
  <div class="card stack closures">
    <h2>"Closures"</h2>
    <ul class="list">
      for shown in listed { <li><ClosureSummary shown={shown} today={today}/></li> }
    </ul>
  </div>
}

pub view ClosureSummary(shown: ListedClosure, today: Date) {
  <span class="machine-icon closure-colors"><Icon name={icons.construction}/></span>
  <div class="closure-summary">
    <strong>"{wording.what_is_closed(shown)}: {shown.details.reason}"</strong>" "
    <small>{wording.closure_times(shown, today)}</small>
  </div>
}
