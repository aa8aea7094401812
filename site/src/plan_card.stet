// The plan that a resident is offered, and the button that books it.
import calls
import locale
import router
import time { Date }
import widgets/toasts
import ../../src/booking { Request }
import ../../src/shown { ShownSlot }
import ./slot_steps { SlotSteps }
import ./wording

pub view PlanCard(request: Request, today: Date) {
  live latest = Server.booking.offer(request)
  live offer = calls.keep_previous(@latest)

  <div class="card stack wide plan" class.stale={@offer.is_stale}>
    <h2>"Your plan"</h2>
    if @latest.failure is some(failure) {
      <p class="alert danger">{failure.message}</p>
    } else {
      match @offer.value {
        none => <p class="muted">"Looking for free machines…"</p>
        some(:refusal(reason)) => <p class="alert warning" role="status">{reason}</p>
        some(:plan(slots)) => {
          <Summary slots={slots} today={today}/>
          <PlannedLoads slots={slots} asked_day={request.day} today={today}/>
        }
      }
    }

    // This is drawn anew for each request, so it never confirms the plan for an earlier one.
    if @latest is some(:plan(slots)) {
      <ConfirmButton request={request} slots={slots}/>
    } else {
      <button class="primary" disabled>"Confirm this plan"</button>
    }
    <small class="hint">"Nothing is held until you confirm. Then it's all booked together."</small>
  </div>
}

view Summary(slots: List<ShownSlot>, today: Date) {
  first = slots.map(it => it.wash).min_by(run => run.span.start) else return
  last = slots.map(it => it.dry else it.wash).max_by(run => run.span.end) else return

  <dl class="stats" aria-live="polite">
    for (label, reading) in [("First wash", first.start), ("All done", last.end)] key label {
      <div>
        <dt>{label}</dt>
        <dd>{locale.time(reading.time)}</dd>
        <dd>{wording.day_name(reading.day, today)}</dd>
      </div>
    }
  </dl>
}

view PlannedLoads(slots: List<ShownSlot>, asked_day: Date, today: Date) {
  <ol>
    for i, slot in slots key i {
      day = slot.wash.start.day
      <li>
        <div class="row">
          <h3>"Load {i + 1}"</h3>
          if day != asked_day {
            <span class="badge warning">"{wording.day_name(day, today)}: nothing fits sooner"</span>
          }
        </div>
        <SlotSteps slot={slot}/>
      </li>
    }
  </ol>
}

view ConfirmButton(request: Request, slots: List<ShownSlot>) {
  live decision = calls.deciding_on(slots)

  <button class="primary" disabled={confirm.running} on.click={confirm(request, @decision.seen)}>
    "Confirm this plan"
  </button>
}

// This isn't in the button's view, which goes as soon as the resident has reached their limit.
action confirm(request: Request, seen: calls.Seen<List<ShownSlot>>) {
  skip if running

  await Server.booking.confirm(request, seen)
  toasts.show("You've booked {seen.value.size.with_noun("load", "loads")}.", kind: :success)
  router.push("/")
}
