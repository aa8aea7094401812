// The laundry room at a glance.
import icons { Icon }
import locale
import time { Date }
import ../../src/right_now { Door, Glance, ClosedUntil, Use }
import ../../src/wall_clock { Reading }
import ./machine_icon { MachineIcon }
import ./wording

pub view RoomCard(glance: Glance) {
  <div class="card stack room-now">
    <hgroup>
      <h2>"The room right now"</h2>
      <p class="door">{door_text(glance.door, glance.today)}</p>
    </hgroup>
    if glance.machines.is_empty() { <p class="muted">"No machines have been listed yet."</p> }
    <ul class="list">
      for entry in glance.machines key entry.machine.id {
        <li>
          <MachineIcon kind={entry.machine.kind}/>
          <div>
            <strong>{entry.machine.name}</strong><UseStatus use={entry.use} today={glance.today}/>
          </div>
        </li>
      }
    </ul>
    if not glance.note.is_blank() {
      <p class="alert note"><Icon name={icons.pin}/><span>{glance.note}</span></p>
    }
  </div>
}

view UseStatus(use: Use, today: Date) {
  match use {
    :free(none) => <small class="success">"Not booked for the rest of today"</small>
    :free(some(until)) => <small class="success">"Free until {locale.time(until.time)}"</small>
    :taken(until) => <small>"Taken until {locale.time(until.time)}"</small>
    :closed(closed) => <small class="danger note">{closed_text(closed, today)}</small>
    :out_of_order => <small class="danger">"Out of order"</small>
  }
}

fn door_text(door: Door, today: Date) -> Text {
  match door {
    :open(until) => "Open{until_text(until, today)}"
    :closed(closed) => closed_text(closed, today)
  }
}

fn closed_text(closed: ClosedUntil, today: Date) -> Text {
  why = if closed.reasons.is_empty() { "" } else { " ({closed.reasons.join("; ")})" }
  "Closed{until_text(closed.until, today)}{why}"
}

fn until_text(until: Reading?, today: Date) -> Text {
  reading = until else return ""
  day = match time.days_between(today, reading.day) {
    0 => ""
    1..=6 => "{locale.date(reading.day, :weekday)} at "
    else => "{wording.far_day_name(reading.day, today)} at "
  }

  " until {day}{locale.time(reading.time)}"
}
