// One load's way through the room: its washer, its wait and its dryer.
import icons { Icon }
import ../../src/shown { ShownRun, ShownSlot }
import ./machine_icon { MachineIcon }
import ./wording

pub view SlotSteps(slot: ShownSlot) {
  <div class="frame">
    <div class="steps">
      <Step run={slot.wash}/>
      if slot.dry is some(dry) {
        <small class="wait">
          <Icon name={icons.arrow_right}/>
          if slot.wait == 0 { "No wait" } else { "{slot.wait} min wait" }
        </small>
        <Step run={dry}/>
      } else {
        <small class="wait">"Wash only"</small>
      }
    </div>
  </div>
}

view Step(run: ShownRun) {
  <div class="step">
    <MachineIcon kind={run.kind}/>
    <p><strong>{run.machine}</strong>" "<span>{wording.times_of(run)}</span></p>
  </div>
}
