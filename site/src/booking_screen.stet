// Where a resident says what they have to wash. The plan beside the form follows each change.
import icons { Icon }
import locale
import time { Date, TimeOfDay }
import ../../src/booking { Dryings, Request }
import ../../src/closures
import ./closure_list { ClosureList }
import ./layout { Field, Shell }
import ./plan_card { PlanCard }
import ./wording

view BookingScreen(edit day: Date? = none) at "/book" in Shell {
  live choices = await Server.booking.choices()
  live upcoming = await Server.closures.upcoming()
  var needs_drying: List<Bool> = [true]
  var start: TimeOfDay? = none

  // A screen that's left open overnight moves on to the new day.
  live chosen_day = min(max(@day else @choices.today, @choices.today), @choices.last_day)

  <title>"Book laundry"</title>
  <header>
    <hgroup>
      <h1>"Book laundry"</h1>
      <p>"Say what you have, and we'll find the earliest washers with dryers to follow."</p>
    </hgroup>
  </header>
  <div class="columns">
    <div class="card stack beside">
      <h2>"How many loads?"</h2>
      <LoadFields needs_drying={edit @needs_drying} loads_left={@choices.loads_left}/>
      <h2>"When can you start?"</h2>
      <label>
        "Day"
        <select value={@chosen_day} on.change={@day = value}>
          for choice in @choices.today.through(@choices.last_day) key choice.day_number() {
            <option value={choice.text()}>{wording.day_name(choice, @choices.today)}</option>
          }
        </select>
      </label>
      <StartField start={edit @start}/>
    </div>
    if Dryings.of(@needs_drying) is some(loads) {
      <PlanCard
        request={Request { needs_drying: loads, day: @chosen_day, time: @start }}
        today={@choices.today}
      />
    }
  </div>
  <ClosureList listed={@upcoming} today={@choices.today}/>
}

view LoadFields(edit needs_drying: List<Bool>, loads_left: Int) {
  live count = @needs_drying.size

  <div class="stepper">
    <button
      class="icon"
      aria-label="One load fewer"
      disabled={@count <= 1}
      on.click={_ = @needs_drying.pop()}
    >
      <Icon name={icons.minus}/>
    </button>
    <output>{@count.with_noun("load", "loads")}</output>
    <button
      class="icon"
      aria-label="One load more"
      disabled={@count >= loads_left}
      on.click={@needs_drying.push(true)}
    >
      <Icon name={icons.plus}/>
    </button>
  </div>
  if @count == loads_left {
    <small class="hint">"That's as many as you can book for now."</small>
  }
  <ul class="list loads">
    for i, _ in @needs_drying key i {
      <li>
        <div>"Load {i + 1}"</div>
        <label>
          <input
            type="checkbox"
            role="switch"
            aria-label="Load {i + 1} needs drying"
            checked={edit @needs_drying[i]}
          />
          "Needs drying"
        </label>
      </li>
    }
  </ul>
}

view StartField(edit start: TimeOfDay?) {
  live usual_starts = [none, TimeOfDay.of(12, 0, 0), TimeOfDay.of(18, 0, 0)]

  <Field label="Not before" type="time" value={edit @start}/>
  <div class="segmented" role="group" aria-label="Usual times">
    for i, choice in @usual_starts key i {
      <button aria-pressed={@start == choice} on.click={@start = choice}>
        if choice is some(of_day) { {locale.time(of_day)} } else { "Any time" }
      </button>
    }
  </div>
}
