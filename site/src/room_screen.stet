// Where a caretaker sets the room's hours and the house rules.
import editing { Draft }
import locale
import text_search
import widgets/combobox
import widgets/toasts
import ../../src/house_rules
import ../../src/room { Hours, Room }
import ./change_warning { SaveFooter, change_warning }
import ./layout { Field, Shell }

view RoomScreen() at "/room" in Shell {
  live saved = await Server.house_rules.get()
  var draft = Draft.of(@saved)
  live warning = change_warning()

  <title>"Hours and rules"</title>
  <header>
    <hgroup>
      <h1>"Hours and rules"</h1><p>"Every plan that a resident is offered keeps to these."</p>
    </hgroup>
  </header>
  <form
    class="room"
    edits={edit @draft}
    key={1}
    on.input={@warning.clear()}
    on.submit={
      await Server.house_rules.update(@warning.text, form) catch error {
        return @warning.show(error)
      }
      @warning.clear()
      toasts.show("The hours and rules are saved.", kind: :success)
    }
  >
    <div class="columns">
      <div class="card stack">
        <h2>"Opening hours"</h2>
        for i, _ in @draft.week key i {
          <HoursRow weekday={i + 1} saved={@saved.week[i]} hours={edit @draft.week[i]}/>
        }
        <small class="hint">"To stay open all day, open and close at the same time."</small>
        <ZoneField zone={edit @draft.zone}/>
      </div>
      <div class="card stack"><h2>"House rules"</h2><RuleFields draft={edit @draft}/></div>
    </div>
    <SaveFooter warning={@warning.text}/>
  </form>
}

view HoursRow(weekday: Int, saved: Hours, edit hours: Draft<Hours>) {
  live name = locale.weekday_name(weekday)

  // A closed day's times are hidden, but a blank one would still stop the form.
  fn fill_blanks() {
    if @hours.opens.value() is none { @hours.opens.set(saved.opens) }
    if @hours.closes.value() is none { @hours.closes.set(saved.closes) }
  }

  <div class="hours">
    <label>
      <input type="checkbox" role="switch" checked={edit @hours.is_open} on.change={fill_blanks()}/>
      {@name}
    </label>
    if @hours.is_open.value() == true {
      <div class="times">
        <input type="time" aria-label="{@name} opens" value={edit @hours.opens}/>
        "to"
        <input type="time" aria-label="{@name} closes" value={edit @hours.closes}/>
      </div>
    } else {
      <span class="times">"Closed"</span>
    }
  </div>
}

view ZoneField(edit zone: Draft<Text>) {
  var names: List<Text> = []
  live matches = @names.filter(name => text_search.contains(name, @zone.text().replace(" ", "_")))

  task load_names { @names = await Server.house_rules.zones() }

  <div>
    <label>
      "Time zone"
      <combobox.Combobox
        aria-label="Time zone"
        form-part={edit @zone}
        text={@zone.text()}
        options={@matches[..min(@matches.size, 8)]}
        on.input={@zone.set(value)}
        on.pick={@zone.set(value)}
      >
        view row(name) { {name} }
      </combobox.Combobox>
    </label>
    if locale.zone_name() is some(here) and here != @zone.text() {
      <button type="button" class="link" on.click={@zone.set(here)}>
        "Use this device's, {here}"
      </button>
    }
  </div>
}

view RuleFields(edit draft: Draft<Room>) {
  <Field
    label="Longest wait in minutes"
    hint="How long wet clothes may wait between the washer and the dryer."
    type="number"
    value={edit @draft.longest_wait}
  />
  <Field
    label="Loads for each resident"
    hint="How many one person may have booked at a time."
    type="number"
    value={edit @draft.load_limit}
  />
  <Field
    label="Days ahead"
    hint="How far in advance people can book."
    type="number"
    value={edit @draft.days_ahead}
  />
  <label>"Note to residents" <textarea value={edit @draft.note}></textarea></label>
}
