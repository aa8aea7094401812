// The laundry book, a day at a time.
import icons { Icon }
import time { Date }
import ../../src/account
import ../../src/schedule { Sheet }
import ./closure_list { ClosureList }
import ./day_chart { DayChart }
import ./day_loads { DayLoads }
import ./layout { Shell }
import ./wording

view ScheduleScreen(edit day: Date? = none) at "/schedule" in Shell {
  live sheet = await Server.schedule.sheet(@day)
  live me = await Server.account.me()

  <title>"Schedule"</title>
  <header>
    <hgroup><h1>"Schedule"</h1><p>{wording.full_day_name(@sheet.day)}</p></hgroup>
    <DayButtons sheet={@sheet} on.choose={@day = value}/>
    if @sheet.can_book {
      <a class="button primary wide-only" href="/book?day={@sheet.day.text()}">
        "Book on this day"
      </a>
    }
  </header>
  <ClosureList listed={@sheet.closures} today={@sheet.today}/>
  if @sheet.lanes.is_empty() {
    <p class="empty">"The caretaker hasn't listed any machines yet."</p>
  } else if @sheet.marks.is_empty() {
    <p class="empty">"The room is closed on this day."</p>
  } else {
    <DayChart sheet={@sheet}/>
  }
  if @me.is_caretaker { <DayLoads day={@sheet.day} now={@sheet.now}/> }
}

view DayButtons(sheet: Sheet, on.choose: Date?) {
  <div class="row day-buttons">
    <button class="icon" aria-label="Previous day" on.click={on.choose(sheet.day.plus_days(-1))}>
      <Icon name={icons.chevron_left}/>
    </button>
    <button disabled={sheet.day == sheet.today} on.click={on.choose(none)}>"Today"</button>
    <button class="icon" aria-label="Next day" on.click={on.choose(sheet.day.plus_days(1))}>
      <Icon name={icons.chevron_right}/>
    </button>
  </div>
}
