// The first screen, with a resident's own loads.
import icons { Icon }
import time { Date }
import ../../src/account
import ../../src/closures
import ../../src/loads { MyLoad }
import ../../src/notices
import ../../src/right_now
import ./closure_list { ClosureList }
import ./layout { Shell }
import ./load_card { LoadCard }
import ./notice_list { NoticeList }
import ./room_card { RoomCard }
import ./wording

view HomeScreen() at "/" in Shell {
  live mine = await Server.loads.mine()
  live glance = await Server.right_now.glance()
  live upcoming = await Server.closures.upcoming()
  live unread = await Server.notices.mine()
  live me = await Server.account.me()

  <title>"My loads"</title>
  <header>
    <hgroup><h1>"My loads"</h1><p>{wording.full_day_name(@mine.today)}</p></hgroup>
    <a class="button primary" href="/book"><Icon name={icons.plus}/>"Book laundry"</a>
  </header>
  <NoticeList unread={@unread}/>
  <div class="columns">
    <div class="stack wide my-loads">
      if @me.is_caretaker and @glance.machines.is_empty() {
        <FirstSteps/>
      } else if @mine.loads.is_empty() {
        <NoLoads/>
      }
      for day in days_of(@mine.loads) key day.day_number() {
        <h2>{wording.day_name(day, @mine.today)}</h2>
        for own in @mine.loads if own.load.slot.wash.start.day == day key own.load.id {
          <LoadCard
            load={own.load}
            why_stranded={own.why_stranded}
            outlook={own.outlook}
            now={@mine.now}
          />
        }
      }
    </div>
    <div class="stack beside">
      <RoomCard glance={@glance}/>
      <ClosureList listed={@upcoming} today={@mine.today}/>
    </div>
  </div>
}

fn days_of(booked: [MyLoad]) -> List<Date> {
  var days = List<Date>()
  for day in booked.map(it => it.load.slot.wash.start.day) {
    if not days.has(day) { days.push(day) }
  }

  days
}

view NoLoads() {
  <div class="card empty">
    <Icon name={icons.shirt}/>
    <h2>"Nothing booked"</h2>
    <p>"When you book a wash, a dryer is reserved to follow it. Both will show here."</p>
  </div>
}

view FirstSteps() {
  <div class="card stack">
    <h2>"Set up your laundry room"</h2>
    <ol class="first-steps">
      <li><a href="/room">"Set the hours, the time zone and the longest wait"</a></li>
      <li><a href="/machines">"List the washers and dryers"</a></li>
      <li><a href="/people">"Invite the residents"</a></li>
    </ol>
  </div>
}
