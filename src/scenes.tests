// What the scenes about loads share. Each starts on Monday, March 1, 2027, just after 9:00.
import calls { CallError, Edit, ExportCall, Seen }
import test_tabs { BrowserTab, css }
import server/scenarios { TestClient }
import ./account { signed_in }
import ./booking { Request }
import ./house_rules
import ./loads { BookedLoad }
import ./machines
import ./notices
import ./people { invited }
import ./room { Room, at, march }
import ./shown { ShownRun }

// Sets up two washers that share one dryer, and returns the admin who did it.
pub fn open_laundry() -> TestClient {
  admin = signed_in("admin")
  admin.send(Server.machines.add(:washer, "Washer 1", 40))
  admin.send(Server.machines.add(:dryer, "Dryer 1", 60))
  admin.send(Server.machines.add(:washer, "Washer 2", 50))
  admin
}

pub fn resident(name: Str) -> TestClient { invited(name).0 }

pub fn change_room(admin: TestClient, make_edit: fn(edit Room), is_warned: Bool = false) {
  saved = admin.send(Server.house_rules.get())
  var changed = copy saved
  make_edit(edit changed)
  change = Edit.of(saved, changed)
  save_change(is_warned, warning => { _ = admin.send(Server.house_rules.update(warning, change)) })
}

// If the caretaker `is_warned`, the first try has to be refused, and they then agree.
pub fn save_change(is_warned: Bool, save: fn(Str) fails CallError) {
  if not is_warned { return save("") }
  var warning = ""
  save("") catch refusal { warning = refusal.message }
  expect warning != ""
  save(warning)
}

pub fn from(time: Str, needs_drying: List<Bool> = [true], day: Int = 1) -> Request {
  Request { needs_drying, day: march(day), time: at(time) }
}

// The call that confirms the plan which this person is offered now.
pub fn confirming(person: TestClient, request: Request) -> ExportCall<()> {
  :plan(slots) = person.send(Server.booking.offer(request)) else panic("there's no plan")
  Server.booking.confirm(request, Seen.of(slots))
}

pub fn book(person: TestClient, request: Request) { person.send(confirming(person, request)) }

pub fn loads_of(person: TestClient) -> List<BookedLoad> {
  person.send(Server.loads.mine()).loads.map(it => it.load)
}

pub fn first_load(person: TestClient) -> BookedLoad { copy loads_of(person)[0] }

// Someone's loads, each as in "Washer 1 10:00-10:40, Dryer 1 10:40-11:40".
pub fn booked(person: TestClient) -> List<Text> {
  loads_of(person).map(load => {
    drying = load.slot.dry.map(dry => ", {describe(dry)}") else ""
    "{describe(load.slot.wash)}{drying}"
  })
}

fn describe(run: ShownRun) -> Text {
  "{run.machine} {run.start.time.text().first_bytes(5)}-{run.end.time.text().first_bytes(5)}"
}

// Each wash, wait and drying that the screen shows.
pub fn steps(tab: BrowserTab) -> List<Text> { tab.texts(css(".steps > *")) }

pub fn news(person: TestClient) -> List<Text> {
  person.send(Server.notices.mine()).map(it => it.text)
}

pub fn needs_help(person: TestClient) -> Bool {
  person.send(Server.loads.mine()).loads.any(it => it.why_stranded is not none)
}

// The person's one card, and the first row of the caretaker's list, give just these reasons.
pub fn expect_needs_help(admin: TestClient, person: TestClient, reasons: Str) {
  (tab, office) = (person.open_tab("/"), admin.open_tab("/schedule"))
  expect tab.texts(css("article h3")) == ["Needs help"] and tab.texts(css(".snags")) == [reasons]
  expect not tab.has_text(css("article"), "left") and tab.count(css("progress")) == 0
  expect tab.texts(css("article button")) == ["Give back"]
  expect office.texts(css(".day-loads li:first-child .snags")) == ["Needs help {reasons}"]
  tab.close()
  office.close()
}
