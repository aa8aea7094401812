// The helpers that the tests share, apart from those for starting the server and for accounts.
// Each scene starts on Monday, March 1, 2027, just after 9:00.
import calls { CallError, Edit, ExportCall, Seen }
import test_tabs { BrowserTab, css }
import time { Date, TimeOfDay }
import server/scenarios { TestClient }
import ./account { signed_in }
import ./booking { Request }
import ./closure
import ./closures
import ./house_rules
import ./loads { BookedLoad }
import ./machines
import ./notices
import ./people { invited }
import ./room { Hours, Room, Week }
import ./running_late { Delay, Outlook }
import ./shown { ShownRun }
import ./wall_clock { Reading }

// ## Days and times

pub fn at(text: Str) -> TimeOfDay { TimeOfDay.parse(text) else panic("not a time") }

pub fn march(day: Int) -> Date { Date.of(2027, 3, day) else panic("not a day") }

// A time on a day in March.
pub fn on(day: Int, time: Str) -> Reading { Reading { day: march(day), time: at(time) } }

pub fn midnight_on(day: Str) -> Reading {
  Reading { day: Date.parse(day) else panic("not a day"), time: at("00:00") }
}

pub fn every_day(opens: Str, closes: Str) -> Week {
  List.filled(7, Hours { is_open: true, opens: at(opens), closes: at(closes) })
}

// ## Setting the scene

// Sets up two washers that share one dryer, and returns the admin who did it.
pub fn open_laundry() -> TestClient {
  admin = signed_in("admin")
  admin.send(Server.machines.add(:washer, "Washer 1", 40))
  admin.send(Server.machines.add(:dryer, "Dryer 1", 60))
  admin.send(Server.machines.add(:washer, "Washer 2", 50))
  admin
}

pub fn resident(name: Str) -> TestClient { invited(name).0 }

// Returns the admin and Ann. By default she has Washer 1 from 9:05, and Dryer 1 from 9:45 to 10:45.
pub fn ann_has_load(start: Str = "09:05") -> (TestClient, TestClient) {
  (admin, ann) = (open_laundry(), resident("ann"))
  book(ann, from(start))
  (admin, ann)
}

// The same, with Bo. He has Washer 2 from 9:40, and Dryer 1 as soon as Ann is done with it.
pub fn bo_follows_ann() -> (TestClient, TestClient, TestClient) {
  ((admin, ann), bo) = (ann_has_load(), resident("bo"))
  book(bo, from("09:05"))
  (admin, ann, bo)
}

// Washer 2 is closed this afternoon, and the room from Tuesday until Thursday at 9:00.
pub fn painting_week() -> (TestClient, TestClient) {
  admin = open_laundry()
  close(admin, "the room", on(3, "20:00"), on(4, "09:00"), "Floor")
  close(admin, "the room", on(2, "00:00"), on(4, "00:00"), "Painting")
  close(admin, "Washer 2", on(1, "14:00"), on(1, "15:00"), "Descaling")
  (admin, resident("ann"))
}

// ## What a caretaker does

// If the caretaker `is_warned`, the first try has to be refused, and they then agree.
pub fn save_change(is_warned: Bool, save: fn(Str) fails CallError) {
  if not is_warned { return save("") }
  var warning = ""
  save("") catch refusal { warning = refusal.message }
  expect warning != ""
  save(warning)
}

pub fn change_room(admin: TestClient, make_edit: fn(edit Room), is_warned: Bool = false) {
  saved = admin.send(Server.house_rules.get())
  var changed = copy saved
  make_edit(edit changed)
  change = Edit.of(saved, changed)
  save_change(is_warned, warning => { _ = admin.send(Server.house_rules.update(warning, change)) })
}

pub fn machine_named(admin: TestClient, name: Str) -> machines.ListedMachine {
  listed = admin.send(Server.machines.list())
  listed.first_where(it => it.details.name == name) else panic("not listed")
}

pub fn change_machine(
  admin: TestClient,
  name: Str,
  make_edit: fn(edit machines.Details),
  is_warned: Bool = false,
) {
  saved = machine_named(admin, name)
  var changed = copy saved.details
  make_edit(edit changed)
  change = Edit.of(saved.details, changed)
  save_change(is_warned, warning => {
    _ = admin.send(Server.machines.update(saved.id, warning, change))
  })
}

pub fn break_down(admin: TestClient, name: Str, is_warned: Bool = false) {
  change_machine(admin, name, it => it.is_out_of_order = true, is_warned)
}

// The call that closes the machine with this name, or else "the room".
pub fn closing(
  admin: TestClient,
  name: Str,
  details: closures.Details,
  warning: Str = "",
) -> ExportCall<()> {
  machine_id: Text? = if name == "the room" { none } else { machine_named(admin, name).id }
  Server.closures.add(warning, machine_id, details)
}

pub fn close(
  admin: TestClient,
  name: Str,
  start: Reading,
  end: Reading,
  reason: closure.ClosureReason = "Vent",
  is_warned: Bool = false,
) {
  details = closures.Details { start, end, reason }
  save_change(is_warned, warning => admin.send(closing(admin, name, details, warning)))
}

pub fn listed_closures(admin: TestClient) -> List<closures.ListedClosure> {
  admin.send(Server.closures.list()).closures
}

pub fn change_first_closure(
  admin: TestClient,
  make_edit: fn(edit closures.Details),
  is_warned: Bool = false,
) {
  saved = copy listed_closures(admin)[0]
  var changed = copy saved.details
  make_edit(edit changed)
  change = Edit.of(saved.details, changed)
  save_change(is_warned, warning => {
    _ = admin.send(Server.closures.update(saved.id, warning, change))
  })
}

pub fn remove_first_closure(admin: TestClient) {
  admin.send(Server.closures.remove(Seen.of(listed_closures(admin)[0])))
}

// ## What a resident does

pub fn from(time: Str, needs_drying: List<Bool> = [true], day: Int = 1) -> Request {
  Request { needs_drying, day: march(day), time: at(time) }
}

// The call that confirms the plan which this person is offered now.
pub fn confirming(person: TestClient, request: Request) -> ExportCall<()> {
  :plan(slots) = person.send(Server.booking.offer(request)) else panic("there's no plan")
  Server.booking.confirm(request, Seen.of(slots))
}

pub fn book(person: TestClient, request: Request) { person.send(confirming(person, request)) }

pub fn outlook(person: TestClient) -> Outlook? {
  copy person.send(Server.loads.mine()).loads[0].outlook
}

// The call that puts off this person's first load, as they see it now.
pub fn choosing(person: TestClient, delay: Delay) -> ExportCall<()> {
  Server.running_late.put_off(Seen.of(outlook(person) else panic("it isn't offered")), delay)
}

// ## What people see

pub fn loads_of(person: TestClient) -> List<BookedLoad> {
  person.send(Server.loads.mine()).loads.map(it => it.load)
}

pub fn first_load(person: TestClient) -> BookedLoad { copy loads_of(person)[0] }

// Someone's loads, each as in "Washer 1 10:00-10:40, Dryer 1 10:40-11:40".
pub fn booked(person: TestClient) -> List<Text> {
  loads_of(person).map(load => {
    drying = load.slot.dry.map(dry => ", {describe(dry)}") else ""
    "{describe(load.slot.wash)}{drying}"
  })
}

fn describe(run: ShownRun) -> Text {
  "{run.machine} {run.start.time.text().first_bytes(5)}-{run.end.time.text().first_bytes(5)}"
}

// Each wash, wait and drying that the screen shows.
pub fn steps(tab: BrowserTab) -> List<Text> { tab.texts(css(".steps > *")) }

pub fn news(person: TestClient) -> List<Text> {
  person.send(Server.notices.mine()).map(it => it.text)
}

// Why this person's one load says "Needs help", if it does.
pub fn why_stranded(person: TestClient) -> Text? {
  [only] = person.send(Server.loads.mine()).loads else panic("they should have just one load")
  only.why_stranded
}

// The person's one card, and the first row of the caretaker's list, give just these reasons.
pub fn expect_needs_help(admin: TestClient, person: TestClient, reasons: Str) {
  (tab, office) = (person.open_tab("/"), admin.open_tab("/schedule"))
  expect tab.texts(css("article h3")) == ["Needs help"] and tab.texts(css(".snags")) == [reasons]
  expect not tab.has_text(css("article"), "left") and tab.count(css("progress")) == 0
  expect tab.texts(css("article button")) == ["Give back"]
  expect office.texts(css(".day-loads li:first-child .snags")) == ["Needs help {reasons}"]
  tab.close()
  office.close()
}
