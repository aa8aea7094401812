import tasks
import test_tabs { css }
import server/scenarios { TestClient, anonymous, becomes_true, kill, start, wait }
import ./account { joined, signed_in }
import ./machine { Machine }
import ./machines
import ./main { play }
import ./scenes {
  at, book, booked, change_room, close, confirming, every_day, first_load, from, march, on,
  open_laundry, resident, steps,
}
import ./wall_clock { days_after }

with scenarios

// Also checks that a caller who confirms anyway is told the same.
fn refusal(person: TestClient, request: Request) -> Text {
  :refusal(reason) = person.send(Server.booking.offer(request)) else panic("there's a plan")
  no_slots = List<ShownSlot>()
  expect person.send(Server.booking.confirm(request, Seen.of(no_slots))) fails e
    and e.message == reason
  reason
}

test "each load in turn gets the earliest run, and is still booked after a restart" {
  play(() => {
    (_, ann) = (open_laundry(), resident("ann"))
    book(ann, from("10:00", [true, true, false]))
    kill()
    start([])
    expect booked(ann) == [
      "Washer 1 10:00-10:40, Dryer 1 10:40-11:40",
      "Washer 2 10:35-11:25, Dryer 1 11:40-12:40",
      "Washer 1 10:40-11:20",
    ]
  })
}

test "someone whose dryer has just been taken gets no wash either" {
  play(() => {
    (_, ann, bo) = (open_laundry(), resident("ann"), resident("bo"))
    stale = confirming(bo, from("10:40"))
    book(ann, from("10:00"))
    expect bo.send(stale) fails e and e.message.contains("nothing was booked")
    expect booked(bo).is_empty()
    book(bo, from("10:40"))
    expect booked(bo) == ["Washer 2 10:40-11:30, Dryer 1 11:40-12:40"]
  })
}

test "four neighbors confirm the same plan at once, and exactly one gets it" {
  play(() => {
    _ = open_laundry()
    neighbors = ["ann", "bo", "cy", "di"].map(name => resident(name))
    same_plan = confirming(neighbors[0], from("10:00", [true, true]))
    simulate(only: [], () => {
      replies = tasks.map_index(4, i => neighbors[i].post_call(same_plan))
      expect replies.count(reply => reply.status() == 200) == 1
    })

    expect neighbors.map(it => booked(it).size).sorted() == [0, 0, 0, 2]
  })
}

test "two neighbors with different washers want the same dryer at once, and one gets nothing" {
  play(() => {
    (_, neighbors) = (open_laundry(), [resident("ann"), resident("bo")])
    plans = [confirming(neighbors[0], from("10:00")), confirming(neighbors[1], from("10:40"))]
    replies = simulate(only: [], () => tasks.map_index(2, i => neighbors[i].post_call(plans[i])))
    winner = if replies[0].status() == 200 { 0 } else { 1 }
    expected = [
      "Washer 1 10:00-10:40, Dryer 1 10:40-11:40",
      "Washer 1 10:40-11:20, Dryer 1 11:20-12:20",
    ]
    expect replies[winner].status() == 200 and booked(neighbors[winner]) == [expected[winner]]
    expect replies[1 - winner].contains("nothing was booked")
    expect booked(neighbors[1 - winner]).is_empty()
  })
}

test "someone who confirms in two tabs at once doesn't get past the limit" {
  play(() => {
    (admin, ann) = (open_laundry(), resident("ann"))
    change_room(admin, it => it.load_limit = 3)
    plans = ["10:00", "16:00"].map(it => confirming(ann, from(it, [true, false])))
    replies = simulate(only: [], () => tasks.map_index(2, i => ann.post_call(plans[i])))
    expect replies.count(reply => reply.status() == 200) == 1
    expect replies.count(reply => reply.contains("You can have 3 loads")) == 1
    expect booked(ann).size == 2
  })
}

test "a plan is saved whole and once, even if the server crashes or its disk fails" {
  play(() => {
    (_, ann) = (open_laundry(), resident("ann"))
    call = confirming(ann, from("10:00", [true, true], day: 2))
    same_try = ann.with_header("idempotency-key", "first-plan")
    _ = simulate(() => same_try.post_call(call))
    expect booked(ann).size is 0 | 2
    same_try.send(call)
    expect booked(ann).size == 2
  })
}

test "nothing is booked in the past, by the room's own clock" {
  play(() => {
    (admin, ann) = (open_laundry(), resident("ann"))
    change_room(admin, it => it.zone = "Asia/Tokyo")  // It's 18:00 there.
    stale = confirming(ann, from("12:00"))
    wait(6m)
    expect ann.send(stale) fails e and e.message.contains("nothing was booked")
    book(ann, from("12:00", [false]))
    expect booked(ann) == ["Washer 1 18:10-18:50"]
    wait(6h)
    expect refusal(ann, from("12:00")) == "That day has already passed."
  })
}

test "a load that can't be dried before closing goes to the next open day" {
  play(() => {
    (admin, ann) = (open_laundry(), resident("ann"))
    change_room(admin, it => it.week[1].is_open = false)
    book(ann, from("20:21"))
    expect booked(ann) == ["Washer 1 07:00-07:40, Dryer 1 07:40-08:40"]
    expect first_load(ann).slot.wash.start.day == march(3)
  })
}

test "a request that can't be met is explained" {
  play(() => {
    (admin, ann) = (signed_in("admin"), resident("ann"))
    expect refusal(ann, from("10:00")) == "No washer is working at the moment."
    admin.send(Server.machines.add(:washer, "Washer", 40))
    expect refusal(ann, from("10:00", [false, true])).starts_with("No dryer is working")
    expect refusal(ann, from("10:00", day: 16)) == "You can book up to 14 days ahead."
    expect refusal(ann, from("21:21", [false], day: 15)).starts_with("Nothing is free")
    expect refusal(ann, from("21:20", [false, false], day: 15))
      .starts_with("There's only room for 1 load.")
  })
}

// Returns Ann. The last day that she can book is March 15.
fn resident_of_a_late_room() -> TestClient {
  change_room(open_laundry(), it => it.week = every_day("08:00", "02:00"))
  resident("ann")
}

test "a load on the last day can be dried after midnight" {
  play(() => {
    ann = resident_of_a_late_room()
    book(ann, from("23:00", day: 15))
    expect booked(ann) == ["Washer 1 23:00-23:40, Dryer 1 23:40-00:40"]
    expect first_load(ann).slot.wash.start.day == march(15)
  })
}

test "on the last day, each wash has to start before midnight" {
  play(() => {
    (ann, basket) = (resident_of_a_late_room(), List.filled(3, false))
    expect refusal(ann, from("23:20", basket, day: 15))
      == "There's only room for 2 loads. Try fewer, or an earlier start."
    book(ann, from("23:19", basket, day: 15))
    expect booked(ann) == ["Washer 1 23:19-23:59", "Washer 2 23:19-00:09", "Washer 1 23:59-00:39"]
  })
}

test "every screen gains a day that can be booked at the room's midnight" with test_tabs {
  play(() => {
    (admin, ann) = (open_laundry(), resident("ann"))
    change_room(admin, it => it.zone = "Asia/Tokyo")  // It's 18:00 there.
    close(admin, "Dryer 1", on(16, "12:00"), on(16, "13:00"))
    wait(5h + 59m)
    expect refusal(ann, from("10:00", day: 16)) == "You can book up to 14 days ahead."
    for (later, last_day, is_bookable) in [
      (0m, "Monday, Mar 15", false),
      (1m, "Tuesday, Mar 16", true),
    ] {
      wait(later)
      tab = ann.open_tab("/book")
      expect tab.texts(css("option")).last() == last_day
      tab.visit("/schedule?day=2027-03-16")
      expect tab.is_visible("Book on this day") == is_bookable
      tab.visit("/")
      expect tab.count(css(".closure-summary")) == if is_bookable { 1 } else { 0 }
      tab.close()
    }

    book(ann, from("10:00", day: 16))
    expect booked(ann) == ["Washer 1 10:00-10:40, Dryer 1 10:40-11:40"]
    expect first_load(ann).slot.wash.start.day == march(16)
  })
}

type Evening = Int where 0 <= it < 240

// The cycles and the wait can be as long as they're ever allowed to be.
test "the last day offers what any other would, for as long as the washes start on it" (
  washer: CycleMinutes,
  dryer: CycleMinutes,
  longest_wait: WaitMinutes,
  before_midnight: Evening,
  needs_drying: [Bool; 3],
) {
  for closes in ["00:00", "00:30", "02:00", "07:00", "08:00"] {
    var db = State {}
    (db.room.week, db.room.longest_wait) = (every_day("08:00", closes), longest_wait)
    for id in ["a", "b"] {
      db.machines.put(id, Machine { id, kind: :washer, name: id, minutes: washer })
    }

    db.machines.put("c", Machine { id: "c", kind: :dryer, name: "c", minutes: dryer })

    // Minute 0 begins today, so tomorrow ends at 2880.
    asked = db.room.clock().read(2879 - before_midnight)
    request = Request { needs_drying: needs_drying[..], day: asked.day, time: asked.time }
    on_other_days = earliest_slots(db, allowed_starts(db, 0, request), needs_drying)
    db.room.days_ahead = 1
    expect earliest_slots(db, allowed_starts(db, 0, request), needs_drying)
      == on_other_days[..on_other_days.find_where(it => 2880 <= it.start()) else on_other_days.size]
  }
}

test "a load counts toward its owner's limit until it's done" {
  play(() => {
    (admin, ann, bo) = (open_laundry(), resident("ann"), resident("bo"))
    change_room(admin, it => it.load_limit = 2)
    book(ann, from("09:10", [false]))
    book(bo, from("15:00", [false, false]))
    expect refusal(ann, from("12:00", [false, false])).starts_with("You can have 2 loads booked")
    wait(50m)
    book(ann, from("12:00", [false, false]))
  })
}

test "a stranger gets no plan, and can't confirm one" {
  play(() => {
    (admin, stranger) = (open_laundry(), joined("mal"))
    call = confirming(admin, from("10:00"))
    expect stranger.send(Server.booking.choices()) fails e and e.kind is :forbidden
    expect stranger.send(Server.booking.offer(from("10:00"))) fails e and e.kind is :forbidden
    expect stranger.send(call) fails e and e.kind is :forbidden
    expect anonymous().send(call) fails e and e.kind is :signed_out
  })
}

// ## The night when the clocks go back

// Waits until 1:30 AM on April 4 in Sydney, whose clocks go back from 3:00 to 2:00 that night.
fn resident_on_the_long_night() -> TestClient {
  change_room(open_laundry(), it => {
    it.zone = "Australia/Sydney"
    it.week = every_day("00:00", "00:00")
  })

  kill()
  wait(24h * 33 + 5h + 30m)
  start([])
  resident("ann")
}

fn that_night(from_time: Str, needs_drying: List<Bool>) -> Request {
  Request { needs_drying, day: days_after(march(31), 4), time: at(from_time) }
}

test "cycles and waits keep their lengths while the clocks go back" with test_tabs {
  play(() => {
    ann = resident_on_the_long_night()
    book(ann, that_night("02:30", [true, true]))
    expect booked(ann)
      == ["Washer 1 02:30-02:10, Dryer 1 02:10-03:10", "Washer 2 02:05-02:55, Dryer 1 03:10-04:10"]

    tab = ann.open_tab("/schedule")
    expect tab.texts(css(".hours small"))[1..5] == ["1:00 AM", "2:00 AM", "2:00 AM", "3:00 AM"]
    expect tab.count(css(".hours small")) == 25
  })
}

test "a time that the clock is about to show again isn't taken to have passed" {
  play(() => {
    ann = resident_on_the_long_night()
    (later, expected) = each(
      (80m, "Washer 1 02:55-02:35"),   // It's 2:50 for the first time.
      (100m, "Washer 1 02:45-03:25"),  // It's 2:10 for the second time.
      (140m, "Washer 1 02:55-03:35"),  // It's 2:50 for the second time.
    )
    wait(later)
    book(ann, that_night("02:45", [false]))
    expect booked(ann) == [expected]
  })
}

// ## Through the page

test "the first booking in README.md goes as it says" with test_tabs {
  play(() => {
    tab = signed_in("admin").open_tab("/")
    tab.click("Machines")
    for (kind, minutes) in [("washer", "40"), ("dryer", "60")] {
      tab.click("Add a {kind}")
      tab.type("Cycle length in minutes", minutes)
      tab.click("Add")
    }

    tab.click("Book")
    tab.click("One load more")
    tab.type("Day", "Tomorrow")
    tab.type("Not before", "10:00")
    tab.click("Confirm this plan")
    expect tab.texts(css("h1, .my-loads h2")) == ["My loads", "Tomorrow"]
    expect steps(tab) == [
      "Washer 1 10:00 AM – 10:40 AM", "No wait", "Dryer 1 10:40 AM – 11:40 AM",
      "Washer 1 10:45 AM – 11:25 AM", "15 min wait", "Dryer 1 11:40 AM – 12:40 PM",
    ]
  })
}

test "the plan follows the form, and confirming books what it shows" with test_tabs {
  play(() => {
    (admin, ann) = (open_laundry(), resident("ann"))
    change_room(admin, it => it.load_limit = 3)
    tab = ann.open_tab("/book")
    expect tab.texts(css(".stats dd")) == ["9:05 AM", "Today", "10:45 AM", "Today"]

    for _ in 0..2 { tab.click("One load more") }
    tab.click("Load 3 needs drying")
    tab.type("Day", "Wednesday, Mar 3")
    tab.click("6:00 PM")
    expect tab.is_disabled("One load more")
    expect tab.texts(css(".stats dd"))
      == ["6:00 PM", "Wednesday, Mar 3", "8:40 PM", "Wednesday, Mar 3"]
    expect steps(tab) == [
      "Washer 1 6:00 PM – 6:40 PM", "No wait", "Dryer 1 6:40 PM – 7:40 PM",
      "Washer 2 6:35 PM – 7:25 PM", "15 min wait", "Dryer 1 7:40 PM – 8:40 PM",
      "Washer 1 6:40 PM – 7:20 PM", "Wash only",
    ]

    tab.click("Confirm this plan")
    expect tab.address() == "/" and tab.is_visible("You've booked 3 loads.")
    expect booked(ann)[1] == "Washer 2 18:35-19:25, Dryer 1 19:40-20:40"
  })
}

test "the plan says which loads go on to another day, or why there's none" with test_tabs {
  play(() => {
    (_, tab) = (open_laundry(), resident("ann").open_tab("/book"))
    tab.click("One load more")
    tab.type("Not before", "20:00")
    expect tab.texts(css(".plan .badge")) == ["Tomorrow: nothing fits sooner"]
    expect tab.texts(css(".stats dd")) == ["8:00 PM", "Today", "8:40 AM", "Tomorrow"]
    tab.type("Day", "Monday, Mar 15")
    expect tab.is_visible("There's only room for 1 load. Try fewer, or an earlier start.")
    expect tab.is_disabled("Confirm this plan")
  })
}

test "the first wash is a later load's, if that needn't wait for a dryer" with test_tabs {
  play(() => {
    book(open_laundry(), from("09:00"))
    tab = resident("ann").open_tab("/book")
    tab.click("One load more")
    tab.click("Load 2 needs drying")
    expect steps(tab)[0] == "Washer 2 9:40 AM – 10:30 AM"
    tab.type("Not before", "09:45")
    book(resident("bo"), from("09:00"))
    expect becomes_true(5s, () => steps(tab)[0] == "Washer 2 10:40 AM – 11:30 AM")
    expect tab.texts(css(".stats dd")) == ["9:45 AM", "Today", "12:45 PM", "Today"]
  })
}

test "a resident who is overtaken is told so, and can confirm the next plan" with test_tabs {
  play(() => {
    (_, ann, bo) = (open_laundry(), resident("ann"), resident("bo"))
    tab = bo.open_tab("/book")
    tab.type("Not before", "10:00")
    tab.set_network(:late_request(1s))
    tab.click("Confirm this plan")
    book(ann, from("10:00"))
    expect becomes_true(5s, () => tab.has_text(css("body"), "nothing was booked"))
    expect booked(bo).is_empty() and steps(tab)[0] == "Washer 2 10:35 AM – 11:25 AM"
    wait(2s)
    tab.click("Confirm this plan")
    expect booked(bo) == ["Washer 2 10:35-11:25, Dryer 1 11:40-12:40"]
  })
}

test "a plan that changed while it was on the screen takes a second press" with test_tabs {
  play(() => {
    (_, ann, bo) = (open_laundry(), resident("ann"), resident("bo"))
    tab = bo.open_tab("/book")
    book(ann, from("09:00"))
    wait(5s)
    tab.click("Confirm this plan")
    expect booked(bo).is_empty() and tab.has_text(css("body"), "has changed")
    wait(2s)
    tab.click("Confirm this plan")
    expect booked(bo).size == 1
  })
}

test "a plan is booked once, whatever the network does" with test_tabs {
  play(() => {
    (_, ann) = (open_laundry(), resident("ann"))
    tab = ann.open_tab("/book")
    tab.set_network(each(:lost_request(1), :lost_reply(1), :repeat(5s)))
    tab.click("Confirm this plan")
    wait(20s)
    expect booked(ann).size == 1 and tab.address() == "/"
  })
}
