import tasks
import test_tabs { css }
import server/scenarios { TestClient, anonymous, kill, start, wait }
import ./account { joined }
import ./machines
import ./main { play }
import ./scenes {
  ann_has_load, at, book, booked, break_down, change_first_closure, change_machine, change_room,
  close, closing, confirming, expect_needs_help, first_load, from, listed_closures, midnight_on,
  news, on, open_laundry, painting_week, remove_first_closure, resident, why_stranded,
}

with scenarios

// ## Loads that haven't begun

test "plans go around a closure, to the minute, and still do after a restart" {
  play(() => {
    (admin, ann) = (open_laundry(), resident("ann"))
    (name, second, wash_only) = each(
      ("Dryer 1", "Washer 2 10:55-11:45, Dryer 1 12:00-13:00", "Washer 1 10:00-10:40"),
      ("the room", "Washer 1 12:00-12:40, Dryer 1 12:40-13:40", "Washer 1 12:00-12:40"),
    )
    close(admin, name, on(2, "10:00"), on(2, "12:00"))
    kill()
    start([])
    if each(true, false) {
      book(ann, from("08:20", [true, true], day: 2))
      expect booked(ann) == ["Washer 1 08:20-09:00, Dryer 1 09:00-10:00", second]
    } else {
      book(ann, from("10:00", [false], day: 2))
      expect booked(ann) == [wash_only]
    }
  })
}

fn three_days_of_loads() -> (TestClient, TestClient, TestClient, TestClient) {
  (admin, ann, bo, cy) = (open_laundry(), resident("ann"), resident("bo"), resident("cy"))
  book(ann, from("18:00", day: 2))
  book(bo, from("11:00", day: 3))
  book(cy, from("18:00", day: 4))
  (admin, ann, bo, cy)
}

test "a closure cancels or moves only the loads that are in it, once that's agreed to" {
  play(() => {
    (admin, ann, bo, cy) = three_days_of_loads()
    details = Details { start: on(1, "09:00"), end: on(3, "12:00"), reason: "New belt" }
    warning = "This cancels 1 load that can't be moved:\nann (4B), Tue, Mar 2 at 6:00 PM\n"
    expect admin.send(closing(admin, "Dryer 1", details, each("", "Yes"))) fails e
      and e.message == warning
    expect listed_closures(admin).is_empty() and booked(ann).size == 1 and news(bo).is_empty()

    admin.send(closing(admin, "Dryer 1", details, warning))
    why = "Dryer 1 is closed until Wed, Mar 3 at 12:00 PM (New belt)."
    expect booked(ann).is_empty()
    expect news(ann) == ["Your load on Tue, Mar 2 at 6:00 PM was canceled. {why}"]
    expect booked(bo) == ["Washer 2 11:00-11:50, Dryer 1 12:00-13:00"]
    expect news(bo) == [
      "{why} Your load on Wed, Mar 3 at 11:00 AM now has Washer 2 at 11:00 AM, and then Dryer 1 at 12:00 PM.",
    ]
    expect booked(cy) == ["Washer 1 18:00-18:40, Dryer 1 18:40-19:40"] and news(cy).is_empty()
  })
}

test "a later end puts a load off by 30 minutes at most, and an earlier one brings nothing back" {
  play(() => {
    (admin, ann, bo, cy) = three_days_of_loads()
    close(admin, "Dryer 1", on(1, "09:00"), on(3, "12:00"), "New belt", is_warned: true)
    expect change_first_closure(admin, it => it.end = on(3, "12:36")) fails e
      and e.message == "This cancels 1 load that can't be moved:\nbo (4B), Wed, Mar 3 at 11:00 AM\n"
    change_first_closure(admin, it => it.end = on(3, "12:35"))
    expect news(bo)[0].starts_with("Dryer 1 is closed until Wed, Mar 3 at 12:35 PM (New belt).")

    if each(true, false) {
      remove_first_closure(admin)
    } else {
      change_first_closure(admin, it => it.end = on(1, "09:30"))
    }

    expect booked(bo) == ["Washer 2 11:30-12:20, Dryer 1 12:35-13:35"] and booked(ann).is_empty()
    expect [ann, bo, cy].map(it => news(it).size) == [1, 2, 0]
    book(ann, from("18:00", day: 2))
    expect booked(ann) == ["Washer 1 18:00-18:40, Dryer 1 18:40-19:40"]
  })
}

test "a plan that's confirmed as the room is closed is either refused or warned of" {
  play(() => {
    (admin, ann) = (open_laundry(), resident("ann"))
    details = Details { start: on(2, "18:30"), end: on(2, "19:00"), reason: "Water off" }
    both = [confirming(ann, from("18:00", day: 2)), closing(admin, "the room", details)]
    (callers, order) = ([copy ann, copy admin], each("ann", "admin", "at once"))
    replies = match order {
      "ann" => [0, 1].map(i => callers[i].post_call(both[i]))
      "admin" => [1, 0].map(i => callers[i].post_call(both[i])).reversed()
      else => simulate(only: [], () => tasks.map_index(2, i => callers[i].post_call(both[i])))
    }

    if listed_closures(admin).is_empty() {
      expect order != "admin" and replies[0].status() == 200
      expect replies[1].contains("This cancels 1 load")
      expect booked(ann) == ["Washer 1 18:00-18:40, Dryer 1 18:40-19:40"]
    } else {
      expect order != "ann" and replies[1].status() == 200
      expect replies[0].contains("nothing was booked") and booked(ann).is_empty()
      book(ann, from("18:00", day: 2))
      expect booked(ann) == ["Washer 1 19:00-19:40, Dryer 1 19:40-20:40"]
    }
  })
}

// ## Loads that have begun

fn drying(person: TestClient) -> Text { booked(person)[0].replace("Washer 1 09:05-09:45, ", "") }

const vent = "This load runs into a closure of Dryer 1 (Vent)."

test "wet clothes wait for a closure to end, if that's within the longest wait" {
  play(() => {
    (admin, ann) = ann_has_load()
    wait(10m)
    close(admin, "Dryer 1", on(1, "09:30"), on(1, "10:00"))
    expect drying(ann) == "Dryer 1 10:00-11:00"
      and why_stranded(ann) is none
      and news(ann).size == 1
  })
}

test "a load that's stranded in a closure needs help until its cycle's end" with test_tabs {
  play(() => {
    (admin, ann) = ann_has_load()
    wait(10m)
    close(admin, "Dryer 1", on(1, "09:30"), on(1, "10:01"), is_warned: true)
    for later in [10m, 50m, 34m] {
      wait(later)
      expect_needs_help(admin, ann, vent)
    }

    expect news(ann) == [
      "Dryer 1 is closed from Mon, Mar 1 at 9:30 AM until Mon, Mar 1 at 10:01 AM (Vent). Your load has begun and couldn't be moved, so please ask the caretaker for help.",
    ]
  })
}

test "once its closure is removed, a stranded drying goes ahead, starts anew, or has what's left" {
  play(() => {
    (admin, ann) = ann_has_load()
    wait(10m)
    close(admin, "Dryer 1", on(1, "09:30"), on(1, "10:01"), is_warned: true)
    (later, times, ending) = each(
      (10m, "09:45-10:45", "can go ahead as booked."),
      (45m, "09:56-10:56", "and then Dryer 1 at 9:56 AM."),
      (50m, "09:45-10:45", "couldn't get a whole new cycle. 45 minutes are left on Dryer 1."),
    )
    wait(later)
    remove_first_closure(admin)
    expect drying(ann) == "Dryer 1 {times}" and why_stranded(ann) is none and news(ann).size == 2
    expect news(ann)[0].starts_with("The closure of Dryer 1 ") and news(ann)[0].ends_with(ending)
    expect news(ann)[0].contains("until Mon, Mar 1 at 10:01 AM (Vent) has been removed.")
  })
}

test "reopening the room gives a drying no new cycle, and from its start says what's left" {
  play(() => {
    (admin, ann) = ann_has_load()
    wait(10m)
    close(admin, "the room", on(1, "09:30"), on(1, "11:00"), is_warned: true)
    (later, ending) = each(
      (30m, "can go ahead as booked."),
      (34m, "can go ahead as booked."),
      (35m, "can go ahead. 60 minutes are left on Dryer 1."),
      (80m, "can go ahead. 15 minutes are left on Dryer 1."),
      (94m, "can go ahead. 1 minute is left on Dryer 1."),
    )
    wait(later)
    remove_first_closure(admin)
    expect drying(ann) == "Dryer 1 09:45-10:45" and why_stranded(ann) is none
    expect news(ann).size == 2 and news(ann)[0].ends_with(ending)
  })
}

test "a shorter closure gives a stranded drying another try, and a new reason only shows" {
  play(() => {
    (admin, ann) = ann_has_load()
    wait(10m)
    close(admin, "Dryer 1", on(1, "09:30"), on(1, "12:00"), "Smell", is_warned: true)
    wait(40m)
    change_first_closure(admin, it => (it.end, it.reason) = (on(1, "10:01"), "Vent"))
    expect why_stranded(ann) == vent and news(ann).size == 1
    change_first_closure(admin, it => it.end = on(1, "10:00"))
    expect drying(ann) == "Dryer 1 10:00-11:00"
      and why_stranded(ann) is none
      and news(ann).size == 2
  })
}

test "a longer closure only warns and tells again if it reaches another of the load's cycles" {
  play(() => {
    (admin, ann) = ann_has_load()
    wait(10m)
    close(admin, "the room", on(1, "09:30"), on(1, "09:40"), is_warned: true)
    change_first_closure(admin, it => it.end = on(1, "09:45"))
    expect news(ann).size == 1
    change_first_closure(admin, it => it.end = on(1, "11:00"), is_warned: true)
    expect news(ann).size == 2 and booked(ann) == ["Washer 1 09:05-09:45, Dryer 1 09:45-10:45"]
  })
}

test "a drying leaves a dryer that's closed now, but no other closure moves a running cycle" {
  play(() => {
    (admin, ann) = ann_has_load()
    wait(10m)
    admin.send(Server.machines.add(:dryer, "Dryer 2", 60))
    wait(38m)
    (name, start, end, is_running) = each(
      ("Dryer 1", "09:48", "12:00", false),
      ("Dryer 1", "09:49", "12:00", true),
      ("Dryer 1", "10:30", "12:00", true),
      ("the room", "09:48", "09:55", true),
    )
    close(admin, name, on(1, start), on(1, end), is_warned: is_running)
    expected = if is_running { "Dryer 1 09:45-10:45" } else { "Dryer 2 09:49-10:49" }
    expect drying(ann) == expected and news(ann).size == 1
    expect why_stranded(ann) == if is_running { some(vent.replace("Dryer 1", name)) } else { none }

    remove_first_closure(admin)
    expect drying(ann) == expected and why_stranded(ann) is none
    expect news(ann)[0].ends_with("can go ahead. 57 minutes are left on Dryer 1.") == is_running
  })
}

test "a wash in a closure stays where it is, and needs help only until its own end" {
  play(() => {
    (admin, ann) = ann_has_load()
    wait(10m)
    close(admin, "Washer 1", on(1, "09:10"), on(1, "09:15"), "Leak", is_warned: true)
    wait(34m)
    expect why_stranded(ann) == "This load runs into a closure of Washer 1 (Leak)."
    wait(1m)
    expect why_stranded(ann) is none
      and drying(ann) == "Dryer 1 09:45-10:45"
      and news(ann).size == 1
  })
}

test "a dryer is only back once it's neither closed nor out of order" {
  play(() => {
    (admin, ann) = ann_has_load()
    wait(10m)
    break_down(admin, "Dryer 1", is_warned: true)
    close(admin, "Dryer 1", on(1, "09:30"), on(1, "11:00"), is_warned: true)
    wait(55m)
    is_repaired_first = each(true, false)
    for is_repair in [is_repaired_first, not is_repaired_first] {
      expect why_stranded(ann) is not none and news(ann).size == 2
      if is_repair {
        change_machine(admin, "Dryer 1", it => it.is_out_of_order = false)
      } else {
        remove_first_closure(admin)
      }
    }

    expect why_stranded(ann) is none and news(ann)[0].ends_with("40 minutes are left on Dryer 1.")
  })
}

test "a repair ends the mark of a closure that has run out, but not of one that's to come" {
  play(() => {
    (admin, ann) = ann_has_load()
    wait(10m)
    break_down(admin, "Dryer 1", is_warned: true)
    (name, is_over) = (each("Dryer 1", "the room"), each(true, false))
    (start, end) = if is_over { ("09:50", "10:05") } else { ("10:30", "11:00") }
    close(admin, name, on(1, start), on(1, end), is_warned: true)
    wait(55m)
    change_machine(admin, "Dryer 1", it => it.is_out_of_order = false)
    if not is_over {
      expect why_stranded(ann) == vent.replace("Dryer 1", name) and news(ann).size == 2
      remove_first_closure(admin)
    }

    expect why_stranded(ann) is none and news(ann)[0].ends_with("40 minutes are left on Dryer 1.")
  })
}

// ## What a closure can be

test "a closure whose times are wrong is refused, whether it's new or changed" {
  play(() => {
    admin = open_laundry()
    close(admin, "Dryer 1", on(9, "10:00"), on(9, "12:00"))
    saved = listed_closures(admin)
    too_far = "It has to end at most 365 days after today."
    for (start, end, message) in [
      (on(2, "10:00"), on(2, "10:00"), "It has to end after it starts."),
      (midnight_on("2027-02-28"), on(2, "10:00"), "It can't start before today."),
      (on(1, "07:00"), on(1, "08:00"), "Its end has already passed."),
      (on(1, "07:00"), on(1, "09:00"), "Its end has already passed."),
      (on(1, "10:00"), midnight_on("0001-01-01"), "Its end has already passed."),
      (on(1, "10:00"), midnight_on("2028-03-01"), too_far),
      (midnight_on("9999-12-31"), on(2, "10:00"), too_far),
    ] {
      expect close(admin, "the room", start, end) fails e and e.message == message
      expect change_first_closure(admin, it => (it.start, it.end) = (start, end)) fails e
        and e.message == message
    }

    expect listed_closures(admin) == saved
  })
}

expect ClosureReason.of(" ") is none and ClosureReason.of("é".repeat(101)) is none
expect ClosureReason.of("é".repeat(100)) is not none

test "closures are listed in order of start until they run out, and none starts in the past" {
  play(() => {
    admin = open_laundry()
    last_minute = Reading { ..midnight_on("2028-02-29"), time: at("23:59") }
    close(admin, "Washer 1", on(1, "10:00"), on(1, "11:00"), "Second")
    close(admin, "the room", on(1, "10:30"), last_minute, "Third")
    close(admin, "Dryer 1", on(1, "08:00"), on(1, "12:00"), "First")
    expect listed_closures(admin).map(it => it.details.reason[..]) == ["First", "Second", "Third"]
    expect listed_closures(admin)[0].details.start == on(1, "09:00")

    second = copy listed_closures(admin)[1]
    wait(2h)
    expect listed_closures(admin).map(it => it.details.reason[..]) == ["First", "Third"]
    longer = Edit.of(second.details, Details { ..second.details, end: on(1, "12:00") })
    expect admin.send(Server.closures.update(second.id, "", longer)) fails e
      and e.message == "That closure is already over."
    expect admin.send(Server.closures.remove(Seen.of(second))) fails e
      and e.message == "That closure is already over."
  })
}

test "a start can be changed until it has passed, and the rest can be afterward too" {
  play(() => {
    admin = open_laundry()
    close(admin, "Dryer 1", on(1, "10:00"), on(3, "12:00"))
    change_first_closure(admin, it => it.start = on(1, "08:00"))
    for later in [0h, 24h] {
      wait(later)
      expect change_first_closure(admin, it => it.start = on(2, "11:00")) fails e
        and e.message == "It has begun, so its start can't be changed."
    }

    change_first_closure(admin, it => (it.end, it.reason) = (on(4, "08:00"), "Late part"))
    expect listed_closures(admin).map(it => it.details)
      == [Details { start: on(1, "09:00"), end: on(4, "08:00"), reason: "Late part" }]
  })
}

test "a closure keeps its instants in a new time zone, and a screen from before can't undo that" {
  play(() => {
    admin = open_laundry()
    close(admin, "the room", on(2, "10:00"), on(2, "12:00"))
    saved = copy listed_closures(admin)[0]
    change_room(admin, it => it.zone = "Europe/Berlin")
    expect listed_closures(admin).map(it => (it.span, it.details.start))
      == [(saved.span, on(2, "11:00"))]
    change = Edit.of(saved.details, Details { ..saved.details, reason: "Floor" })
    expect admin.send(Server.closures.update(saved.id, "", change)) fails e
      and e.code == "changed_elsewhere"
    expect admin.send(Server.closures.remove(Seen.of(saved))) fails e
      and e.code == "changed_elsewhere"
  })
}

test "a new reason leaves alone the times that the clock shows twice" {
  clock = WallClock.in_zone("Europe/Berlin") else panic("it's a zone")
  night = clock.whole_day(midnight_on("2027-10-31").day).start  // They go back 180 minutes later.
  saved = Closure { machine_id: none, start: night + 190, end: night + 230, reason: "Old" }
  wanted = Details { ..details_of(clock, saved), reason: "New" }
  expect with_details(saved, clock, night, wanted) == Closure { ..saved, reason: "New" }
}

test "a resident can't add, change or remove a closure" {
  play(() => {
    (admin, ann) = (open_laundry(), resident("ann"))
    close(admin, "Dryer 1", on(2, "10:00"), on(2, "12:00"))
    saved = copy listed_closures(admin)[0]
    change = Edit.of(saved.details, Details { ..saved.details, reason: "Mine" })
    expect ann.send(closing(admin, "the room", saved.details)) fails e and e.kind is :forbidden
    expect ann.send(Server.closures.update(saved.id, "", change)) fails e and e.kind is :forbidden
    expect ann.send(Server.closures.remove(Seen.of(saved))) fails e and e.kind is :forbidden
    expect listed_closures(admin) == [saved]
  })
}

test "a machine's closures are removed with it, even those that are over" {
  play(() => {
    admin = open_laundry()
    close(admin, "Dryer 1", on(1, "09:00"), on(1, "09:30"))
    for name in ["Dryer 1", "Washer 1", "the room"] {
      close(admin, name, on(2, "10:00"), on(2, "12:00"))
    }

    wait(1h)
    (dryer, details) =
      (copy admin.send(Server.machines.list())[2], copy listed_closures(admin)[0].details)
    admin.send(Server.machines.remove(Seen.of(dryer)))
    expect listed_closures(admin).map(it => it.machine_name else "") == ["Washer 1", ""]
    expect admin.send(Server.closures.add("", dryer.id, details)) fails e
      and e.message == "That machine has been removed."
  })
}

// ## What residents see

test "the first screen and the booking screen list the closures that could affect a booking"
    with test_tabs {
  play(() => {
    (admin, ann) = painting_week()
    close(admin, "Dryer 1", on(15, "23:59"), on(20, "12:00"), "Last day")
    close(admin, "Dryer 1", on(16, "00:00"), on(20, "12:00"), "Too late")
    close(admin, "the room", midnight_on("2027-12-24"), midnight_on("2027-12-27"), "Holidays")
    expect listed_closures(admin).size == 6
    expected: List<Text> = [
      "Washer 2: Descaling Monday, Mar 1, 2:00 PM – 3:00 PM",
      "The whole room: Painting Tuesday, Mar 2, 12:00 AM – Thursday, Mar 4, 12:00 AM",
      "The whole room: Floor Wednesday, Mar 3, 8:00 PM – Thursday, Mar 4, 9:00 AM",
      "Dryer 1: Last day Monday, Mar 15, 11:59 PM – Saturday, Mar 20, 12:00 PM",
    ]
    address = each("/", "/book")
    for (later, first) in [(0m, 0), (359m, 0), (1m, 1)] {
      wait(later)
      tab = ann.open_tab(address)
      expect tab.texts(css(".closure-summary")) == expected[first..]
      tab.close()
    }

    expect news(ann).is_empty()
  })
}

test "where closures overlap, removing one frees only the time that the other doesn't cover" {
  play(() => {
    (admin, ann) = painting_week()
    (is_removed, is_tuesday) = (each(true, false), each(true, false))
    if is_removed {
      admin.send(Server.closures.remove(Seen.of(listed_closures(admin)[1])))
    }

    book(ann, if is_tuesday { from("10:00", day: 2) } else { from("19:00", day: 3) })
    wash = copy first_load(ann).slot.wash
    expect wash.machine == "Washer 1"
    expect wash.start == if is_removed and is_tuesday { on(2, "10:00") } else { on(4, "09:00") }
  })
}

test "visitors and people who are waiting to be let in see no closure" {
  play(() => {
    _ = painting_week()
    stranger = joined("mal")
    expect stranger.send(Server.closures.upcoming()) fails e and e.kind is :forbidden
    expect stranger.send(Server.closures.list()) fails e and e.kind is :forbidden
    expect anonymous().send(Server.closures.upcoming()) fails e and e.kind is :signed_out
  })
}

// ## The caretaker's screen

test "a caretaker adds a closure, agrees to its warning, changes its end and removes it"
    with test_tabs {
  play(() => {
    (admin, ann, bo, _) = three_days_of_loads()
    tab = admin.open_tab("/machines")
    tab.click("Edit Dryer 1")
    expect tab.has_text(css("dialog"), "This has no end.")
    tab.click("add a closure")
    expect tab.is_visible("No closure is on or still to come.")

    tab.click("Add a closure")
    expect tab.value("Start day") == "2027-03-01" and tab.value("Start time") == "09:00"
    tab.type("What to close", "Dryer 1")
    tab.type("End day", "2027-03-03")
    tab.type("End time", "12:00")
    tab.type("Reason", " ")
    tab.click("Save")
    expect tab.is_visible("Give a reason of up to 100 characters.")
    tab.type("Reason", "New belt")
    tab.click("Save")
    expect tab.texts(css(".note"))
      == ["This cancels 1 load that can't be moved: ann (4B), Tue, Mar 2 at 6:00 PM"]
    expect listed_closures(admin).is_empty()
    tab.click("Save anyway")
    times = "Monday, Mar 1, 9:00 AM – Wednesday, Mar 3, 12:00 PM"
    expect tab.texts(css(".closure-summary")) == ["Dryer 1: New belt {times}"]
    expect booked(ann).is_empty()

    tab.click("Edit Dryer 1: New belt, {times}")
    expect tab.is_disabled("Start day") and tab.is_disabled("Start time")
    tab.type("End time", "12:36")
    tab.click("Save")
    expect tab.has_text(css(".note"), "bo (4B)")
    tab.type("End time", "12:35")
    tab.click("Save")
    expect booked(bo) == ["Washer 2 11:30-12:20, Dryer 1 12:35-13:35"]

    tab.click("Remove Dryer 1: New belt, Monday, Mar 1, 9:00 AM – Wednesday, Mar 3, 12:35 PM")
    tab.click("Remove it")
    expect tab.is_visible("No closure is on or still to come.")
  })
}

test "the form is on the room's clock, and locks a start that passes while it's open"
    with test_tabs {
  play(() => {
    admin = open_laundry()
    change_room(admin, it => it.zone = "Asia/Tokyo")  // It's 18:00 there.
    tab = admin.open_tab("/closures")
    tab.click("Add a closure")
    expect tab.value("Start time") == "18:00"
    tab.type("Start time", "18:05")
    tab.type("End time", "18:05")
    tab.type("Reason", "Floor")
    tab.click("Save")
    expect tab.is_visible("It has to end after it starts.")
    tab.type("End time", "19:00")
    tab.click("Save")

    tab.click("Edit The whole room: Floor, Monday, Mar 1, 6:05 PM – 7:00 PM")
    tab.type("Start time", "18:30")
    tab.type("End day", "2028-01-03")
    wait(7m)
    tab.click("Save")
    expect tab.texts(css(".closure-summary"))
      == ["The whole room: Floor Monday, Mar 1, 6:05 PM – Monday, Jan 3, 2028, 7:00 PM"]
  })
}
