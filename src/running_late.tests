import tasks
import test_tabs { BrowserTab, css }
import server/scenarios { TestClient, anonymous, kill, start, wait }
import ./account { joined }
import ./machines
import ./main { play }
import ./people { invited }
import ./scenes {
  ann_has_load, book, booked, break_down, change_machine, change_room, choosing, close, confirming,
  every_day, from, news, on, open_laundry, outlook, remove_first_closure, resident, steps,
}

with scenarios

// ## Helpers

fn choose(person: TestClient, delay: Delay) { person.send(choosing(person, delay)) }

fn expect_refused(person: TestClient, delay: Delay, why: Str) {
  before = booked(person)
  expect choose(person, delay) fails e
    and e.message == "This load can't be put off by {delay} minutes, since {why}."
  expect booked(person) == before
}

const evening = "Washer 1 18:00-18:40, Dryer 1 18:40-19:40"
const evening_plus_10 = "Washer 1 18:10-18:50, Dryer 1 18:50-19:50"

// ## Before the wash

test "a load is put off by exactly that much each time, and frees what it leaves behind" {
  play(() => {
    ((_, ann), bo) = (ann_has_load("18:00"), resident("bo"))
    choose(ann, 20)
    expect booked(ann) == ["Washer 1 18:20-19:00, Dryer 1 19:00-20:00"]
    choose(ann, 10)
    expect booked(ann) == ["Washer 1 18:30-19:10, Dryer 1 19:10-20:10"] and news(ann).is_empty()
    book(bo, from("17:50", [false]))
    expect booked(bo) == ["Washer 1 17:50-18:30"]
  })
}

expect [-10, 0, 5, 10, 15, 20, 30, 40].filter(it => Delay.of(it) is not none) == [10, 20, 30]

test "a drying takes the first listed dryer that's free, bumps nobody, and then keeps it" {
  play(() => {
    ((admin, ann), bo) = (ann_has_load("18:00"), resident("bo"))
    book(bo, from("19:00"))
    expect_refused(ann, 10, "no dryer is free for a whole cycle from 6:50 PM")
    admin.send(Server.machines.add(:dryer, "Dryer 2", 45))
    admin.send(Server.machines.add(:dryer, "A quick dryer", 30))
    choose(ann, 10)
    expect booked(ann) == ["Washer 1 18:10-18:50, Dryer 2 18:50-19:35"]
    expect booked(bo) == ["Washer 1 19:00-19:40, Dryer 1 19:40-20:40"] and news(bo).is_empty()

    bo.send(Server.loads.give_back(Seen.of(scenes.first_load(bo))))
    choose(ann, 10)
    expect booked(ann) == ["Washer 1 18:20-19:00, Dryer 2 19:00-19:45"]
  })
}

test "a wash-only load takes a whole cycle of another washer, and can't be put off once it starts" {
  play(() => {
    (_, ann, bo) = (open_laundry(), resident("ann"), resident("bo"))
    book(ann, from("18:00", [false]))
    book(bo, from("18:40", [false]))
    choose(ann, 30)
    expect booked(ann) == ["Washer 2 18:30-19:20"] and booked(bo) == ["Washer 1 18:40-19:20"]
    wait(9h + 29m)
    too_late = choosing(ann, 10)
    wait(1m)
    expect outlook(ann) is none
      and ann.send(too_late) fails e
      and e.message == "This load can't be put off, since its last cycle has started."
  })
}

test "another washer will only do if it ends by the drying's start, and within the longest wait" {
  play(() => {
    ((admin, ann), bo) = (ann_has_load("18:00"), resident("bo"))
    book(bo, from("18:40", [false]))
    admin.send(Server.machines.add(:washer, "Too slow", 41))
    admin.send(Server.machines.add(:washer, "Too quick", 24))
    expect_refused(ann, 10, "no washer that's free then would end just before its drying")
    (minutes, end) = each((25, "18:35"), (40, "18:50"))
    admin.send(Server.machines.add(:washer, "Washer 3", minutes))
    admin.send(Server.machines.add(:washer, "Listed last", 30))
    choose(ann, 10)
    expect booked(ann) == ["Washer 3 18:10-{end}, Dryer 1 18:50-19:50"]
  })
}

test "a load isn't put off onto a washer that's out of order" {
  play(() => {
    (admin, ann) = (open_laundry(), resident("ann"))
    break_down(admin, "Washer 2")
    book(ann, from("18:00", [false, false]))
    expect_refused(ann, 10, "no washer is free for a whole cycle from 6:10 PM")
  })
}

test "a load can be put off until closing time, but not past it or into a closure" {
  play(() => {
    (admin, ann) = ann_has_load("20:10")
    expect_refused(ann, 20, "the room closes before it would be done")
    if each(true, false) {
      close(admin, "Dryer 1", on(1, "21:50"), on(1, "22:00"))
      expect_refused(ann, 10, "it would run into a closure of Dryer 1 (Vent)")
    } else {
      choose(ann, 10)
      expect booked(ann) == ["Washer 1 20:20-21:00, Dryer 1 21:00-22:00"]
    }
  })
}

test "the limits on loads and on days don't stop a load from being put off" {
  play(() => {
    (admin, ann) = (open_laundry(), resident("ann"))
    change_room(admin, it => it.week = every_day("00:00", "00:00"))
    book(ann, from("23:10", [false, false], day: 2))
    change_room(admin, it => (it.load_limit, it.days_ahead) = (1, 1))
    choose(ann, 30)
    expect booked(ann) == ["Washer 2 23:10-00:00", "Washer 1 23:40-00:20"]
  })
}

// ## Once the wash has started

test "from the wash's start until the drying's, the drying alone is put off" {
  play(() => {
    (_, ann) = ann_has_load()
    wait(each(5m, 30m, 44m))
    expect_refused(ann, 20, "wet clothes can't wait more than 15 minutes for their dryer")
    choose(ann, 10)
    expect booked(ann) == ["Washer 1 09:05-09:45, Dryer 1 09:55-10:55"] and news(ann).is_empty()
  })
}

test "wet clothes can be put off again, up to the longest wait" {
  play(() => {
    (admin, ann) = ann_has_load()
    change_room(admin, it => it.longest_wait = 30)
    wait(30m)
    choose(ann, 10)
    wait(24m)
    choose(ann, 20)
    expect booked(ann) == ["Washer 1 09:05-09:45, Dryer 1 10:15-11:15"]
    expect_refused(ann, 10, "wet clothes can't wait more than 30 minutes for their dryer")
  })
}

test "a load can't be put off once its drying has started" {
  play(() => {
    (_, ann) = ann_has_load()
    wait(44m)
    too_late = choosing(ann, 10)
    wait(1m)
    expect outlook(ann) is none
      and ann.send(too_late) fails e
      and e.message == "This load can't be put off, since its last cycle has started."
    expect booked(ann) == ["Washer 1 09:05-09:45, Dryer 1 09:45-10:45"]
  })
}

test "a load can't be put off while it needs help, even if that would clear it" {
  play(() => {
    (admin, ann) = ann_has_load()
    wait(10m)
    request = choosing(ann, 10)
    close(admin, "the room", on(1, "09:30"), on(1, each("11:00", "09:35")), is_warned: true)
    expect outlook(ann) is none
      and ann.send(request) fails e
      and e.message == "This load can't be put off, since it needs the caretaker's help."
    remove_first_closure(admin)
    choose(ann, 10)
    expect booked(ann) == ["Washer 1 09:05-09:45, Dryer 1 09:55-10:55"]
  })
}

// ## When a caretaker then moves the drying

test "a drying that was put off moves to the start that was chosen, or else as near as it can" {
  play(() => {
    (admin, ann) = ann_has_load()
    admin.send(Server.machines.add(:dryer, "Dryer 2", 60))
    (is_put_off, is_closed, drying) =
      each((true, false, "09:55-10:55"), (true, true, "09:50-10:50"), (false, true, "09:45-10:45"))
    if is_closed { close(admin, "Dryer 2", on(1, "10:50"), on(1, "12:00")) }
    wait(30m)
    if is_put_off { choose(ann, 10) }
    kill()
    start([])
    break_down(admin, "Dryer 1")
    expect booked(ann) == ["Washer 1 09:05-09:45, Dryer 2 {drying}"]
  })
}

test "the chosen start counts for every later move" {
  play(() => {
    (admin, ann) = ann_has_load()
    change_room(admin, it => it.longest_wait = 30)
    wait(44m)
    choose(ann, 30)
    change_machine(admin, "Dryer 1", it => it.minutes = 55)
    expect booked(ann) == ["Washer 1 09:05-09:45, Dryer 1 10:15-11:10"] and news(ann).size == 1
    change_room(admin, it => it.longest_wait = 25)
    expect booked(ann) == ["Washer 1 09:05-09:45, Dryer 1 10:10-11:05"] and news(ann).size == 2
    change_room(admin, it => it.longest_wait = 60)
    change_machine(admin, "Dryer 1", it => it.minutes = 50)
    expect booked(ann) == ["Washer 1 09:05-09:45, Dryer 1 10:15-11:05"] and news(ann).size == 3
  })
}

test "a drying that was put off is brought forward before it takes a later load's time" {
  play(() => {
    ((admin, ann), bo) = (ann_has_load(), resident("bo"))
    wait(30m)
    choose(ann, 10)
    book(bo, from("10:15"))
    change_machine(admin, "Dryer 1", it => it.minutes = 65)
    expect booked(ann) == ["Washer 1 09:05-09:45, Dryer 1 09:50-10:55"]
    expect booked(bo) == ["Washer 1 10:15-10:55, Dryer 1 10:55-12:00"]
  })
}

test "a load that was put off before its wash still gets the earliest drying" {
  play(() => {
    (admin, ann) = ann_has_load()
    choose(ann, 10)
    close(admin, "Dryer 1", on(1, "09:55"), on(1, "10:00"))
    remove_first_closure(admin)
    choose(ann, 10)
    expect booked(ann) == ["Washer 1 09:25-10:05, Dryer 1 10:10-11:10"]
    wait(30m)
    change_machine(admin, "Dryer 1", it => it.minutes = 55)
    expect booked(ann) == ["Washer 1 09:25-10:05, Dryer 1 10:05-11:00"]
  })
}

// ## Who, and how often

test "only its owner can put a load off" {
  play(() => {
    (admin, ann) = ann_has_load("18:00")
    request = choosing(ann, 10)
    for other in [resident("bo"), invited("cy", :caretaker).0, admin] {
      expect other.send(request) fails e and e.message == "That load is no longer booked."
    }

    expect joined("mal").send(request) fails e and e.kind is :forbidden
    expect anonymous().send(request) fails e and e.kind is :signed_out
    expect booked(ann) == [evening]
  })
}

test "a request that arrives twice at once puts the load off once" {
  play(() => {
    (_, ann) = ann_has_load("18:00")
    request = choosing(ann, 10)
    replies = simulate(only: [], () => tasks.map_index(2, _ => ann.post_call(request)))
    expect replies.count(reply => reply.status() == 200) == 1
    expect ann.send(request) fails e and e.code == "changed_elsewhere"
    expect booked(ann) == [evening_plus_10]
  })
}

test "an old request changes nothing, even once a caretaker has moved the load back" {
  play(() => {
    (admin, ann) = ann_has_load()
    wait(10m)
    request = choosing(ann, 10)
    if each(true, false) {
      ann.send(request)
    } else {
      close(admin, "Dryer 1", on(1, "09:45"), on(1, "09:55"))
      remove_first_closure(admin)
    }

    expect booked(ann) == ["Washer 1 09:05-09:45, Dryer 1 09:55-10:55"]
    close(admin, "Dryer 1", on(1, "10:45"), on(1, "11:00"))
    remove_first_closure(admin)
    expect ann.send(request) fails e and e.code == "changed_elsewhere"
    expect booked(ann) == ["Washer 1 09:05-09:45, Dryer 1 09:45-10:45"]
  })
}

test "a load is put off whole and once, even if the server crashes or its disk fails" {
  play(() => {
    (_, ann) = ann_has_load("18:00")
    (request, same_try) = (choosing(ann, 10), ann.with_header("idempotency-key", "first-choice"))
    _ = simulate(() => same_try.post_call(request))
    expect booked(ann) == [evening] or booked(ann) == [evening_plus_10]
    same_try.send(request)
    expect booked(ann) == [evening_plus_10]
  })
}

test "if putting a load off races a neighbor's booking, exactly one succeeds" {
  play(() => {
    ((_, ann), bo) = (ann_has_load("18:00"), resident("bo"))
    both = [choosing(ann, 10), confirming(bo, from("19:00"))]
    (callers, order) = ([copy ann, copy bo], each("ann", "bo", "at once"))
    replies = match order {
      "ann" => [0, 1].map(i => callers[i].post_call(both[i]))
      "bo" => [1, 0].map(i => callers[i].post_call(both[i])).reversed()
      else => simulate(only: [], () => tasks.map_index(2, i => callers[i].post_call(both[i])))
    }

    if replies[0].status() == 200 {
      expect order != "bo" and replies[1].contains("nothing was booked")
      expect booked(ann) == [evening_plus_10] and booked(bo).is_empty()
    } else {
      expect order != "ann" and replies[1].status() == 200 and replies[0].contains("no dryer")
      expect booked(ann) == [evening]
        and booked(bo) == ["Washer 1 19:00-19:40, Dryer 1 19:40-20:40"]
    }
  })
}

test "nothing changes if the wash has started since the choices were opened" {
  play(() => {
    (_, ann) = ann_has_load("18:00")
    wait(8h + 59m)
    request = choosing(ann, 10)
    wait(1m)
    expect ann.send(request) fails e and e.code == "changed_elsewhere"
    expect booked(ann) == [evening]
  })
}

// ## The card

fn open_choices(person: TestClient) -> BrowserTab {
  tab = person.open_tab("/")
  tab.click(css("article button", text: "Running late"))
  tab
}

const asked_afresh =
  "This load has just moved or started, so it wasn't put off. Check its times, and choose again."

test "a resident puts a load off twice from its card, and can then give it back" with test_tabs {
  play(() => {
    (_, ann) = ann_has_load("18:00")
    tab = open_choices(ann)
    expect tab.is_visible("Put off the wash and the drying by:")
    expect tab.texts(css("dialog button")) == ["10 min", "20 min", "30 min", "Keep these times"]
    tab.click("Keep these times")
    expect booked(ann) == [evening]

    tab.click("Running late for Washer 1 on Mar 1 at 6:00 PM")
    tab.double_click("20 min")
    expect steps(tab) == ["Washer 1 6:20 PM – 7:00 PM", "No wait", "Dryer 1 7:00 PM – 8:00 PM"]
    tab.click("Running late for Washer 1 on Mar 1 at 6:20 PM")
    tab.set_network(:lost_reply(1))
    tab.click("10 min")
    wait(30s)
    expect steps(tab) == ["Washer 1 6:30 PM – 7:10 PM", "No wait", "Dryer 1 7:10 PM – 8:10 PM"]

    tab.click("Give back Washer 1 on Mar 1 at 6:30 PM")
    tab.click("Give it back")
    expect booked(ann).is_empty()
  })
}

test "a choice that's refused says why, and a shorter one can follow" with test_tabs {
  play(() => {
    (_, ann) = ann_has_load("20:10")
    tab = open_choices(ann)
    tab.click("20 min")
    expect tab.is_visible(
      "This load can't be put off by 20 minutes, since the room closes before it would be done."
    )
    tab.click("10 min")
    expect steps(tab) == ["Washer 1 8:20 PM – 9:00 PM", "No wait", "Dryer 1 9:00 PM – 10:00 PM"]
  })
}

test "if the wash starts while the choices are open, the resident is asked afresh" with test_tabs {
  play(() => {
    (_, ann) = ann_has_load("18:00")
    wait(8h + 59m)
    tab = open_choices(ann)
    wait(each(60s, 3m))
    expect tab.is_visible("Put off the wash and the drying by:")
    tab.click("10 min")
    expect booked(ann) == [evening] and tab.is_visible(asked_afresh)
    expect tab.is_visible("Put off just the drying by:")
    wait(1s)
    tab.click("10 min")
    expect steps(tab) == ["Washer 1 6:00 PM – 6:40 PM", "10 min wait", "Dryer 1 6:50 PM – 7:50 PM"]
  })
}

test "if the load moves while the choices are open, they start again from its new times"
    with test_tabs {
  play(() => {
    (_, ann) = ann_has_load("18:00")
    tab = open_choices(ann)
    has_heard = each(true, false)
    if not has_heard { tab.set_network(:offline) }
    choose(ann, 10)
    wait(5s)
    tab.set_network(:ok)
    tab.click("20 min")
    expect booked(ann) == [evening_plus_10] and tab.is_visible(asked_afresh)
    expect tab.texts(css("dialog .step"))
      == ["Washer 1 6:10 PM – 6:50 PM", "Dryer 1 6:50 PM – 7:50 PM"]
    wait(1s)
    tab.click("20 min")
    expect booked(ann) == ["Washer 1 18:30-19:10, Dryer 1 19:10-20:10"]
  })
}

test "the card stops offering it when the last cycle starts, and open choices then say so"
    with test_tabs {
  play(() => {
    (_, ann) = (open_laundry(), resident("ann"))
    (is_dried, later, question) =
      each((true, 44m, "Put off just the drying by:"), (false, 4m, "Put off the wash by:"))
    book(ann, from("09:00", [is_dried]))
    before = booked(ann)
    wait(later)
    tab = open_choices(ann)
    expect tab.is_visible(question)
    wait(70s)
    tab.click("10 min")
    expect tab.is_visible("This load can't be put off, since its last cycle has started.")
    tab.click("Keep these times")
    expect tab.texts(css("article button")) == ["Give back"] and booked(ann) == before
  })
}

test "a load that's put off past midnight moves to the next day's cards" with test_tabs {
  play(() => {
    (admin, ann) = (open_laundry(), resident("ann"))
    change_room(admin, it => it.week = every_day("00:00", "00:00"))
    book(ann, from("23:40", [false]))
    tab = open_choices(ann)
    tab.click("30 min")
    expect tab.texts(css(".my-loads h2")) == ["Tomorrow"]
    expect steps(tab) == ["Washer 1 12:10 AM – 12:50 AM", "Wash only"]
    expect tab.is_visible("Put off by 30 minutes.")
  })
}
