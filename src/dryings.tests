import calls { Seen }
import server/scenarios { TestClient, wait }
import ./loads
import ./machines
import ./main { play }
import ./oversight
import ./people { invited }
import ./scenes {
  ann_has_load, bo_follows_ann, book, booked, break_down, change_machine, change_room, close,
  first_load, from, news, on, open_laundry, resident, why_stranded,
}

with scenarios

test "wet clothes whose dryer breaks get another, or else their owner is warned" {
  play(() => {
    (admin, ann) = (open_laundry(), resident("ann"))
    admin.send(Server.machines.add(:dryer, "Dryer 2", 70))
    book(ann, from("09:00"))
    wait(10m)
    break_down(admin, "Dryer 1")
    expect booked(ann) == ["Washer 1 09:05-09:45, Dryer 2 09:45-10:55"]
    break_down(admin, "Dryer 2", is_warned: true)
    expect booked(ann).size == 1 and news(ann).size == 2
    expect news(ann)[0].starts_with("Dryer 2 is out of order. Your load has begun")
  })
}

test "wet clothes whose dryer now takes longer get more time, or else their owner is warned" {
  play(() => {
    (admin, ann) = ann_has_load()
    is_followed = each(true, false)
    if is_followed { book(resident("bo"), from("09:00")) }
    wait(41m)
    change_machine(admin, "Dryer 1", it => it.minutes = 70, is_warned: is_followed)
    expect booked(ann)[0].ends_with(if is_followed { "09:45-10:45" } else { "09:45-10:55" })
    expect news(ann).map(it => it.contains("couldn't be moved")) == [is_followed]
  })
}

test "wet clothes with no dryer get one that the caretaker then adds or frees" {
  play(() => {
    (admin, ann, (bo, bo_id)) = (open_laundry(), resident("ann"), invited("bo"))
    admin.send(Server.machines.add(:dryer, "Dryer 2", 70))
    book(ann, from("09:00"))
    book(bo, from("09:15"))
    wait(10m)
    break_down(admin, "Dryer 1", is_warned: true)
    help = each("add", "cancel", "disable")
    match help {
      "add" => admin.send(Server.machines.add(:dryer, "Dryer 3", 70))
      "cancel" => admin.send(Server.oversight.cancel(Seen.of(first_load(bo)), "Ann needs it."))
      else => admin.send(Server.people.set_disabled(bo_id, true))
    }

    dryer = if help == "add" { "Dryer 3" } else { "Dryer 2" }
    expect booked(ann) == ["Washer 1 09:05-09:45, {dryer} 09:45-10:55"]
    expect news(ann).size == 2 and news(ann)[0].starts_with("A dryer has become free.")
  })
}

test "someone who gets a repaired dryer is told that it's working again" {
  play(() => {
    (admin, ann) = (open_laundry(), resident("ann"))
    admin.send(Server.machines.add(:dryer, "Dryer 2", 70))
    break_down(admin, "Dryer 2")
    book(ann, from("09:00"))
    wait(10m)
    break_down(admin, "Dryer 1", is_warned: true)
    change_machine(admin, "Dryer 2", it => it.is_out_of_order = false)
    expect news(ann)[0].starts_with("Dryer 2 is working again")
  })
}

// ## A dryer that won't start

test "a drying whose dryer won't start gets another from the next minute, within the longest wait" {
  play(() => {
    (admin, ann) = ann_has_load()
    admin.send(Server.machines.add(:dryer, "Dryer 2", 60))
    (later, drying, ending) = each(
      (48m, "Dryer 2 09:49-10:49", "now has Washer 1 at 9:05 AM, and then Dryer 2 at 9:49 AM."),
      (59m, "Dryer 2 10:00-11:00", "now has Washer 1 at 9:05 AM, and then Dryer 2 at 10:00 AM."),
      (60m, "Dryer 1 09:45-10:45", "couldn't be moved, so please ask the caretaker for help."),
    )
    wait(later)
    break_down(admin, "Dryer 1", is_warned: later == 60m)
    expect booked(ann) == ["Washer 1 09:05-09:45, {drying}"]
    expect news(ann).map(it => it.starts_with("Dryer 1 is out of order.") and it.ends_with(ending))
      == [true]
  })
}

test "a dryer that's added after a drying's start gets that load only if its own is out of order" {
  play(() => {
    (admin, ann) = ann_has_load()
    wait(10m)
    is_broken = each(true, false)
    if is_broken { break_down(admin, "Dryer 1", is_warned: true) }
    wait(40m)
    admin.send(Server.machines.add(:dryer, "Dryer 2", 60))
    if is_broken {
      expect booked(ann) == ["Washer 1 09:05-09:45, Dryer 2 09:51-10:51"]
      expect news(ann).size == 2 and news(ann)[0].ends_with("and then Dryer 2 at 9:51 AM.")
    } else {
      expect booked(ann) == ["Washer 1 09:05-09:45, Dryer 1 09:45-10:45"] and news(ann).is_empty()
    }
  })
}

test "of two stranded loads, the one that started first gets a new dryer" {
  play(() => {
    (admin, ann, bo) = bo_follows_ann()
    wait(42m)
    break_down(admin, "Dryer 1", is_warned: true)
    admin.send(Server.machines.add(:dryer, "Dryer 2", 70))
    expect booked(ann) == ["Washer 1 09:05-09:45, Dryer 2 09:45-10:55"]
    expect booked(bo) == ["Washer 2 09:40-10:30, Dryer 1 10:45-11:45"]
  })
}

test "the first to start gets a new or a repaired dryer, even if it's last by any other order" {
  play(() => {
    (admin, ann, bo) = (open_laundry(), resident("ann"), resident("bo"))
    change_room(admin, it => it.longest_wait = 60)
    admin.send(Server.machines.add(:dryer, "Dryer 2", 70))
    break_down(admin, "Dryer 2")
    book(ann, from("09:10"))
    book(bo, from("09:00"))
    wait(20m)
    break_down(admin, "Dryer 1", is_warned: true)
    dryer = each("Dryer 2", "Dryer 3")
    if dryer == "Dryer 2" {
      change_machine(admin, dryer, it => it.is_out_of_order = false)
    } else {
      admin.send(Server.machines.add(:dryer, dryer, 70))
    }

    expect booked(ann) == ["Washer 1 09:10-09:50, Dryer 1 09:50-10:50"]
    expect booked(bo) == ["Washer 2 09:05-09:55, {dryer} 09:55-11:05"]
  })
}

// ## A dryer that's repaired

test "a repair after a stranded drying's start gives it a whole new cycle, or says what's left" {
  play(() => {
    (admin, ann) = ann_has_load()
    wait(10m)
    break_down(admin, "Dryer 1", is_warned: true)
    (later, drying, ending) = each(
      (10m, "09:45-10:45", "can go ahead as booked."),
      (34m, "09:45-10:45", "can go ahead as booked."),
      (35m, "09:46-10:46", "and then Dryer 1 at 9:46 AM."),
      (45m, "09:56-10:56", "and then Dryer 1 at 9:56 AM."),
      (50m, "09:45-10:45", "couldn't get a whole new cycle. 45 minutes are left on Dryer 1."),
      (94m, "09:45-10:45", "couldn't get a whole new cycle. 1 minute is left on Dryer 1."),
    )
    wait(later)
    change_machine(admin, "Dryer 1", it => it.is_out_of_order = false)
    expect booked(ann) == ["Washer 1 09:05-09:45, Dryer 1 {drying}"]
    expect news(ann).size == 2 and news(ann)[0].ends_with(ending)
    expect why_stranded(ann) is none
  })
}

test "the new cycle can be on another dryer, bumps nobody, and is only tried at the repair" {
  play(() => {
    ((admin, ann, bo), cy) = (bo_follows_ann(), resident("cy"))
    admin.send(Server.machines.add(:dryer, "Dryer 2", 90))
    book(cy, from("09:45"))
    wait(46m)
    break_down(admin, "Dryer 1", is_warned: true)
    is_freed_first = each(true, false)
    giving_back = Server.loads.give_back(Seen.of(first_load(cy)), "Washer 1")
    if is_freed_first { cy.send(giving_back) }
    change_machine(admin, "Dryer 1", it => it.is_out_of_order = false)
    if not is_freed_first { cy.send(giving_back) }
    change_machine(admin, "Dryer 1", it => it.name = "Old dryer")
    drying = if is_freed_first { "Dryer 2 09:47-11:17" } else { "Old dryer 09:45-10:45" }
    expect booked(ann) == ["Washer 1 09:05-09:45, {drying}"] and news(ann).size == 2
    expect booked(bo) == ["Washer 2 09:40-10:30, Old dryer 10:45-11:45"]
  })
}

// ## A drying that had already lost its place

// Ann is washing, and is stranded on Dryer 1. Bo has Washer 2 at 9:10, and Dryer 2 at 10:00.
fn ann_is_stranded() -> (TestClient, TestClient, TestClient) {
  ((admin, ann), bo) = (ann_has_load(), resident("bo"))
  admin.send(Server.machines.add(:dryer, "Dryer 2", 60))
  book(bo, from("09:10"))
  wait(6m)
  break_down(admin, "Dryer 1", is_warned: true)
  (admin, ann, bo)
}

const anns_load = "Washer 1 09:05-09:45, Dryer 1 09:45-10:45"

test "a quicker washer doesn't give its load's dryer to a stranded neighbor" {
  play(() => {
    (admin, ann, bo) = ann_is_stranded()
    change_machine(admin, "Washer 2", it => it.minutes = 45)
    expect booked(bo) == ["Washer 2 09:10-09:55, Dryer 2 09:55-10:55"]
    expect booked(ann) == [anns_load] and why_stranded(ann) is not none and news(ann).size == 1
  })
}

test "a stranded drying gets only the time that a quicker dryer's load leaves free" {
  play(() => {
    (admin, ann, bo) = ann_is_stranded()
    change_machine(admin, "Dryer 2", it => it.minutes = 55)
    expect booked(bo) == ["Washer 2 09:10-10:00, Dryer 2 10:00-10:55"]
    expect booked(ann) == [anns_load] and why_stranded(ann) is not none and news(ann).size == 1

    change_machine(admin, "Dryer 2", it => it.minutes = 15)
    expect booked(bo) == ["Washer 2 09:10-10:00, Dryer 2 10:00-10:15"]
    expect booked(ann) == ["Washer 1 09:05-09:45, Dryer 2 09:45-10:00"]
      and why_stranded(ann) is none
    expect news(ann).size == 2 and news(ann)[0].ends_with("and then Dryer 2 at 9:45 AM.")
  })
}

// ## Several loads that are washing

test "wet clothes take the old time of a later load that moves to another dryer" {
  play(() => {
    (admin, ann, bo) = bo_follows_ann()
    admin.send(Server.machines.add(:dryer, "Dryer 2", 60))
    close(admin, "Dryer 2", on(1, "09:00"), on(1, "10:30"))
    wait(42m)
    change_machine(admin, "Dryer 1", it => it.minutes = 65)
    expect booked(ann) == ["Washer 1 09:05-09:45, Dryer 1 09:45-10:50"]
      and why_stranded(ann) is none
    expect booked(bo) == ["Washer 2 09:40-10:30, Dryer 2 10:30-11:30"]
    expect news(ann).map(it => it.ends_with("and then Dryer 1 at 9:45 AM.")) == [true]
    expect news(bo).map(it => it.ends_with("and then Dryer 2 at 10:30 AM.")) == [true]
  })
}

test "a later load's time is only taken if that load still gets a dryer" {
  play(() => {
    (admin, ann, bo) = bo_follows_ann()
    (longest_wait, anns, bos) =
      each((80, "10:50-11:50", "11:50-12:50"), (79, "09:45-10:45", "10:50-11:50"))
    change_room(admin, it => it.longest_wait = longest_wait)
    wait(40m)
    (start, end) = (on(1, "09:45"), on(1, "10:50"))
    if longest_wait == 79 {
      expect close(admin, "Dryer 1", start, end) fails e
        and e.message
          == "This leaves 1 load begun, with no way to finish:\nann (4B), Mon, Mar 1 at 9:05 AM\n"
    }

    close(admin, "Dryer 1", start, end, is_warned: longest_wait == 79)
    expect booked(ann) == ["Washer 1 09:05-09:45, Dryer 1 {anns}"]
    expect booked(bo) == ["Washer 2 09:40-10:30, Dryer 1 {bos}"]
    expect (why_stranded(ann) is not none) == (longest_wait == 79) and why_stranded(bo) is none
    expect news(ann).size == 1 and news(bo).size == 1
  })
}

test "a queue for a slower dryer moves up as one, or else its first load is stranded" {
  play(() => {
    (admin, people) = (open_laundry(), ["ann", "bo", "cy"].map(name => resident(name)))
    change_room(admin, it => it.longest_wait = 120)
    admin.send(Server.machines.add(:washer, "Washer 3", 60))
    for person in people { book(person, from("09:05")) }
    washes = ["Washer 1 09:05-09:45", "Washer 2 09:05-09:55", "Washer 3 09:05-10:05"]
    for i, drying in ["09:45-10:45", "10:45-11:45", "11:45-12:45"] {
      expect booked(people[i]) == ["{washes[i]}, Dryer 1 {drying}"]
    }

    wait(10m)
    (minutes, dryings) = each(
      (70, ["09:45-10:55", "10:55-12:05", "12:05-13:15"]),
      (71, ["09:45-10:45", "10:45-11:56", "11:56-13:07"]),
    )
    if minutes == 71 {
      expect change_machine(admin, "Dryer 1", it => it.minutes = minutes) fails e
        and e.message
          == "This leaves 1 load begun, with no way to finish:\nann (4B), Mon, Mar 1 at 9:05 AM\n"
    }

    change_machine(admin, "Dryer 1", it => it.minutes = minutes, is_warned: minutes == 71)
    for i, person in people {
      expect booked(person) == ["{washes[i]}, Dryer 1 {dryings[i]}"] and news(person).size == 1
      expect (why_stranded(person) is not none) == (minutes == 71 and i == 0)
    }
  })
}

test "a stranded load gets the time that a later stranded one leaves" {
  play(() => {
    (admin, ann, bo) = bo_follows_ann()
    admin.send(Server.machines.add(:dryer, "Dryer 2", 60))
    close(admin, "Dryer 2", on(1, "09:00"), on(1, "10:30"))
    break_down(admin, "Dryer 2")
    wait(40m)
    close(admin, "Dryer 1", on(1, "11:00"), on(1, "12:00"), is_warned: true)
    close(admin, "Dryer 1", on(1, "09:45"), on(1, "09:50"), is_warned: true)
    change_machine(admin, "Dryer 2", it => it.is_out_of_order = false)
    expect booked(bo) == ["Washer 2 09:40-10:30, Dryer 2 10:30-11:30"]
    expect booked(ann) == ["Washer 1 09:05-09:45, Dryer 1 09:50-10:50"]
  })
}

test "removing a machine gives a stranded drying another try too" {
  play(() => {
    (admin, ann, bo) = ann_is_stranded()
    bo.send(Server.loads.give_back(Seen.of(first_load(bo))))
    expect booked(ann) == [anns_load]
    washer_2 = admin.send(Server.machines.list())[1]
    admin.send(Server.machines.remove(Seen.of(washer_2)))
    expect booked(ann) == ["Washer 1 09:05-09:45, Dryer 2 09:45-10:45"]
  })
}
