import tasks
import test_tabs { css }
import server/scenarios { TestClient, wait }
import ./account { signed_in }
import ./loads
import ./main { play }
import ./oversight
import ./people { invited }
import ./scenes {
  ann_has_load, book, booked, break_down, change_machine, first_load, from, machine_named, news,
  open_laundry, resident,
}

with scenarios

test "a caretaker lists the machines, and each has a name of its own" with test_tabs {
  play(() => {
    tab = signed_in("admin").open_tab("/machines")
    expect tab.is_visible("There are no washers yet.")
    tab.click("Add a dryer")
    tab.type("Cycle length in minutes", "5")
    tab.click("Add")
    expect tab.is_visible("A cycle takes from 10 to 240 minutes.")
    tab.type("Cycle length in minutes", "60")
    tab.click("Add")

    tab.click("Add a washer")
    tab.type("Name", "dryer 1")
    tab.click("Add")
    expect tab.is_visible("There's already a machine called Dryer 1.")
    tab.type("Name", "Big washer")
    tab.click("Add")
    expect tab.texts(css("li strong")) == ["Big washer", "Dryer 1"]
    expect tab.texts(css("li small")) == ["45 min cycle", "60 min cycle"]
  })
}

test "a machine can't be given another's name" {
  play(() => {
    twin = each("WASHER 1", "Washer  1")
    expect change_machine(open_laundry(), "Washer 2", it => it.name = twin) fails e
      and e.message == "There's already a machine called Washer 1."
  })
}

test "a resident can't add, change or remove a machine" {
  play(() => {
    (admin, ann) = (open_laundry(), resident("ann"))
    washer = machine_named(admin, "Washer 1")
    change = Edit.of(washer.details, Details { ..washer.details, minutes: 90 })
    expect ann.send(Server.machines.add(:washer, "Mine", 30)) fails e and e.kind is :forbidden
    expect ann.send(Server.machines.update(washer.id, "", change)) fails e and e.kind is :forbidden
    expect ann.send(Server.machines.remove(Seen.of(washer))) fails e and e.kind is :forbidden
  })
}

test "when the only dryer breaks, a load loses its wash too, and then the dryer can go"
    with test_tabs {
  play(() => {
    (admin, ann) = (open_laundry(), resident("ann"))
    book(ann, from("10:00", [true, false]))
    tab = admin.open_tab("/machines")
    tab.click("Remove Dryer 1")
    tab.click("Remove it")
    expect tab.has_text(css("body"), "Dryer 1 still has loads.")

    tab.click("Edit Dryer 1")
    tab.click("Out of order")
    tab.click("Save")
    expect tab.has_text(css(".note"), "This cancels 1 load") and booked(ann).size == 2
    tab.click("Save anyway")
    expect booked(ann) == ["Washer 2 10:00-10:50"]
    expect news(ann)
      == ["Your load on Mon, Mar 1 at 10:00 AM was canceled. Dryer 1 is out of order."]
    expect ann.open_tab("/").texts(css(".room-now small"))
      == ["Not booked for the rest of today", "Free until 10:00 AM", "Out of order"]

    tab.click("Remove Dryer 1")
    tab.click("Remove it")
    expect tab.is_visible("There are no dryers yet.")
  })
}

test "a broken washer's load is put off by 30 minutes at most" {
  play(() => {
    (admin, ann, bo) = (open_laundry(), resident("ann"), resident("bo"))
    book(ann, from("10:00"))
    as_booked = first_load(ann)
    is_in_time = each(true, false)
    book(bo, from(if is_in_time { "09:40" } else { "09:41" }, [false]))
    if not is_in_time {
      expect break_down(admin, "Washer 1") fails e and e.code == "needs_agreement"
      return
    }

    break_down(admin, "Washer 1")
    expect booked(ann) == ["Washer 2 10:30-11:20, Dryer 1 11:20-12:20"]
    expect ann.send(Server.loads.give_back(Seen.of(as_booked))) fails e
      and e.code == "changed_elsewhere"
  })
}

test "a longer cycle pushes back the drying, and the loads that follow" {
  play(() => {
    (admin, ann) = (open_laundry(), resident("ann"))
    break_down(admin, "Washer 2")
    book(ann, from("10:00", [true, false]))
    change_machine(admin, "Washer 1", it => it.minutes = 45)
    expect booked(ann) == ["Washer 1 10:00-10:45, Dryer 1 10:45-11:45", "Washer 1 10:45-11:30"]
  })
}

test "a quicker dryer costs nobody their load" {
  play(() => {
    (admin, ann, bo, cy) = (open_laundry(), resident("ann"), resident("bo"), resident("cy"))
    change_machine(admin, "Dryer 1", it => it.minutes = 25)
    book(bo, from("10:35"))
    book(ann, from("10:00"))
    book(cy, from("10:50", [false, false]))
    change_machine(admin, "Dryer 1", it => it.minutes = 24)
    expect booked(ann) == ["Washer 2 10:00-10:50, Dryer 1 10:50-11:14"]
    expect booked(bo) == ["Washer 1 10:35-11:15, Dryer 1 11:15-11:39"]
  })
}

test "wet clothes whose dryer breaks get another, or else their owner is warned" {
  play(() => {
    (admin, ann) = (open_laundry(), resident("ann"))
    admin.send(Server.machines.add(:dryer, "Dryer 2", 70))
    book(ann, from("09:00"))
    wait(10m)
    break_down(admin, "Dryer 1")
    expect booked(ann) == ["Washer 1 09:05-09:45, Dryer 2 09:45-10:55"]
    break_down(admin, "Dryer 2", is_warned: true)
    expect booked(ann).size == 1 and news(ann).size == 2
    expect news(ann)[0].starts_with("Dryer 2 is out of order. Your load has begun")
  })
}

test "wet clothes whose dryer now takes longer get more time, or else their owner is warned" {
  play(() => {
    (admin, ann) = ann_has_load()
    is_followed = each(true, false)
    if is_followed { book(resident("bo"), from("09:00")) }
    wait(41m)
    change_machine(admin, "Dryer 1", it => it.minutes = 70, is_warned: is_followed)
    expect booked(ann)[0].ends_with(if is_followed { "09:45-10:45" } else { "09:45-10:55" })
    expect news(ann).map(it => it.contains("couldn't be moved")) == [is_followed]
  })
}

test "wet clothes with no dryer get one that the caretaker then adds or frees" {
  play(() => {
    (admin, ann, (bo, bo_id)) = (open_laundry(), resident("ann"), invited("bo"))
    admin.send(Server.machines.add(:dryer, "Dryer 2", 70))
    book(ann, from("09:00"))
    book(bo, from("09:15"))
    wait(10m)
    break_down(admin, "Dryer 1", is_warned: true)
    help = each("add", "cancel", "disable")
    match help {
      "add" => admin.send(Server.machines.add(:dryer, "Dryer 3", 70))
      "cancel" => admin.send(Server.oversight.cancel(Seen.of(first_load(bo)), "Ann needs it."))
      else => admin.send(Server.people.set_disabled(bo_id, true))
    }

    dryer = if help == "add" { "Dryer 3" } else { "Dryer 2" }
    expect booked(ann) == ["Washer 1 09:05-09:45, {dryer} 09:45-10:55"]
    expect news(ann).size == 2 and news(ann)[0].starts_with("A dryer has become free.")
  })
}

test "someone who gets a repaired dryer is told that it's working again" {
  play(() => {
    (admin, ann) = (open_laundry(), resident("ann"))
    admin.send(Server.machines.add(:dryer, "Dryer 2", 70))
    break_down(admin, "Dryer 2")
    book(ann, from("09:00"))
    wait(10m)
    break_down(admin, "Dryer 1", is_warned: true)
    change_machine(admin, "Dryer 2", it => it.is_out_of_order = false)
    expect news(ann)[0].starts_with("Dryer 2 is working again")
  })
}

test "the reason in a notice is something that has just happened" {
  (was_broken, is_broken, minutes) = (each(false, true), each(false, true), each(60, 70))
  saved = Machine { id: "d", kind: :dryer, name: "Dryer", minutes: 60, is_out_of_order: was_broken }
  reason = describe_change(saved, Machine { ..saved, minutes, is_out_of_order: is_broken })
  expect reason.contains("out of order") == (is_broken and not was_broken)
  expect reason.contains("working again") == (was_broken and not is_broken)
  expect reason.contains("now takes") == (minutes != 60 and is_broken == was_broken)
}
