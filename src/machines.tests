import test_tabs { css }
import server/scenarios
import ./account { signed_in }
import ./main { play }
import ./scenes { book, booked, change_machine, from, machine_named, news, open_laundry, resident }

with scenarios

test "a caretaker lists the machines, and each has a name of its own" with test_tabs {
  play(() => {
    tab = signed_in("admin").open_tab("/machines")
    expect tab.is_visible("There are no washers yet.")
    tab.click("Add a dryer")
    tab.type("Cycle length in minutes", "5")
    tab.click("Add")
    expect tab.is_visible("A cycle takes from 10 to 240 minutes.")
    tab.type("Cycle length in minutes", "60")
    tab.click("Add")

    tab.click("Add a washer")
    tab.type("Name", "dryer 1")
    tab.click("Add")
    expect tab.is_visible("There's already a machine called Dryer 1.")
    tab.type("Name", "Big washer")
    tab.click("Add")
    expect tab.texts(css("li strong")) == ["Big washer", "Dryer 1"]
    expect tab.texts(css("li small")) == ["45 min cycle", "60 min cycle"]
  })
}

test "a machine can't be given another's name" {
  play(() => {
    twin = each("WASHER 1", "Washer  1")
    expect change_machine(open_laundry(), "Washer 2", it => it.name = twin) fails e
      and e.message == "There's already a machine called Washer 1."
  })
}

test "a resident can't add, change or remove a machine" {
  play(() => {
    (admin, ann) = (open_laundry(), resident("ann"))
    washer = machine_named(admin, "Washer 1")
    change = Edit.of(washer.details, Details { ..washer.details, minutes: 90 })
    expect ann.send(Server.machines.add(:washer, "Mine", 30)) fails e and e.kind is :forbidden
    expect ann.send(Server.machines.update(washer.id, "", change)) fails e and e.kind is :forbidden
    expect ann.send(Server.machines.remove(Seen.of(washer))) fails e and e.kind is :forbidden
  })
}

test "when the only dryer breaks, a load loses its wash too, and then the dryer can go"
    with test_tabs {
  play(() => {
    (admin, ann) = (open_laundry(), resident("ann"))
    book(ann, from("10:00", [true, false]))
    tab = admin.open_tab("/machines")
    tab.click("Remove Dryer 1")
    tab.click("Remove it")
    expect tab.has_text(css("body"), "Dryer 1 still has loads.")

    tab.click("Edit Dryer 1")
    tab.click("Out of order")
    tab.click("Save")
    expect tab.has_text(css(".note"), "This cancels 1 load") and booked(ann).size == 2
    tab.click("Save anyway")
    expect booked(ann) == ["Washer 2 10:00-10:50"]
    expect news(ann)
      == ["Your load on Mon, Mar 1 at 10:00 AM was canceled. Dryer 1 is out of order."]
    expect ann.open_tab("/").texts(css(".room-now small"))
      == ["Not booked for the rest of today", "Free until 10:00 AM", "Out of order"]

    tab.click("Remove Dryer 1")
    tab.click("Remove it")
    expect tab.is_visible("There are no dryers yet.")
  })
}

test "the reason in a notice is something that has just happened" {
  (was_broken, is_broken, minutes) = (each(false, true), each(false, true), each(60, 70))
  saved = Machine { id: "d", kind: :dryer, name: "Dryer", minutes: 60, is_out_of_order: was_broken }
  reason = describe_change(saved, Machine { ..saved, minutes, is_out_of_order: is_broken })
  expect reason.contains("out of order") == (is_broken and not was_broken)
  expect reason.contains("working again") == (was_broken and not is_broken)
  expect reason.contains("now takes") == (minutes != 60 and is_broken == was_broken)
}
