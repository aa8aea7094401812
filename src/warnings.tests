import calls { Edit }
import tasks
import test_tabs { css }
import server/scenarios { wait }
import ./machines { Details }
import ./main { play }
import ./scenes {
  ann_has_load, bo_follows_ann, book, booked, break_down, confirming, from, machine_named, news,
  open_laundry, resident,
}

with scenarios

test "a caretaker is warned before wet clothes are left with no dryer" with test_tabs {
  play(() => {
    (admin, ann) = ann_has_load()
    wait(10m)
    tab = admin.open_tab("/machines")
    tab.click("Edit Dryer 1")
    tab.click("Out of order")
    tab.click("Save")
    expect tab.texts(css(".note"))
      == ["This leaves 1 load begun, with no way to finish: ann (4B), Mon, Mar 1 at 9:05 AM"]
    expect not machine_named(admin, "Dryer 1").details.is_out_of_order and news(ann).is_empty()
    tab.click("Save anyway")
    expect machine_named(admin, "Dryer 1").details.is_out_of_order and news(ann).size == 1
  })
}

test "a caretaker who agrees to a warning that's out of date saves nothing, and gets a new one" {
  play(() => {
    (admin, ann, bo) = bo_follows_ann()
    wait(10m)
    dryer = machine_named(admin, "Dryer 1")
    change = Edit.of(dryer.details, Details { ..dryer.details, is_out_of_order: true })
    var warning = ""
    _ = admin.send(Server.machines.update(dryer.id, "", change)) catch e { warning = e.message }
    (anns, bos) = ("ann (4B), Mon, Mar 1 at 9:05 AM\n", "bo (4B), Mon, Mar 1 at 9:40 AM\n")
    expect warning
      == "This cancels 1 load that can't be moved:\n{bos}This leaves 1 load begun, with no way to finish:\n{anns}"

    wait(32m)
    expect admin.send(Server.machines.update(dryer.id, warning, change)) fails e
      and e.message == "This leaves 2 loads begun, with no way to finish:\n{anns}{bos}"
    expect machine_named(admin, "Dryer 1") == dryer and news(ann).is_empty() and news(bo).is_empty()
    expect booked(bo) == ["Washer 2 09:40-10:30, Dryer 1 10:45-11:45"]
  })
}

test "a plan that's confirmed just as its dryer breaks is either refused or warned of" {
  play(() => {
    (admin, ann) = (open_laundry(), resident("ann"))
    (plan, dryer) = (confirming(ann, from("10:00")), machine_named(admin, "Dryer 1"))
    change = Edit.of(dryer.details, Details { ..dryer.details, is_out_of_order: true })
    replies = simulate(only: [], () => tasks.map_index(2, i => {
      if i == 0 {
        ann.post_call(plan)
      } else {
        admin.post_call(Server.machines.update(dryer.id, "", change))
      }
    }))

    if machine_named(admin, "Dryer 1").details.is_out_of_order {
      expect replies[0].contains("No dryer is working") and replies[1].status() == 200
      expect booked(ann).is_empty()
    } else {
      expect replies[0].status() == 200 and replies[1].contains("This cancels 1 load")
      expect booked(ann) == ["Washer 1 10:00-10:40, Dryer 1 10:40-11:40"]
    }
  })
}

test "typing in a form takes its warning away, and the next save has to be agreed to again"
    with test_tabs {
  (address, opener, field, first, second) = each(
    ("/machines", "Edit Dryer 1", "Cycle length in minutes", "200", "210"),
    ("/room", "", "Monday closes", "19:00", "19:10"),
  )
  play(() => {
    (admin, ann) = ann_has_load("19:00")
    tab = admin.open_tab(address)
    if opener != "" { tab.click(opener) }
    for entry in [first, second] {
      tab.type(field, entry)
      expect tab.count(css(".note")) == 0 and not tab.is_visible("Save anyway")
      tab.click("Save")
      expect tab.has_text(css(".note"), "This cancels 1 load") and booked(ann).size == 1
      wait(1s)
    }

    tab.click("Save anyway")
    expect booked(ann).is_empty() and tab.count(css(".note")) == 0
  })
}

test "closing earlier cancels only the loads that the caretaker was warned of" with test_tabs {
  play(() => {
    (admin, ann, bo) = (open_laundry(), resident("ann"), resident("bo"))
    book(ann, from("19:00", [true, false]))
    tab = admin.open_tab("/room")
    tab.type("Monday closes", "20:00")
    tab.click("Save")
    expect tab.texts(css(".note"))
      == ["This cancels 1 load that can't be moved: ann (4B), Mon, Mar 1 at 7:00 PM"]

    book(bo, from("21:00", [false]))
    wait(1s)
    tab.click("Save anyway")
    expect tab.has_text(css(".note"), "This cancels 2 loads") and booked(ann).size == 2
    wait(1s)
    tab.click("Save anyway")
    expect booked(ann) == ["Washer 2 19:00-19:50"] and booked(bo).is_empty()
    expect news(bo) == [
      "Your load on Mon, Mar 1 at 9:00 PM was canceled. The room's hours or rules have changed.",
    ]
  })
}

test "a warning names the first six loads, and counts the rest" {
  play(() => {
    (admin, ann, bo) = (open_laundry(), resident("ann"), resident("bo"))
    for day in 2..=7 { book(ann, from("10:00", day: day)) }
    for day in 8..=9 { book(bo, from("10:00", day: day)) }
    days = ["Tue, Mar 2", "Wed, Mar 3", "Thu, Mar 4", "Fri, Mar 5", "Sat, Mar 6", "Sun, Mar 7"]
    anns = days.map(day => "ann (4B), {day} at 10:00 AM\n").join("")
    expect break_down(admin, "Dryer 1") fails e
      and e.message == "This cancels 8 loads that can't be moved:\n{anns}and 2 more\n"
    break_down(admin, "Dryer 1", is_warned: true)
    expect booked(ann).is_empty() and booked(bo).is_empty()
    expect news(ann).size == 6 and news(bo).size == 2
  })
}
