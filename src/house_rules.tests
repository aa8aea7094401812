import test_tabs { css }
import server/scenarios { wait }
import ./account { joined, signed_in }
import ./main { play }
import ./people { invited }
import ./room { usual_room }
import ./scenes { ann_has_load, at, book, booked, change_room, from, news, open_laundry, resident }

with scenarios

test "a caretaker sets the hours and the rules" with test_tabs {
  play(() => {
    admin = signed_in("admin")
    tab = admin.open_tab("/room")
    tab.type("Longest wait in minutes", "10")
    tab.type("Saturday opens", "09:30")
    tab.click("Sunday")
    tab.type("Time zone", "Atlantis")
    tab.click("Save")
    expect tab.is_visible("Choose a time zone from the list, such as Europe/Berlin.")
    tab.type("Time zone", "new york")
    tab.click(css("[role=option]", text: "America/New_York"))
    tab.click("Save")

    var expected = Room { ..usual_room, zone: "America/New_York", longest_wait: 10 }
    expected.week[5].opens = at("09:30")
    expected.week[6].is_open = false
    expect admin.send(Server.house_rules.get()) == expected
  })
}

test "a day can be closed after its times have been cleared" with test_tabs {
  play(() => {
    admin = signed_in("admin")
    tab = admin.open_tab("/room")
    cleared: List<Text> = each(["opens"], ["closes"], ["opens", "closes"])
    for field in cleared { tab.type("Sunday {field}", "") }
    tab.click("Sunday")
    tab.click("Save")
    var expected = usual_room
    expected.week[6].is_open = false
    expect admin.send(Server.house_rules.get()) == expected
  })
}

test "one caretaker's save doesn't undo another's" {
  play(() => {
    (admin, (cy, _)) = (signed_in("admin"), invited("cy", :caretaker))
    _ = cy.send(Server.house_rules.update("", Edit.of(usual_room, Room {
      ..usual_room,
      load_limit: 3,
    })))

    late = Server.house_rules.update("", Edit.of(usual_room, Room { ..usual_room, days_ahead: 7 }))
    expect admin.send(late) fails e and e.code == "changed_elsewhere"
  })
}

test "a resident can read the rules but not change them, and a stranger can do neither" {
  play(() => {
    ((ann, _), stranger) = (invited("ann"), joined("mal"))
    changing =
      Server.house_rules.update("", Edit.of(usual_room, Room { ..usual_room, load_limit: 12 }))
    expect ann.send(Server.house_rules.get()) == usual_room
    expect ann.send(changing) fails e and e.kind is :forbidden
    expect stranger.send(Server.house_rules.get()) fails e and e.kind is :forbidden
    expect stranger.send(changing) fails e and e.kind is :forbidden
  })
}

test "a wait that can't be cut yet is refused before any warning is given" {
  play(() => {
    (admin, ann, bo) = (open_laundry(), resident("ann"), resident("bo"))
    book(ann, from("09:05", [true, true]))
    book(bo, from("10:00", day: 2))
    wait(45m)
    expect change_room(admin, it => (it.longest_wait, it.week[1].is_open) = (5, false)) fails e
      and e.message == "A load that has begun has a longer wait. Try again at 10:45 AM."
    expect booked(ann)
      == ["Washer 1 09:05-09:45, Dryer 1 09:45-10:45", "Washer 2 09:40-10:30, Dryer 1 10:45-11:45"]
    expect booked(bo) == ["Washer 1 10:00-10:40, Dryer 1 10:40-11:40"]
    expect news(ann).is_empty() and news(bo).is_empty()
  })
}

test "residents are told if a new time zone changes the times that they read" {
  play(() => {
    (admin, ann) = (open_laundry(), resident("ann"))
    book(ann, from("12:00", [false, false]))
    change_room(admin, it => it.zone = "Europe/London")
    expect news(ann).is_empty()
    change_room(admin, it => it.zone = "Europe/Berlin")
    expect booked(ann)[0] == "Washer 1 13:00-13:40" and news(ann).size == 1
  })
}

test "the notice of a new time zone comes after those of moves, and before that of a stranding" {
  play(() => {
    (admin, ann) = ann_has_load()
    book(ann, from("11:50", day: 2))
    wait(10m)
    expect change_room(admin, it => it.zone = "America/New_York") fails e
      and e.message
        == "This leaves 1 load begun, with no way to finish:\nann (4B), Mon, Mar 1 at 9:05 AM\n"
    change_room(admin, it => it.zone = "America/New_York", is_warned: true)
    why = "The room's hours or rules have changed."
    expect news(ann).reversed() == [
      "{why} Your load on Tue, Mar 2 at 11:50 AM now has Washer 1 at 7:00 AM, and then Dryer 1 at 7:40 AM.",
      "The room's time zone is now America/New_York, so please check the times of your loads.",
      "{why} Your load has begun and couldn't be moved, so please ask the caretaker for help.",
    ]
  })
}

test "a load that a new time zone cancels is named by the time that its owner booked" {
  play(() => {
    (admin, ann) = (open_laundry(), resident("ann"))
    book(ann, from("10:00", day: 2))
    change_room(admin, it => it.zone = "America/New_York", is_warned: true)
    expect news(ann)[0].starts_with("Your load on Tue, Mar 2 at 10:00 AM was canceled.")
  })
}

test "in any new time zone, the warning and the notices name loads as they were shown" {
  play(() => {
    (admin, ann) = (open_laundry(), resident("ann"))
    for start in ["07:00", "07:45", "21:20"] { book(ann, from(start, [false], day: 2)) }
    zone = each("Atlantic/Azores", "Europe/Berlin", "Asia/Kolkata", "Pacific/Honolulu")
    change = Edit.of(usual_room, Room { ..usual_room, zone })
    var warning = ""
    _ = admin.send(Server.house_rules.update("", change)) catch e { warning = e.message }
    _ = admin.send(Server.house_rules.update(warning, change))

    (listed, told) = (warning.lines()[1..], news(ann).filter(it => it.contains("Your load on")))
    expect listed.size > 0 and told.size >= listed.size
    for line in listed.map(it => Text(it)) + told {
      expect ["7:00 AM", "7:45 AM", "9:20 PM"].any(it => line.contains("Tue, Mar 2 at {it}"))
    }
  })
}
