import test_tabs { css }
import server/scenarios { TestClient, wait }
import ./account { joined, signed_in }
import ./booking
import ./loads
import ./main { play }
import ./scenes {
  book, break_down, change_room, close, every_day, from, midnight_on, on, open_laundry,
  painting_week, resident,
}

with scenarios

test "the first screen says which machines are free, and when the room is open" with test_tabs {
  play(() => {
    (admin, ann) = (open_laundry(), resident("ann"))
    change_room(admin, it => it.note = "Empty the lint filter.")
    book(resident("bo"), from("09:00", [true, false, false]))
    wait(10m)
    tab = ann.open_tab("/")
    expect tab.is_visible("Open until 10:00 PM") and tab.is_visible("Empty the lint filter.")
    expect tab.texts(css(".room-now strong")) == ["Washer 1", "Washer 2", "Dryer 1"]
    expect tab.texts(css(".room-now small"))
      == ["Taken until 10:25 AM", "Taken until 9:55 AM", "Free until 9:45 AM"]
    tab.close()

    wait(13h)
    expect ann.open_tab("/").is_visible("Closed until Tuesday at 7:00 AM")
    expect joined("mal").send(Server.right_now.glance()) fails e and e.kind is :forbidden
  })
}

type Count = Int where 1 <= it <= 6

test "a machine is taken until its last run in a row, even past midnight" (count: Count) {
  play(() => {
    (admin, ann) = (open_laundry(), resident("ann"))
    change_room(admin, it => it.week = every_day("00:00", "00:00"))
    break_down(admin, "Washer 2")
    hour = each(12, 22, 23)
    book(ann, from("{hour}:20", List.filled(count, false)))
    last_wash = ann.send(Server.loads.mine()).loads[count - 1].load.slot.wash
    wait(1h * (hour - 9) + 30m)
    uses = ann.send(Server.right_now.glance()).machines.map(it => it.use)
    expect uses == [:taken(last_wash.end), :out_of_order, :free(none)]
  })
}

test "a machine that's next booked tomorrow is free for the rest of today" {
  play(() => {
    admin = open_laundry()
    book(admin, from("08:00", day: 2))
    expect admin.send(Server.right_now.glance()).machines.all(it => it.use is :free(none))
  })
}

test "a new server tells its caretaker how to begin" with test_tabs {
  play(() => {
    expect not resident("ann").open_tab("/").is_visible("Set up your laundry room")
    tab = signed_in("admin").open_tab("/")
    tab.click("List the washers and dryers")
    expect tab.address() == "/machines"
  })
}

// ## Closures

// What the first screen says of the room, and then of Washer 1, Washer 2 and Dryer 1.
fn room_now(person: TestClient) -> List<Text> {
  tab = person.open_tab("/")
  lines = tab.texts(css(".door, .room-now small"))
  tab.close()
  lines
}

const unbooked = "Not booked for the rest of today"

test "it says what's closed and why, counting on through closures and closed hours that touch"
    with test_tabs {
  play(() => {
    (_, ann) = painting_week()
    expect room_now(ann) == ["Open until 10:00 PM", unbooked, "Free until 2:00 PM", unbooked]
    wait(5h)
    expect room_now(ann)[1..] == [unbooked, "Closed until 3:00 PM (Descaling)", unbooked]
    wait(1h)
    expect room_now(ann)[2] == unbooked

    thursday = "Closed until Thursday at 9:00 AM"
    wait(7h)
    expect room_now(ann)[0] == "{thursday} (Painting; Floor)"
    wait(12h)
    expect room_now(ann) == ["{thursday} (Painting; Floor)", thursday, thursday, thursday]
    wait(47h)
    expect room_now(ann) == ["Open until 10:00 PM", unbooked, unbooked, unbooked]
  })
}

test "the room is open, and a machine free, only until the next closure or booking" with test_tabs {
  play(() => {
    admin = open_laundry()
    book(admin, from("10:00", [false]))
    close(admin, "Dryer 1", on(1, "11:00"), on(1, "11:30"))
    close(admin, "the room", on(1, "12:00"), on(1, "13:00"))
    expect room_now(admin) == [
      "Open until 12:00 PM",
      "Free until 10:00 AM",
      "Free until 12:00 PM",
      "Free until 11:00 AM",
    ]
  })
}

test "a machine's closure runs on into the room's, but not across an open minute" with test_tabs {
  play(() => {
    admin = open_laundry()
    close(admin, "Dryer 1", on(1, "09:00"), on(1, "12:00"))
    close(admin, "Dryer 1", on(1, "10:00"), on(1, "11:00"))
    close(admin, "Washer 1", on(1, "09:00"), on(1, "11:59"), "Leak")
    close(admin, "the room", on(1, "12:00"), on(1, "22:00"), "Floor")
    expect room_now(admin)[1..] == [
      "Closed until 11:59 AM (Leak)",
      "Free until 12:00 PM",
      "Closed until Tuesday at 7:00 AM (Vent)",
    ]
  })
}

test "a time that's over six days off has its date" with test_tabs {
  play(() => {
    admin = open_laundry()
    (end, expected) = each(
      (on(7, "21:00"), "Sunday at 9:00 PM"),
      (on(7, "22:00"), "Monday, Mar 8 at 7:00 AM"),
      (midnight_on("2028-02-29"), "Tuesday, Feb 29, 2028 at 7:00 AM"),
    )
    close(admin, "the room", on(1, "09:00"), end, "Flood")
    expect room_now(admin)[0] == "Closed until {expected} (Flood)"
  })
}

test "a room with no closed hours is open until its closure, and one with no open hours stays closed"
    with test_tabs {
  play(() => {
    admin = open_laundry()
    change_room(admin, it => it.week = every_day("00:00", "00:00"))
    expect room_now(admin)[0] == "Open"
    close(admin, "the room", on(22, "08:00"), on(23, "08:00"), "Floor")
    expect room_now(admin)[0] == "Open until Monday, Mar 22 at 8:00 AM"
    change_room(admin, it => {
      for edit hours in it.week { hours.is_open = false }
    })

    expect room_now(admin)[0] == "Closed"
  })
}

test "a closure's end repairs nothing" with test_tabs {
  play(() => {
    admin = open_laundry()
    break_down(admin, "Dryer 1")
    close(admin, "Dryer 1", on(1, "09:00"), on(1, "12:00"))
    expect room_now(admin)[3] == "Out of order"
    wait(181m)
    expect room_now(admin)[3] == "Out of order"
    expect admin.send(Server.booking.offer(from("12:05"))) is :refusal(_)
  })
}
