import test_tabs { css }
import server/scenarios { wait }
import ./account { joined, signed_in }
import ./machines { break_down }
import ./main { play }
import ./room { at, every_day }
import ./scenes { book, change_room, from, open_laundry, resident }

with scenarios

test "the first screen says which machines are free, and when the room is open" with test_tabs {
  play(() => {
    (admin, ann) = (open_laundry(), resident("ann"))
    change_room(admin, it => it.note = "Empty the lint filter.")
    book(resident("bo"), from("09:00", [true, false, false]))
    wait(10m)
    tab = ann.open_tab("/")
    expect tab.is_visible("Open until 10:00 PM") and tab.is_visible("Empty the lint filter.")
    expect tab.texts(css(".room-now strong")) == ["Washer 1", "Washer 2", "Dryer 1"]
    expect tab.texts(css(".room-now small"))
      == ["Taken until 10:25 AM", "Taken until 9:55 AM", "Free until 9:45 AM"]
    tab.close()

    wait(13h)
    expect ann.open_tab("/").is_visible("Closed until Tuesday at 7:00 AM")
    expect joined("mal").send(Server.right_now.glance()) fails e and e.kind is :forbidden
  })
}

test "a machine is taken until its last run in a row, even one that starts after midnight" {
  play(() => {
    (admin, ann) = (open_laundry(), resident("ann"))
    change_room(admin, it => it.week = every_day("00:00", "00:00"))
    break_down(admin, "Washer 2")
    book(ann, from("23:30", [false, false]))
    wait(14h + 40m)
    expect ann.send(Server.right_now.glance()).machines[0].use is :taken(until)
      and until.time == at("00:50")
  })
}

test "a new server tells its caretaker how to begin" with test_tabs {
  play(() => {
    expect not resident("ann").open_tab("/").is_visible("Set up your laundry room")
    tab = signed_in("admin").open_tab("/")
    tab.click("List the washers and dryers")
    expect tab.address() == "/machines"
  })
}
