import test_tabs { css }
import server/scenarios { wait }
import ./account { joined, signed_in }
import ./loads
import ./machines { break_down }
import ./main { play }
import ./room { at, every_day }
import ./scenes { book, change_room, from, open_laundry, resident }

with scenarios

test "the first screen says which machines are free, and when the room is open" with test_tabs {
  play(() => {
    (admin, ann) = (open_laundry(), resident("ann"))
    change_room(admin, it => it.note = "Empty the lint filter.")
    book(resident("bo"), from("09:00", [true, false, false]))
    wait(10m)
    tab = ann.open_tab("/")
    expect tab.is_visible("Open until 10:00 PM") and tab.is_visible("Empty the lint filter.")
    expect tab.texts(css(".room-now strong")) == ["Washer 1", "Washer 2", "Dryer 1"]
    expect tab.texts(css(".room-now small"))
      == ["Taken until 10:25 AM", "Taken until 9:55 AM", "Free until 9:45 AM"]
    tab.close()

    wait(13h)
    expect ann.open_tab("/").is_visible("Closed until Tuesday at 7:00 AM")
    expect joined("mal").send(Server.right_now.glance()) fails e and e.kind is :forbidden
  })
}

type Count = Int where 1 <= it <= 6

test "a machine is taken until its last run in a row, even past midnight" (count: Count) {
  play(() => {
    (admin, ann) = (open_laundry(), resident("ann"))
    change_room(admin, it => it.week = every_day("00:00", "00:00"))
    break_down(admin, "Washer 2")
    hour = each(12, 22, 23)
    book(ann, from("{hour}:20", List.filled(count, false)))
    last_wash = ann.send(Server.loads.mine()).loads[count - 1].load.slot.wash
    wait(1h * (hour - 9) + 30m)
    uses = ann.send(Server.right_now.glance()).machines.map(it => it.use)
    expect uses == [:taken(last_wash.end), :out_of_order, :free(none)]
  })
}

test "a machine that's next booked tomorrow is free for the rest of today" {
  play(() => {
    admin = open_laundry()
    book(admin, from("08:00", day: 2))
    expect admin.send(Server.right_now.glance()).machines.all(it => it.use is :free(none))
  })
}

test "a new server tells its caretaker how to begin" with test_tabs {
  play(() => {
    expect not resident("ann").open_tab("/").is_visible("Set up your laundry room")
    tab = signed_in("admin").open_tab("/")
    tab.click("List the washers and dryers")
    expect tab.address() == "/machines"
  })
}
