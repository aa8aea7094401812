import test_tabs { css }
import server/scenarios { wait }
import ./main { play }
import ./scenes { book, booked, change_room, from, news, open_laundry, resident }

with scenarios

test "a shorter wait moves the loads that would wait too long, and no others" {
  play(() => {
    (admin, ann, bo) = (open_laundry(), resident("ann"), resident("bo"))
    book(ann, from("10:00"))
    book(bo, from("10:00"))
    change_room(admin, it => it.longest_wait = 5)
    expect booked(ann) == ["Washer 1 10:00-10:40, Dryer 1 10:40-11:40"] and news(ann).is_empty()
    expect booked(bo) == ["Washer 2 10:45-11:35, Dryer 1 11:40-12:40"]
    expect news(bo) == [
      "The room's hours or rules have changed. Your load on Mon, Mar 1 at 10:35 AM now has Washer 2 at 10:45 AM, and then Dryer 1 at 11:40 AM.",
    ]
  })
}

test "the wait can't be cut below that of clothes that are already in the washer" {
  play(() => {
    (admin, ann) = (open_laundry(), resident("ann"))
    book(ann, from("09:00", [true, true]))
    wait(45m)
    expect change_room(admin, it => it.longest_wait = 5) fails e
      and e.message.ends_with("Try again at 10:45 AM.")
    wait(1h)
    change_room(admin, it => it.longest_wait = 5)
    expect booked(ann) == ["Washer 2 09:40-10:30, Dryer 1 10:45-11:45"]
  })
}

test "lower limits on loads and days cancel nothing" {
  play(() => {
    (admin, ann) = (open_laundry(), resident("ann"))
    book(ann, from("10:00", [true, true], day: 10))
    change_room(admin, it => (it.load_limit, it.days_ahead) = (1, 1))
    expect booked(ann).size == 2 and news(ann).is_empty()
  })
}

test "closing earlier cancels only the loads that the caretaker was warned of" with test_tabs {
  play(() => {
    (admin, ann, bo) = (open_laundry(), resident("ann"), resident("bo"))
    book(ann, from("19:00", [true, false]))
    tab = admin.open_tab("/room")
    tab.type("Monday closes", "20:00")
    tab.click("Save")
    expect tab.texts(css(".note"))
      == ["This cancels 1 load that can't be moved: ann (4B), Mon, Mar 1 at 7:00 PM"]

    book(bo, from("21:00", [false]))
    wait(1s)
    tab.click("Save and cancel them")
    expect tab.has_text(css(".note"), "This cancels 2 loads") and booked(ann).size == 2
    wait(1s)
    tab.click("Save and cancel them")
    expect booked(ann) == ["Washer 2 19:00-19:50"] and booked(bo).is_empty()
    expect news(bo) == [
      "Your load on Mon, Mar 1 at 9:00 PM was canceled. The room's hours or rules have changed.",
    ]
  })
}
