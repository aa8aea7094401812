import test_tabs { BrowserTab, css }
import server/scenarios
import ./account { joined, signed_in }
import ./machines
import ./main { play }
import ./scenes {
  book, change_room, close, every_day, from, on, open_laundry, painting_week, resident,
}

with scenarios

test "each run is drawn under its machine at its time, and only a caretaker sees whose it is"
    with test_tabs {
  play(() => {
    (admin, ann) = (open_laundry(), resident("ann"))
    book(resident("bo"), from("10:00"))
    book(ann, from("10:00"))
    tab = ann.open_tab("/schedule")
    expect tab.texts(css(".lane h2, .booking")) == [
      "Washer 1", "Taken 10:00 AM – 10:40 AM",
      "Washer 2", "You 10:35 AM – 11:25 AM",
      "Dryer 1", "Taken 10:40 AM – 11:40 AM", "You 11:40 AM – 12:40 PM",
    ]

    // The chart starts at 7:00, which is 215 minutes before Ann's wash and 120 before now.
    hours = tab.texts(css(".hours small"))
    expect hours.first() == "7:00 AM" and hours.last() == "9:00 PM"
    expect tab.attribute(css(".washer .mine"), "style") == "top: 215px; height: 50px;"
    expect tab.attribute(css(".dryer .now"), "style") == "top: 120px;"
    expect admin.open_tab("/schedule").texts(css(".dryer .booking strong"))
      == ["bo (4B)", "ann (4B)"]
  })
}

test "a run that passes midnight is on both days" with test_tabs {
  play(() => {
    (admin, ann) = (open_laundry(), resident("ann"))
    change_room(admin, it => it.week = every_day("00:00", "00:00"))
    book(ann, from("23:00"))
    tab = ann.open_tab("/schedule")
    expect tab.attribute(css(".dryer .mine"), "style") == "top: 1420px; height: 20px;"
    tab.click("Next day")
    expect tab.texts(css(".booking")) == ["You 11:40 PM – 12:40 AM"]
    expect tab.attribute(css(".booking"), "style") == "top: 0px; height: 40px;"
    tab.click("Book on this day")
    expect tab.value("Day") == "2027-03-02"
  })
}

test "a closed day says so, a past day can't be booked, and a stranger sees no day" with test_tabs {
  play(() => {
    admin = open_laundry()
    change_room(admin, it => it.week[6].is_open = false)
    tab = resident("ann").open_tab("/schedule")
    tab.click("Previous day")
    expect tab.is_visible("The room is closed on this day.")
      and not tab.is_visible("Book on this day")
    expect admin.send(Server.schedule.sheet(Date.of(9999, 12, 31))).day.text() == "2028-02-29"
    expect joined("mal").send(Server.schedule.sheet(none)) fails e and e.kind is :forbidden
  })
}

test "the chart shades the closed part of an hour" with test_tabs {
  play(() => {
    admin = open_laundry()
    change_room(admin, it => it.week = every_day("07:30", "20:45"))
    tab = admin.open_tab("/schedule?day=2027-03-02")
    expect tab.count(css(".hours small")) == 14 and tab.count(css(".now")) == 0
    expect tab.attribute(css(".dryer .closed-hours:first-child"), "style")
      == "top: 0px; height: 30px;"
    expect tab.attribute(css(".dryer .closed-hours:last-child"), "style")
      == "top: 825px; height: 15px;"
  })
}

test "the keyboard can find the times that a narrow column leaves out" with test_tabs {
  play(() => {
    book(open_laundry(), from("10:00"))
    tab = resident("ann").open_tab("/schedule")
    tab.resize(390, 800)
    tab.press_in(css(".chart"), "tab")
    scenarios.wait(1s)
    expect tab.is_visible("Taken, 10:00 AM – 10:40 AM")
  })
}

test "each closure is marked on the machines that it covers, with its reason" with test_tabs {
  play(() => {
    (_, ann) = painting_week()
    tab = ann.open_tab("/schedule")
    expect tab.texts(css(".lane h2, .closure"))
      == ["Washer 1", "Washer 2", "Closed Descaling", "Dryer 1"]
    expect tab.attribute(css(".closure"), "style") == "top: 420px; height: 60px;"
    expect tab.count(css(".booking, .closed-hours")) == 0
    expect tab.texts(css(".closure-summary"))
      == ["Washer 2: Descaling Monday, Mar 1, 2:00 PM – 3:00 PM"]

    tab.click("Next day")
    expect tab.texts(css(".closure")) == ["Closed Painting", "Closed Painting", "Closed Painting"]
    expect tab.attribute(css(".dryer .closure"), "style") == "top: 0px; height: 900px;"
    tab.click("Next day")
    expect tab.texts(css(".dryer .closure")) == ["Closed Painting", "Closed Painting; Floor"]
    expect tab.attribute(css(".dryer .closure:last-child"), "style") == "top: 780px; height: 120px;"
    tab.click("Next day")
    expect tab.texts(css(".dryer .closure, .closures strong"))
      == ["The whole room: Floor", "Closed Floor"]
    tab.click("Next day")
    expect tab.count(css(".closure, .closures")) == 0
  })
}

test "a closure's mark shows each line whole, or leaves it out" with test_tabs {
  set_time_limit(2m)
  play(() => {
    admin = open_laundry()
    reason = "Jiggling the pipes, greasing every bearing, and emptying the big gray trap of fluff"
    for (hour, end) in [("10", "10:20"), ("11", "11:30"), ("12", "13:00"), ("14", "14:10")] {
      close(admin, "Dryer 1", on(2, "{hour}:00"), on(2, end), reason)
    }

    tab = admin.open_tab("/schedule?day=2027-03-02")
    tab.resize(390, 1600)
    line = tab.bounding_boxes(css(".closure strong"))[0].height
    for (mark, lines) in [(1, 1.0), (2, 1.0), (3, 3.0)] {
      words = tab.bounding_box(css(".closure:nth-child({mark}) small"))
      outline = tab.bounding_box(css(".closure:nth-child({mark})"))
      expect (words.height - lines * line).abs() < 0.1
      expect outline.y < words.y and words.y + words.height < outline.y + outline.height
    }

    expect tab.bounding_boxes(css(".closure:nth-child(4) small")).all(it => it.height == 0.0)
  })
}

// How many lines each booking shows, once it's checked that none of them is cut.
fn lines_shown(tab: BrowserTab) -> List<Int> {
  line = 14.4
  names = tab.bounding_boxes(css(".booking strong"))
  times = tab.bounding_boxes(css(".booking small"))
  var counts = List<Int>()
  for i, outline in tab.bounding_boxes(css(".booking")) {
    shown = [names[i], times[i]].filter(it => it.height > 0.0)
    for words in shown {
      expect (words.height - line).abs() < 0.1
      expect outline.y + 1.0 <= words.y
        and words.y + words.height <= outline.y + outline.height - 1.0
    }

    counts.push(shown.size)
  }

  counts
}

// Books a wash at this time on one washer of each length, and checks everyone's view of them.
fn expect_lines(time: Str, lengths: [Int], counts: [Int]) {
  (admin, ann) = (signed_in("admin"), resident("ann"))
  change_room(admin, it => (it.week, it.load_limit) = (every_day("00:00", "00:00"), 12))
  for minutes in lengths {
    admin.send(Server.machines.add(:washer, "Washer {minutes}", minutes))
  }

  for i, basket in lengths.chunks(12) {
    book(if i == 0 { copy ann } else { resident("bo{i}") }, from(time, basket.map(_ => false)))
  }

  for person in [admin, ann] {
    tab = person.open_tab("/schedule")
    for width in [1280, 390] {
      tab.resize(width, 800)
      expect lines_shown(tab) == counts
    }
  }
}

test "a short booking shows each line whole, or leaves it out" with test_tabs {
  set_time_limit(2m)
  play(() => expect_lines("10:00", [10, 25, 30, 40], [0, 1, 1, 2]))
}

// Past 45 minutes, a booking only has more space to spare. Midnight can cut one to any length.
test "a booking of any length shows just the lines that fit in it whole" with test_tabs {
  set_time_limit(2m)
  lengths = List.filled_by(36, i => 10 + i) + [240]
  (time, until_midnight) = each(("10:00", 840), ("23:55", 5))
  counts = lengths.map(minutes => [20, 34].count(needed => needed <= min(minutes, until_midnight)))
  play(() => expect_lines(time, lengths, counts))
}

test "a closure that's outside the chart's hours is still listed" with test_tabs {
  play(() => {
    (admin, is_open) = (open_laundry(), each(true, false))
    change_room(admin, it => it.week[1].is_open = is_open)
    close(admin, "Dryer 1", on(2, "22:00"), on(2, "23:00"))
    tab = admin.open_tab("/schedule?day=2027-03-02")
    expect tab.texts(css(".closure-summary, .closure"))
      == ["Dryer 1: Vent Tuesday, Mar 2, 10:00 PM – 11:00 PM"]
  })
}
