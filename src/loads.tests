import test_tabs { css }
import server/scenarios { wait }
import ./main { play }
import ./oversight
import ./scenes {
  ann_has_load, bo_follows_ann, book, booked, first_load, from, news, open_laundry, resident, steps,
}

with scenarios

test "giving a load back frees its washer and its dryer, and a neighbor can't do that" {
  play(() => {
    (_, ann, bo) = (open_laundry(), resident("ann"), resident("bo"))
    book(ann, from("10:00", [true, true]))
    giving_back = Server.loads.give_back(Seen.of(first_load(ann)))
    expect bo.send(giving_back) fails e and e.kind is :not_found
    ann.send(giving_back)
    expect ann.send(giving_back) fails e and e.message == "That load is no longer booked."
    expect booked(ann) == ["Washer 2 10:35-11:25, Dryer 1 11:40-12:40"]
    book(bo, from("10:00"))
    expect booked(bo) == ["Washer 1 10:00-10:40, Dryer 1 10:40-11:40"]
  })
}

test "a load can be given back once it has begun, but not once it's done" {
  play(() => {
    (_, ann) = (open_laundry(), resident("ann"))
    book(ann, from("09:10", [false, true]))
    wash_only = first_load(ann)
    wait(50m)
    expect ann.send(Server.loads.give_back(Seen.of(wash_only))) fails e
      and e.message == "That load is already done."
    ann.send(Server.loads.give_back(Seen.of(first_load(ann)), "Washer 2"))
    expect booked(ann).is_empty()
  })
}

test "a resident who gives back a load during its wash is asked if the washer is empty"
    with test_tabs {
  play(() => {
    (_, ann, bo) = (open_laundry(), resident("ann"), resident("bo"))
    book(ann, from("09:00"))
    wait(10m)
    tab = ann.open_tab("/")
    tab.click("Give back Washer 1 on Mar 1 at 9:05 AM")
    expect tab.is_visible("Is Washer 1 empty?")
    (answer, left, offered) =
      each(("Keep it", 1, "Washer 2 09:15-10:05"), ("Give it back", 0, "Washer 1 09:15-09:55"))
    tab.click(answer)
    book(bo, from("09:00", [false]))
    expect booked(ann).size == left and booked(bo) == [offered]
  })
}

test "a request to give a load back is refused if its wash has begun on the way" {
  play(() => {
    (_, ann) = ann_has_load()
    wait(4m)
    giving_back = Server.loads.give_back(Seen.of(first_load(ann)))
    wait(1m)
    expect ann.send(giving_back) fails e and e.code == "needs_empty_machine"
    expect booked(ann) == ["Washer 1 09:05-09:45, Dryer 1 09:45-10:45"]
  })
}

test "a load is only freed during a cycle on the word that this very machine is empty" {
  (later, in_use): (Duration, Text?) = each(
    (39m, none),
    (40m, "Washer 2"),
    (89m, "Washer 2"),
    (90m, none),
    (104m, none),
    (105m, "Dryer 1"),
    (164m, "Dryer 1"),
  )
  is_canceled = each(true, false)
  play(() => {
    (admin, ann, bo) = bo_follows_ann()
    (seen, person) = (Seen.of(first_load(bo)), if is_canceled { admin } else { bo })
    wait(later)
    words: List<Text?> = [none, "", "Washer 1", "Washer 2", "Dryer 1"]
    for word in words.filter(it => in_use is not none and it != in_use) {
      expect person.send(freeing(seen, word, is_canceled)) fails e
        and e.code == "needs_empty_machine"
    }

    expect booked(bo) == ["Washer 2 09:40-10:30, Dryer 1 10:45-11:45"] and news(bo).is_empty()
    person.send(freeing(seen, in_use, is_canceled))
    expect booked(bo).is_empty() and news(bo).size == if is_canceled { 1 } else { 0 }
  })
}

fn freeing(seen: Seen<BookedLoad>, word: Text?, is_canceled: Bool) -> calls.ExportCall<()> {
  if is_canceled { return Server.oversight.cancel(seen, "Nobody came.", word) }
  Server.loads.give_back(seen, word)
}

test "if a cycle begins while a dialog is open, going ahead frees nothing, and it then asks"
    with test_tabs {
  set_time_limit(2m)
  (later, was_asked, question, freed) = each(
    (4m, false, "Is Washer 1 empty?", "That frees Washer 1 at 9:05 AM and Dryer 1 at 9:45 AM."),
    (44m, true, "Is Dryer 1 empty?", "That frees Dryer 1 at 9:45 AM."),
  )
  (opener, agreement) = each(("Give back", "Give it back"), ("Cancel", "Cancel the load"))
  play(() => {
    (admin, ann) = ann_has_load()
    wait(later)
    tab = if opener == "Cancel" { admin.open_tab("/schedule") } else { ann.open_tab("/") }
    tab.click("{opener} Washer 1 on Mar 1 at 9:05 AM")
    if opener == "Cancel" { tab.type("Reason", "Nobody came.") }
    wait(70s)
    expect tab.is_visible("Is Washer 1 empty?") == was_asked and tab.has_text(css("dialog"), freed)
    tab.click(agreement)
    expect booked(ann).size == 1 and tab.has_text(css("dialog"), "Check that it's empty")
    expect tab.is_visible(question)
    wait(1s)
    tab.click(agreement)
    expect booked(ann).is_empty() and tab.count(css("dialog")) == 0
    expect tab.is_visible("Thank you. A neighbor can have that time now.") == (opener != "Cancel")
  })
}

test "between wash and drying, the dialog asks nothing more and lists only the dryer"
    with test_tabs {
  play(() => {
    (_, ann, bo) = bo_follows_ann()
    wait(90m)
    tab = bo.open_tab("/")
    tab.click("Give back Washer 2 on Mar 1 at 9:40 AM")
    expect tab.texts(css("dialog h2, dialog p"))
      == ["Give this load back?", "That frees Dryer 1 at 10:45 AM."]
    tab.click("Give it back")
    expect booked(bo).is_empty()
  })
}

test "a resident sees just their own loads, by day, and gives one back" with test_tabs {
  play(() => {
    (_, ann) = (open_laundry(), resident("ann"))
    book(resident("bo"), from("10:00"))
    book(ann, from("08:00", [false], day: 2))
    book(ann, from("10:00"))
    tab = ann.open_tab("/")
    expect tab.texts(css(".my-loads h2")) == ["Today", "Tomorrow"]
    expect steps(tab) == [
      "Washer 2 10:35 AM – 11:25 AM", "15 min wait", "Dryer 1 11:40 AM – 12:40 PM",
      "Washer 1 8:00 AM – 8:40 AM", "Wash only",
    ]

    tab.click("Give back Washer 2 on Mar 1 at 10:35 AM")
    expect tab.is_visible("That frees Washer 2 at 10:35 AM and Dryer 1 at 11:40 AM.")
    tab.click("Keep it")
    expect booked(ann).size == 2
    tab.click("Give back Washer 2 on Mar 1 at 10:35 AM")
    tab.click("Give it back")
    expect steps(tab) == ["Washer 1 8:00 AM – 8:40 AM", "Wash only"]
  })
}

test "a load's card follows it through the wash, the wait and the drying" with test_tabs {
  play(() => {
    (_, ann) = (open_laundry(), resident("ann"))
    book(resident("bo"), from("10:00"))
    book(ann, from("10:00"))
    stages = [
      (30m, "Starts in 1 h 5 min"),
      (65m, "Washing, 50 min left"),
      (55m, "Washed. Dryer 1 is yours in 10 min"),
      (25m, "Drying, 45 min left"),
      (45m, "Nothing booked"),
    ]
    for (later, stage) in stages {
      wait(later)
      tab = ann.open_tab("/")
      expect tab.is_visible(stage)
      if stage.starts_with("Drying") {
        expect tab.attribute(css("progress"), "max") == "125" and tab.value(css("progress")) == "80"
        wait(1m)
        expect tab.is_visible("Drying, 44 min left")
      }

      tab.close()
    }
  })
}
