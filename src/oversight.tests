import test_tabs { css }
import server/scenarios { becomes_true, checkpoint, kill, last_as_reply, set_peer, start, wait }
import ./main { play }
import ./notices
import ./people { invited }
import ./scenes {
  ann_has_load, book, booked, break_down, first_load, from, march, news, open_laundry, resident,
}

with scenarios

test "a caretaker cancels a load, and its owner is told why" with test_tabs {
  play(() => {
    (admin, ann, bo) = (open_laundry(), resident("ann"), resident("bo"))
    book(ann, from("14:00"))
    book(bo, from("10:00"))
    book(bo, from("10:00", day: 2))
    office = admin.open_tab("/schedule")
    expect office.texts(css(".owner")) == ["bo (4B)", "ann (4B)"]
    office.click("Cancel Washer 1 on Mar 1 at 2:00 PM")
    office.type("Reason", "The plumber is coming.")
    office.click("Cancel the load")
    expect office.texts(css(".owner")) == ["bo (4B)"] and booked(ann).is_empty()

    bo.send(Server.notices.dismiss(ann.send(Server.notices.mine())[0].id))
    expect news(bo).is_empty()
    tab = ann.open_tab("/")
    expect tab.is_visible("Your load on Mon, Mar 1 at 2:00 PM was canceled. The plumber is coming.")
    tab.click("Got it")
    expect news(ann).is_empty()
  })
}

test "a caretaker who cancels a load during its drying is asked if the dryer is empty"
    with test_tabs {
  play(() => {
    (admin, ann) = ann_has_load()
    wait(70m)
    office = admin.open_tab("/schedule")
    office.click("Cancel Washer 1 on Mar 1 at 9:05 AM")
    expect office.is_visible("Is Dryer 1 empty?") and not office.has_text(css("dialog"), "Washer 1")
    expect office.is_visible("That frees Dryer 1 at 9:45 AM. We'll tell ann (4B) why.")
    office.type("Reason", "Nobody came.")
    office.click("Cancel the load")
    expect booked(ann).is_empty()
    expect news(ann) == ["Your load on Mon, Mar 1 at 9:05 AM was canceled. Nobody came."]
  })
}

test "a notice is mailed to its reader, even if the server restarts first" {
  play(() => {
    (admin, ann) = ann_has_load("14:00")
    since = checkpoint()
    admin.send(Server.oversight.cancel(Seen.of(first_load(ann)), "No water."))
    kill()
    start([])
    expect becomes_true(2m, () => not since.outgoing_calls("MAIL ann@example.com").is_empty())
    expect last_as_reply(since.outgoing_calls("MAIL ann@example.com")).body.trim() == news(ann)[0]
  })
}

test "the mail that a load has moved doesn't come after the one that cancels it" {
  play(() => {
    (admin, ann) = ann_has_load("14:00")
    since = checkpoint()
    set_peer("smtp", :down)
    break_down(admin, "Washer 1")
    wait(10m)
    set_peer("smtp", :ok)
    admin.send(Server.oversight.cancel(Seen.of(first_load(ann)), "No water."))
    wait(30m)
    last = last_as_reply(since.outgoing_calls("MAIL ann@example.com"))
    expect last.body.trim().ends_with("was canceled. No water.")
  })
}

type Relay = working | down | slow | busy | stalled
type Pause = Int where 0 <= it <= 300

test "whatever the relay does, each notice is mailed, and no mail ends on older news than the last" (
  steps: [(Relay, Pause); 4],
) {
  set_time_limit(2m)
  play(() => {
    (admin, ann) = (open_laundry(), resident("ann"))
    book(ann, from("18:00", List.filled(4, false)))
    since = checkpoint()
    for (relay, seconds) in steps {
      set_peer(
        "smtp",
        match relay {
          :working => :ok
          :down => :down
          :slow => :slow(5s)
          :busy => :status(451)
          :stalled => :stall
        },
        optional: true,
      )

      admin.send(Server.oversight.cancel(Seen.of(first_load(ann)), "Number {news(ann).size}."))
      wait(1s * seconds)
    }

    set_peer("smtp", :ok, optional: true)
    wait(30m)
    (told, mails) = (news(ann).reversed(), since.outgoing_calls("MAIL ann@example.com"))
    expect told.all(text => mails.any(it => it.body.contains(text)))
    endings = mails.filter_map(it => told.find_where(text => it.body.trim().ends_with(text)))
    expect endings.size == mails.size and endings == endings.sorted() and endings.last() == 3
  })
}

test "a resident can't list or cancel a neighbor's loads" {
  play(() => {
    (_, ann, bo) = (open_laundry(), resident("ann"), resident("bo"))
    book(ann, from("10:00"))
    canceling = Server.oversight.cancel(Seen.of(first_load(ann)), "I want it.")
    expect bo.send(canceling) fails e and e.kind is :forbidden
    expect bo.send(Server.oversight.loads_on(march(1))) fails e and e.kind is :forbidden
  })
}

test "disabling someone frees the loads that they haven't begun" {
  play(() => {
    (admin, (ann, ann_id)) = (open_laundry(), invited("ann"))
    book(ann, from("09:00"))
    book(ann, from("14:00"))
    book(resident("bo"), from("16:00"))
    wait(10m)
    admin.send(Server.people.set_disabled(ann_id, true))
    left = admin.send(Server.oversight.loads_on(march(1)))
    expect left.map(it => it.load.slot.wash.start.time.hour) == [9, 16]
  })
}
