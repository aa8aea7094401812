import test_tabs { css }
import server/scenarios { TestClient, wait }
import ./machines { break_down, change_machine }
import ./main { play }
import ./notices
import ./scenes { book, booked, from, news, open_laundry, resident }

with scenarios, test_tabs

// The person's one card, and the first row of the caretaker's list, give just these reasons.
fn expect_needs_help(admin: TestClient, person: TestClient, reasons: Str) {
  (tab, office) = (person.open_tab("/"), admin.open_tab("/schedule"))
  expect tab.texts(css("article h3")) == ["Needs help"] and tab.texts(css(".snags")) == [reasons]
  expect not tab.has_text(css("article"), "left") and tab.count(css("progress")) == 0
  expect office.texts(css(".day-loads li:first-child .snags")) == ["Needs help {reasons}"]
  tab.close()
  office.close()
}

test "a stranded load's card and row say that it needs help, and why" {
  play(() => {
    (admin, ann) = (open_laundry(), resident("ann"))
    book(ann, from("09:00"))
    wait(10m)
    break_down(admin, "Dryer 1", is_warned: true)
    ann.send(Server.notices.dismiss(ann.send(Server.notices.mine())[0].id))
    for later in [10m, 30m] {
      wait(later)
      expect_needs_help(admin, ann, "Dryer 1 is out of order.")
    }
  })
}

test "once its dryer is repaired, a load's owner is told once that it can go ahead" {
  play(() => {
    (admin, ann) = (open_laundry(), resident("ann"))
    book(ann, from("09:00"))
    wait(10m)
    break_down(admin, "Dryer 1", is_warned: true)
    wait(10m)
    change_machine(admin, "Dryer 1", it => it.is_out_of_order = false)
    expect booked(ann) == ["Washer 1 09:05-09:45, Dryer 1 09:45-10:45"]
    expect ann.open_tab("/").texts(css("article h3")) == ["Washing, 25 min left"]
    expect not admin.open_tab("/schedule").has_text(css(".day-loads"), "Needs help")
    expect news(ann).size == 2
    expect news(ann)[0]
      == "Dryer 1 is working again, and takes 60 minutes. Your load on Mon, Mar 1 at 9:05 AM can go ahead as booked."
    change_machine(admin, "Dryer 1", it => it.name = "Big dryer")
    expect news(ann).size == 2
  })
}
