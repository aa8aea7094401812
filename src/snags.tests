import test_tabs { css }
import server/scenarios { TestClient, wait }
import ./main { play }
import ./notices
import ./scenes {
  ann_has_load, at, bo_follows_ann, booked, break_down, change_machine, change_room,
  expect_needs_help, news,
}

with scenarios, test_tabs

test "a stranded load's card and row say that it needs help, and why" {
  play(() => {
    (admin, ann) = ann_has_load()
    wait(10m)
    break_down(admin, "Dryer 1", is_warned: true)
    ann.send(Server.notices.dismiss(ann.send(Server.notices.mine())[0].id))
    for later in [10m, 30m] {
      wait(later)
      expect_needs_help(admin, ann, "Dryer 1 is out of order.")
    }
  })
}

test "once its dryer is repaired, a load's owner is told once that it can go ahead" {
  play(() => {
    (admin, ann) = ann_has_load()
    wait(10m)
    break_down(admin, "Dryer 1", is_warned: true)
    wait(10m)
    change_machine(admin, "Dryer 1", it => it.is_out_of_order = false)
    expect booked(ann) == ["Washer 1 09:05-09:45, Dryer 1 09:45-10:45"]
    expect ann.open_tab("/").texts(css("article h3")) == ["Washing, 25 min left"]
    expect not admin.open_tab("/schedule").has_text(css(".day-loads"), "Needs help")
    expect news(ann).size == 2
    expect news(ann)[0]
      == "Dryer 1 is working again, and takes 60 minutes. Your load on Mon, Mar 1 at 9:05 AM can go ahead as booked."
    change_machine(admin, "Dryer 1", it => it.name = "Big dryer")
    expect news(ann).size == 2
  })
}

test "a mark for the weekly hours goes, with no notice, as soon as the room opens" {
  play(() => {
    (admin, ann) = ann_has_load()
    wait(10m)
    change_room(admin, it => it.week[0].opens = at("09:30"), is_warned: true)
    for (later, heading) in [(19m, "Needs help"), (1m, "Washing, 15 min left")] {
      wait(later)
      expect ann.open_tab("/").texts(css("article h3")) == [heading] and news(ann).size == 1
    }
  })
}

// In the order that a card gives them, with those that stop the wash first.
table Trouble | reason: Str {
  washer      | "Washer 1 is out of order."
  closing     | "The room closes before this load is done."
  dryer       | "Dryer 1 is out of order."
  cycle       | "Dryer 1 now takes longer than was booked."
}

// Each strands Ann's load at 9:41, when Bo follows her and both are washing.
fn set_trouble(admin: TestClient, trouble: Trouble, is_on: Bool) {
  match trouble {
    :washer => change_machine(admin, "Washer 1", it => it.is_out_of_order = is_on, is_on)
    :dryer => change_machine(admin, "Dryer 1", it => it.is_out_of_order = is_on, is_on)
    :cycle =>
      change_machine(admin, "Dryer 1", it => it.minutes = if is_on { 70 } else { 60 }, is_on)
    :closing => {
      change_room(admin, it => it.week[0].closes = at(if is_on { "09:44" } else { "22:00" }), is_on)
    }
  }
}

fn go_aheads(person: TestClient) -> Int {
  news(person).count(it => it.ends_with("can go ahead as booked."))
}

test "whatever strands a load is shown until the last of it ends, and only then can it go ahead" {
  set_time_limit(2m)
  (first, second): (Trouble, Trouble) =
    each((:washer, :dryer), (:dryer, :closing), (:cycle, :closing), (:closing, :cycle))
  play(() => {
    (admin, ann, _) = bo_follows_ann()
    wait(41m)
    set_trouble(admin, first, true)
    expect_needs_help(admin, ann, first.reason)
    set_trouble(admin, second, true)
    both = Trouble.all.filter(it => it == first or it == second)
    expect_needs_help(admin, ann, both.map(it => it.reason).join(" "))
    set_trouble(admin, first, false)
    expect_needs_help(admin, ann, second.reason)
    expect go_aheads(ann) == 0
    set_trouble(admin, second, false)
    change_room(admin, it => it.note = "All is well.")
    expect go_aheads(ann) == 1 and news(ann).size == 3
    expect ann.open_tab("/").texts(css("article h3, .snags")) == ["Washing, 4 min left"]
  })
}

test "a drying that's too short still needs help after its start, unless it was running by then" {
  play(() => {
    (admin, ann, _) = bo_follows_ann()
    wait(41m)
    set_trouble(admin, :cycle, true)
    wait(9m)
    expect_needs_help(admin, ann, Trouble.cycle.reason)
    set_trouble(admin, :cycle, false)
    expect news(ann).size == 2
    expect news(ann)[0].ends_with("can go ahead. 55 minutes are left on Dryer 1.")

    // Her drying is now running, on the cycle that she booked.
    change_machine(admin, "Dryer 1", it => it.minutes = 70)
    expect ann.open_tab("/").texts(css("article h3")) == ["Drying, 55 min left"]
  })
}
