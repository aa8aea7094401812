import calls { Edit, Seen }
import server/access_test { Customer }
import server/scenarios { TestClient, anonymous }
import server/two_worlds
import ./account { Details, joined, signed_in }
import ./booking
import ./closures
import ./loads
import ./machines
import ./main { play }
import ./oversight
import ./people { invited }
import ./scenes {
  book, break_down, choosing, confirming, first_load, from, on, open_laundry, resident,
}

// This fails if a user can see or change what's another's, or use what's only for staff. It finds
// each export by itself. What the app is meant to share is listed here.
test "each route keeps users apart" with scenarios {
  set_time_limit(5m)
  access_test.run(play_with_machines, set_up_users, [
    :shared("/_calls/account/join"),
    :shared("/_calls/reset/*"),
    :shared("/_calls/house_rules/get"),
    :shared_reply("/_calls/booking/offer"),  // A plan depends on what others have booked.
    :shared_reply("/_calls/closures/upcoming"),
    :shared_reply("/_calls/schedule/sheet"),
    :shared_reply("/_calls/right_now/glance"),
  ])
}

// The test above lets a `:shared` route send anything. This one plays a scene twice, changing only
// a secret, and fails if any route then sends an outsider something different.
test "only a caretaker can tell what a resident's email address is" with scenarios {
  set_time_limit(5m)
  two_worlds.run(play_with_machines, worlds => {
    (admin, (bo, _)) = (signed_in("admin"), invited("bo"))
    _ = worlds.secretly_either(
      owner: admin,
      outsiders: [bo, anonymous()],
      () => admin.post_call(Server.people.invite("Ann", "4B", "ann@example.com", :resident)),
      () => admin.post_call(Server.people.invite("Ann", "4B", "amy@example.com", :resident)),
    )
    book_loads(bo)
  })
}

test "a resident can't tell which neighbor has a machine" with scenarios {
  set_time_limit(5m)
  two_worlds.run(play_with_machines, worlds => {
    (ann, bo, cy) = (resident("ann"), resident("bo"), resident("cy"))
    same_plan = confirming(ann, from("09:00"))
    _ = worlds.secretly_either(
      owner: signed_in("admin"),
      outsiders: [copy cy, anonymous()],
      () => ann.post_call(same_plan),
      () => bo.post_call(same_plan),
    )
    _ = cy.send(Server.booking.offer(from("09:00")))
    closing = closures.Details { start: on(1, "09:00"), end: on(1, "12:00"), reason: "Who is it?" }
    expect cy.send(Server.closures.add("", none, closing)) fails e and e.kind is :forbidden
    book_loads(cy)
  })
}

test "a resident can't tell a neighbor's name or apartment, or why their load was canceled"
    with scenarios {
  set_time_limit(5m)
  two_worlds.run(play_with_machines, worlds => {
    (admin, ann, bo) = (signed_in("admin"), resident("ann"), resident("bo"))
    book(ann, from("09:00", [true, false]))
    (saved, load) = (ann.send(Server.account.me()).details, Seen.of(first_load(ann)))
    _ = worlds.secretly_either(
      owner: ann,
      outsiders: [copy bo, anonymous()],
      () => {
        admin.send(Server.oversight.cancel(load, "You owe rent."))
        ann.post_call(Server.account.update(Edit.of(saved, Details {
          name: "Ann Lee",
          apartment: "2A",
        })))
      },
      () => {
        admin.send(Server.oversight.cancel(load, "You said that you'd be away."))
        ann.post_call(Server.account.update(Edit.of(saved, Details {
          name: "Zoe",
          apartment: "17C",
        })))
      },
    )
    _ = bo.send(Server.booking.offer(from("09:00")))
    book_loads(bo)
  })
}

// List what a lower role may use after `except`, so that a route that's added later is refused too.
const only_for_admins = """
  /_calls/people/* except /_calls/people/list /_calls/people/invite /_calls/people/withdraw
  /_calls/people/set_disabled /_calls/people/let_in /_calls/people/waiting_count
  /_calls/people/turn_away
  """

fn play_with_machines(scene: fn()) {
  play(() => {
    // The test edits the first machine that it finds. This one gets no loads, so that cancels none.
    admin = signed_in("admin")
    admin.send(Server.machines.add(:washer, "Broken", 50))
    break_down(admin, "Broken")
    _ = open_laundry()
    scene()
  })
}

// This is called for each of two users, on one server. If the test can't make an export work, it
// prints a line to add here, and a release waits for that.
fn set_up_users(name: Str) -> Customer {
  (user, signed_out, admin) = (resident(name), joined("old-{name}"), signed_in("admin"))
  expect signed_out.post("/_calls/sign_out", "").status() == 204
  ((clerk, _), (leaver, leaver_id)) =
    (invited("clerk-{name}", :caretaker), invited("left-{name}", :caretaker))
  book(user, from("15:00", day: 2))
  admin.send(Server.oversight.cancel(Seen.of(first_load(user)), "A notice for {name}"))
  book_loads(user)
  book_loads(leaver)
  Customer {
    people: [user],
    staff: [copy admin, copy clerk],  // They may see every user's data.
    staff_only: [
      "/_calls/people/*",
      "/_calls/machines/*",
      "/_calls/oversight/*",
      "/_calls/house_rules/update",
      "/_calls/house_rules/zones",
      "/_calls/closures/* except /_calls/closures/upcoming",
    ],
    refused: [(signed_out, "/_calls/account/me"), (clerk, only_for_admins)],
    leavers: [(leaver, admin.new_call(Server.people.set_disabled(leaver_id, true)))],
  }
}

// Leaves the person with one load, and shows the test how another is put off and given back.
fn book_loads(person: TestClient) {
  book(person, from("10:00", [false], day: 2))
  person.send(choosing(person, 10))
  person.send(Server.loads.give_back(Seen.of(first_load(person))))
  book(person, from("10:00", [false], day: 2))
}
