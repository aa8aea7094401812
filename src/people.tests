import test_tabs { css, open_tab }
import server/scenarios { TestClient, anonymous, becomes_true, checkpoint, wait }
import ./account { join_by_form, joined, mailed_code, signed_in }
import ./main { play }
import ./people
import ./reset
import ./roles { Role }
import ./scenes { book, booked, from, open_laundry }

// Returns someone whom the admin has invited, and their account's id.
pub fn invited(name: Str, role: Role = :resident) -> (TestClient, Text) {
  (admin, since) = (signed_in("admin"), checkpoint())
  admin.send(Server.people.invite(name, "4B", "{name}@example.com", role))
  anonymous().send(Server.reset.set_password(mailed_code(name, since), "a-password"))
  (signed_in(name), id_of(admin, name))
}

fn id_of(staff: TestClient, name: Str) -> Text {
  everyone = staff.send(Server.people.list())
  copy (everyone.first_where(it => it.email == "{name}@example.com") else panic("not listed")).id
}

test "an admin invites someone as a caretaker, demotes them, and disables them"
    with scenarios, test_tabs {
  play(() => {
    (office, since) = (signed_in("admin").open_tab("/account"), checkpoint())
    office.click("People")
    office.click("Invite someone")
    office.type("Their name", "ann")
    office.type("Their email", "ann@example.com")
    office.type("Their role", "caretaker")
    office.click("Invite")
    anonymous().send(Server.reset.set_password(mailed_code("ann", since), "a-password"))

    ann = signed_in("ann")
    expect ann.send(Server.people.list()).size == 2
    office.click("Change ann@example.com")
    office.click("Make resident")
    expect ann.send(Server.people.list()) fails e and e.kind is :forbidden
    office.click("Change ann@example.com")
    office.click("Disable")
    expect office.is_visible("Disable ann?")
    office.click("Disable")
    expect ann.send(Server.people.list()) fails e and e.kind is :signed_out
  })
}

test "a caretaker can't give a role, or change their equals or an admin" with scenarios {
  play(() => {
    ((ann, _), _) = (invited("ann", :caretaker), invited("bo", :caretaker))
    inviting = Server.people.invite("cy", "", "cy@example.com", :caretaker)
    expect ann.send(inviting) fails e and e.kind is :forbidden
    for person in ann.send(Server.people.list()) {
      expect ann.send(Server.people.set_disabled(person.id, true)) fails e and e.kind is :forbidden
    }
  })
}

test "an admin can disable another, even the first, but not themselves" with scenarios {
  play(() => {
    ((ann, ann_id), first) = (invited("ann", :admin), signed_in("admin"))
    ann.send(Server.people.set_disabled(id_of(ann, "admin"), true))
    expect first.send(Server.people.list()) fails e and e.kind is :signed_out
    expect ann.send(Server.people.set_disabled(ann_id, true)) fails e and e.kind is :forbidden
  })
}

test "someone who joins waits until a caretaker lets them in" with scenarios, test_tabs {
  play(() => {
    ann = open_tab("/")
    join_by_form(ann, "ann")
    expect ann.is_visible("Almost there")

    office = invited("cy", :caretaker).0.open_tab("/people")
    expect office.texts(css(".waiting-count")) == ["1 waiting"]
    expect office.texts(css(".newcomers small")) == ["Apartment 4B · ann@example.com"]
    office.click("Let in ann@example.com")
    expect becomes_true(15s, () => ann.is_visible("Nothing booked"))
    expect office.count(css(".waiting-count")) == 0
  })
}

test "only a caretaker lets someone in, and that demotes nobody" with scenarios {
  play(() => {
    (admin, stranger, (ann, _)) = (signed_in("admin"), joined("mal"), invited("ann"))
    letting_in = Server.people.let_in(id_of(admin, "mal"))
    expect stranger.send(letting_in) fails e and e.kind is :forbidden
    expect ann.send(letting_in) fails e and e.kind is :forbidden

    (cy, cy_id) = invited("cy", :caretaker)
    admin.send(Server.people.let_in(cy_id))
    expect cy.send(Server.account.me()).is_caretaker
  })
}

test "a newcomer who is turned away is signed out" with scenarios, test_tabs {
  play(() => {
    stranger = joined("mal")
    office = invited("cy", :caretaker).0.open_tab("/people")
    office.click("Turn away mal@example.com")
    expect office.count(css(".newcomers")) == 0
    expect stranger.send(Server.account.me()) fails e and e.kind is :signed_out
  })
}

test "a late decision on a newcomer leaves alone someone who has since been let in"
    with scenarios, test_tabs {
  play(() => {
    (admin, ann) = (open_laundry(), joined("ann"))
    office = invited("cy", :admin).0.open_tab("/people")
    office.set_network(:late_request(5s))
    office.click("{each("Let in", "Turn away")} ann@example.com")
    role = each(Role.resident, Role.caretaker, Role.admin)
    admin.send(Server.people.set_role(id_of(admin, "ann"), role))
    book(ann, from("14:00"))
    everyone = admin.send(Server.people.list())
    wait(10s)
    expect admin.send(Server.people.list()) == everyone and booked(ann).size == 1
  })
}
