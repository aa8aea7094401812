import server/scenarios { wait }
import ./main { play }
import ./scenes { book, booked, first_load, from, open_laundry, resident }

with scenarios

test "giving a load back frees its washer and its dryer, and a neighbor can't do that" {
  play(() => {
    (_, ann, bo) = (open_laundry(), resident("ann"), resident("bo"))
    book(ann, from("10:00", [true, true]))
    giving_back = Server.loads.give_back(Seen.of(first_load(ann)))
    expect bo.send(giving_back) fails e and e.kind is :not_found
    ann.send(giving_back)
    expect ann.send(giving_back) fails e and e.message == "That load is no longer booked."
    expect booked(ann) == ["Washer 2 10:35-11:25, Dryer 1 11:40-12:40"]
    book(bo, from("10:00"))
    expect booked(bo) == ["Washer 1 10:00-10:40, Dryer 1 10:40-11:40"]
  })
}

test "a load can be given back once it has begun, but not once it's done" {
  play(() => {
    (_, ann) = (open_laundry(), resident("ann"))
    book(ann, from("09:10", [false, true]))
    wash_only = first_load(ann)
    wait(50m)
    expect ann.send(Server.loads.give_back(Seen.of(wash_only))) fails e
      and e.message == "That load is already done."
    ann.send(Server.loads.give_back(Seen.of(first_load(ann))))
    expect booked(ann).is_empty()
  })
}
