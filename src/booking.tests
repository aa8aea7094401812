import tasks
import server/scenarios { TestClient, anonymous, kill, start, wait }
import ./account { joined, signed_in }
import ./main { play }
import ./room { march }
import ./scenes { book, booked, change_room, confirming, first_load, from, open_laundry, resident }
import ./machines

with scenarios

// Also checks that a caller who confirms anyway is told the same.
fn refusal(person: TestClient, request: Request) -> Text {
  :refusal(reason) = person.send(Server.booking.offer(request)) else panic("there's a plan")
  no_slots = List<ShownSlot>()
  expect person.send(Server.booking.confirm(request, Seen.of(no_slots))) fails e
    and e.message == reason
  reason
}

test "each load in turn gets the earliest run, and is still booked after a restart" {
  play(() => {
    (_, ann) = (open_laundry(), resident("ann"))
    book(ann, from("10:00", [true, true, false]))
    kill()
    start([])
    expect booked(ann) == [
      "Washer 1 10:00-10:40, Dryer 1 10:40-11:40",
      "Washer 2 10:35-11:25, Dryer 1 11:40-12:40",
      "Washer 1 10:40-11:20",
    ]
  })
}

test "someone whose dryer has just been taken gets no wash either" {
  play(() => {
    (_, ann, bo) = (open_laundry(), resident("ann"), resident("bo"))
    stale = confirming(bo, from("10:40"))
    book(ann, from("10:00"))
    expect bo.send(stale) fails e and e.message.contains("nothing was booked")
    expect booked(bo).is_empty()
    book(bo, from("10:40"))
    expect booked(bo) == ["Washer 2 10:40-11:30, Dryer 1 11:40-12:40"]
  })
}

test "four neighbors confirm the same plan at once, and exactly one gets it" {
  play(() => {
    _ = open_laundry()
    neighbors = ["ann", "bo", "cy", "di"].map(name => resident(name))
    same_plan = confirming(neighbors[0], from("10:00", [true, true]))
    simulate(only: [], () => {
      replies = tasks.map_index(4, i => neighbors[i].post_call(same_plan))
      expect replies.count(reply => reply.status() == 200) == 1
    })

    expect neighbors.map(it => booked(it).size).sorted() == [0, 0, 0, 2]
  })
}

test "a plan is saved whole and once, even if the server crashes or its disk fails" {
  play(() => {
    (_, ann) = (open_laundry(), resident("ann"))
    call = confirming(ann, from("10:00", [true, true], day: 2))
    same_try = ann.with_header("idempotency-key", "first-plan")
    _ = simulate(() => same_try.post_call(call))
    expect booked(ann).size is 0 | 2
    same_try.send(call)
    expect booked(ann).size == 2
  })
}

test "nothing is booked in the past, by the room's own clock" {
  play(() => {
    (admin, ann) = (open_laundry(), resident("ann"))
    change_room(admin, it => it.zone = "Asia/Tokyo")  // It's 18:00 there.
    stale = confirming(ann, from("12:00"))
    wait(6m)
    expect ann.send(stale) fails e and e.message.contains("nothing was booked")
    book(ann, from("12:00", [false]))
    expect booked(ann) == ["Washer 1 18:10-18:50"]
    wait(6h)
    expect refusal(ann, from("12:00")) == "That day has already passed."
  })
}

test "a load that can't be dried before closing goes to the next open day" {
  play(() => {
    (admin, ann) = (open_laundry(), resident("ann"))
    change_room(admin, it => it.week[1].is_open = false)
    book(ann, from("20:21"))
    expect booked(ann) == ["Washer 1 07:00-07:40, Dryer 1 07:40-08:40"]
    expect first_load(ann).slot.wash.start.day == march(3)
  })
}

test "a request that can't be met is explained" {
  play(() => {
    (admin, ann) = (signed_in("admin"), resident("ann"))
    expect refusal(ann, from("10:00")) == "No washer is working at the moment."
    admin.send(Server.machines.add(:washer, "Washer", 40))
    expect refusal(ann, from("10:00", [false, true])).starts_with("No dryer is working")
    expect refusal(ann, from("10:00", day: 16)) == "You can book up to 14 days ahead."
    expect refusal(ann, from("21:21", [false], day: 15)).starts_with("Nothing is free")
    expect refusal(ann, from("21:20", [false, false], day: 15))
      .starts_with("There's only room for 1 load.")
  })
}

test "a load counts toward its owner's limit until it's done" {
  play(() => {
    (admin, ann, bo) = (open_laundry(), resident("ann"), resident("bo"))
    change_room(admin, it => it.load_limit = 2)
    book(ann, from("09:10", [false]))
    book(bo, from("15:00", [false, false]))
    expect refusal(ann, from("12:00", [false, false])).starts_with("You can have 2 loads booked")
    wait(50m)
    book(ann, from("12:00", [false, false]))
  })
}

test "a stranger gets no plan, and can't confirm one" {
  play(() => {
    (admin, stranger) = (open_laundry(), joined("mal"))
    call = confirming(admin, from("10:00"))
    expect stranger.send(Server.booking.choices()) fails e and e.kind is :forbidden
    expect stranger.send(Server.booking.offer(from("10:00"))) fails e and e.kind is :forbidden
    expect stranger.send(call) fails e and e.kind is :forbidden
    expect anonymous().send(call) fails e and e.kind is :signed_out
  })
}
