import calls { Seen }
import random
import time
import server/saved_state
import server/scenarios { TestClient, wait }
import ./closure { Closure }
import ./loads
import ./machine { CycleMinutes, Kind, Machine }
import ./machines
import ./main { play }
import ./roles { Role }
import ./room { WaitMinutes }
import ./scenes {
  ann_has_load, at, bo_follows_ann, book, booked, break_down, change_machine, change_room, close,
  first_load, from, news, on, open_laundry, resident, why_stranded,
}

test "a shorter wait moves the loads that would wait too long, and no others" with scenarios {
  play(() => {
    (admin, ann, bo) = (open_laundry(), resident("ann"), resident("bo"))
    book(ann, from("10:00"))
    book(bo, from("10:00"))
    change_room(admin, it => it.longest_wait = 5)
    expect booked(ann) == ["Washer 1 10:00-10:40, Dryer 1 10:40-11:40"] and news(ann).is_empty()
    expect booked(bo) == ["Washer 2 10:45-11:35, Dryer 1 11:40-12:40"]
    expect news(bo) == [
      "The room's hours or rules have changed. Your load on Mon, Mar 1 at 10:35 AM now has Washer 2 at 10:45 AM, and then Dryer 1 at 11:40 AM.",
    ]
  })
}

test "the wait can't be cut below that of clothes that are already in the washer" with scenarios {
  play(() => {
    (admin, ann) = (open_laundry(), resident("ann"))
    book(ann, from("09:00", [true, true]))
    wait(45m)
    expect change_room(admin, it => it.longest_wait = 5) fails e
      and e.message.ends_with("Try again at 10:45 AM.")
    wait(1h)
    change_room(admin, it => it.longest_wait = 5)
    expect booked(ann) == ["Washer 2 09:40-10:30, Dryer 1 10:45-11:45"]
  })
}

test "someone whose clothes are in the washer is told once if the room will close on their drying"
    with scenarios {
  play(() => {
    (admin, ann, bo) = (open_laundry(), resident("ann"), resident("bo"))
    book(ann, from("09:00"))
    book(bo, from("09:00", [false]))
    wait(10m)
    change_room(admin, it => it.week[0].closes = at("10:00"), is_warned: true)
    change_room(admin, it => it.note = "We close early today.")
    expect booked(ann) == ["Washer 1 09:05-09:45, Dryer 1 09:45-10:45"] and news(bo).is_empty()
    expect news(ann) == [
      "The room's hours or rules have changed. Your load has begun and couldn't be moved, so please ask the caretaker for help.",
    ]
  })
}

test "someone whose wash or drying is running is told if the room will close before it's done"
    with scenarios {
  play(() => {
    (admin, ann, bo) = (open_laundry(), resident("ann"), resident("bo"))
    book(ann, from("09:00"))
    book(bo, from("09:45", [false]))
    wait(50m)
    change_room(admin, it => it.week[0].opens = at("09:50"))
    change_room(admin, it => it.week[0].closes = at("10:45"))
    expect news(ann).is_empty() and news(bo).is_empty()
    change_room(admin, it => it.week[0].closes = at("10:00"), is_warned: true)
    for person in [ann, bo] {
      expect news(person).map(it => it.contains("ask the caretaker for help")) == [true]
    }
  })
}

test "lower limits on loads and days cancel nothing" with scenarios {
  play(() => {
    (admin, ann) = (open_laundry(), resident("ann"))
    book(ann, from("10:00", [true, true], day: 10))
    change_room(admin, it => (it.load_limit, it.days_ahead) = (1, 1))
    expect booked(ann).size == 2 and news(ann).is_empty()
  })
}

// ## A dryer that won't start

test "a drying whose dryer won't start gets another from the next minute, within the longest wait"
    with scenarios {
  play(() => {
    (admin, ann) = ann_has_load()
    admin.send(Server.machines.add(:dryer, "Dryer 2", 60))
    (later, drying, ending) = each(
      (48m, "Dryer 2 09:49-10:49", "now has Washer 1 at 9:05 AM, and then Dryer 2 at 9:49 AM."),
      (59m, "Dryer 2 10:00-11:00", "now has Washer 1 at 9:05 AM, and then Dryer 2 at 10:00 AM."),
      (60m, "Dryer 1 09:45-10:45", "couldn't be moved, so please ask the caretaker for help."),
    )
    wait(later)
    break_down(admin, "Dryer 1", is_warned: later == 60m)
    expect booked(ann) == ["Washer 1 09:05-09:45, {drying}"]
    expect news(ann).map(it => it.starts_with("Dryer 1 is out of order.") and it.ends_with(ending))
      == [true]
  })
}

test "a dryer that's added after a drying's start gets that load only if its own is out of order"
    with scenarios {
  play(() => {
    (admin, ann) = ann_has_load()
    wait(10m)
    is_broken = each(true, false)
    if is_broken { break_down(admin, "Dryer 1", is_warned: true) }
    wait(40m)
    admin.send(Server.machines.add(:dryer, "Dryer 2", 60))
    if is_broken {
      expect booked(ann) == ["Washer 1 09:05-09:45, Dryer 2 09:51-10:51"]
      expect news(ann).size == 2 and news(ann)[0].ends_with("and then Dryer 2 at 9:51 AM.")
    } else {
      expect booked(ann) == ["Washer 1 09:05-09:45, Dryer 1 09:45-10:45"] and news(ann).is_empty()
    }
  })
}

test "of two stranded loads, the one that started first gets a new dryer" with scenarios {
  play(() => {
    (admin, ann, bo) = bo_follows_ann()
    wait(42m)
    break_down(admin, "Dryer 1", is_warned: true)
    admin.send(Server.machines.add(:dryer, "Dryer 2", 70))
    expect booked(ann) == ["Washer 1 09:05-09:45, Dryer 2 09:45-10:55"]
    expect booked(bo) == ["Washer 2 09:40-10:30, Dryer 1 10:45-11:45"]
  })
}

test "the first to start gets a new or a repaired dryer, even if it's last by any other order"
    with scenarios {
  play(() => {
    (admin, ann, bo) = (open_laundry(), resident("ann"), resident("bo"))
    change_room(admin, it => it.longest_wait = 60)
    admin.send(Server.machines.add(:dryer, "Dryer 2", 70))
    break_down(admin, "Dryer 2")
    book(ann, from("09:10"))
    book(bo, from("09:00"))
    wait(20m)
    break_down(admin, "Dryer 1", is_warned: true)
    dryer = each("Dryer 2", "Dryer 3")
    if dryer == "Dryer 2" {
      change_machine(admin, dryer, it => it.is_out_of_order = false)
    } else {
      admin.send(Server.machines.add(:dryer, dryer, 70))
    }

    expect booked(ann) == ["Washer 1 09:10-09:50, Dryer 1 09:50-10:50"]
    expect booked(bo) == ["Washer 2 09:05-09:55, {dryer} 09:55-11:05"]
  })
}

// ## A dryer that's repaired

test "a repair after a stranded drying's start gives it a whole new cycle, or says what's left"
    with scenarios {
  play(() => {
    (admin, ann) = ann_has_load()
    wait(10m)
    break_down(admin, "Dryer 1", is_warned: true)
    (later, drying, ending) = each(
      (10m, "09:45-10:45", "can go ahead as booked."),
      (34m, "09:45-10:45", "can go ahead as booked."),
      (35m, "09:46-10:46", "and then Dryer 1 at 9:46 AM."),
      (45m, "09:56-10:56", "and then Dryer 1 at 9:56 AM."),
      (50m, "09:45-10:45", "couldn't get a whole new cycle. 45 minutes are left on Dryer 1."),
      (94m, "09:45-10:45", "couldn't get a whole new cycle. 1 minute is left on Dryer 1."),
    )
    wait(later)
    change_machine(admin, "Dryer 1", it => it.is_out_of_order = false)
    expect booked(ann) == ["Washer 1 09:05-09:45, Dryer 1 {drying}"]
    expect news(ann).size == 2 and news(ann)[0].ends_with(ending)
    expect why_stranded(ann) is none
  })
}

test "the new cycle can be on another dryer, bumps nobody, and is only tried at the repair"
    with scenarios {
  play(() => {
    ((admin, ann, bo), cy) = (bo_follows_ann(), resident("cy"))
    admin.send(Server.machines.add(:dryer, "Dryer 2", 90))
    book(cy, from("09:45"))
    wait(46m)
    break_down(admin, "Dryer 1", is_warned: true)
    is_freed_first = each(true, false)
    giving_back = Server.loads.give_back(Seen.of(first_load(cy)), "Washer 1")
    if is_freed_first { cy.send(giving_back) }
    change_machine(admin, "Dryer 1", it => it.is_out_of_order = false)
    if not is_freed_first { cy.send(giving_back) }
    change_machine(admin, "Dryer 1", it => it.name = "Old dryer")
    drying = if is_freed_first { "Dryer 2 09:47-11:17" } else { "Old dryer 09:45-10:45" }
    expect booked(ann) == ["Washer 1 09:05-09:45, {drying}"] and news(ann).size == 2
    expect booked(bo) == ["Washer 2 09:40-10:30, Old dryer 10:45-11:45"]
  })
}

// ## A drying that had already lost its place

// Ann is washing, and is stranded on Dryer 1. Bo has Washer 2 at 9:10, and Dryer 2 at 10:00.
fn ann_is_stranded() -> (TestClient, TestClient, TestClient) {
  ((admin, ann), bo) = (ann_has_load(), resident("bo"))
  admin.send(Server.machines.add(:dryer, "Dryer 2", 60))
  book(bo, from("09:10"))
  wait(6m)
  break_down(admin, "Dryer 1", is_warned: true)
  (admin, ann, bo)
}

const anns_load = "Washer 1 09:05-09:45, Dryer 1 09:45-10:45"

test "a quicker washer doesn't give its load's dryer to a stranded neighbor" with scenarios {
  play(() => {
    (admin, ann, bo) = ann_is_stranded()
    change_machine(admin, "Washer 2", it => it.minutes = 45)
    expect booked(bo) == ["Washer 2 09:10-09:55, Dryer 2 09:55-10:55"]
    expect booked(ann) == [anns_load] and why_stranded(ann) is not none and news(ann).size == 1
  })
}

test "a stranded drying gets only the time that a quicker dryer's load leaves free" with scenarios {
  play(() => {
    (admin, ann, bo) = ann_is_stranded()
    change_machine(admin, "Dryer 2", it => it.minutes = 55)
    expect booked(bo) == ["Washer 2 09:10-10:00, Dryer 2 10:00-10:55"]
    expect booked(ann) == [anns_load] and why_stranded(ann) is not none and news(ann).size == 1

    change_machine(admin, "Dryer 2", it => it.minutes = 15)
    expect booked(bo) == ["Washer 2 09:10-10:00, Dryer 2 10:00-10:15"]
    expect booked(ann) == ["Washer 1 09:05-09:45, Dryer 2 09:45-10:00"]
      and why_stranded(ann) is none
    expect news(ann).size == 2 and news(ann)[0].ends_with("and then Dryer 2 at 9:45 AM.")
  })
}

// ## Several loads that are washing

test "wet clothes take the old time of a later load that moves to another dryer" with scenarios {
  play(() => {
    (admin, ann, bo) = bo_follows_ann()
    admin.send(Server.machines.add(:dryer, "Dryer 2", 60))
    close(admin, "Dryer 2", on(1, "09:00"), on(1, "10:30"))
    wait(42m)
    change_machine(admin, "Dryer 1", it => it.minutes = 65)
    expect booked(ann) == ["Washer 1 09:05-09:45, Dryer 1 09:45-10:50"]
      and why_stranded(ann) is none
    expect booked(bo) == ["Washer 2 09:40-10:30, Dryer 2 10:30-11:30"]
    expect news(ann).map(it => it.ends_with("and then Dryer 1 at 9:45 AM.")) == [true]
    expect news(bo).map(it => it.ends_with("and then Dryer 2 at 10:30 AM.")) == [true]
  })
}

test "a later load's time is only taken if that load still gets a dryer" with scenarios {
  play(() => {
    (admin, ann, bo) = bo_follows_ann()
    (longest_wait, anns, bos) =
      each((80, "10:50-11:50", "11:50-12:50"), (79, "09:45-10:45", "10:50-11:50"))
    change_room(admin, it => it.longest_wait = longest_wait)
    wait(40m)
    (start, end) = (on(1, "09:45"), on(1, "10:50"))
    if longest_wait == 79 {
      expect close(admin, "Dryer 1", start, end) fails e
        and e.message
          == "This leaves 1 load begun, with no way to finish:\nann (4B), Mon, Mar 1 at 9:05 AM\n"
    }

    close(admin, "Dryer 1", start, end, is_warned: longest_wait == 79)
    expect booked(ann) == ["Washer 1 09:05-09:45, Dryer 1 {anns}"]
    expect booked(bo) == ["Washer 2 09:40-10:30, Dryer 1 {bos}"]
    expect (why_stranded(ann) is not none) == (longest_wait == 79) and why_stranded(bo) is none
    expect news(ann).size == 1 and news(bo).size == 1
  })
}

test "a queue for a slower dryer moves up as one, or else its first load is stranded"
    with scenarios {
  play(() => {
    (admin, people) = (open_laundry(), ["ann", "bo", "cy"].map(name => resident(name)))
    change_room(admin, it => it.longest_wait = 120)
    admin.send(Server.machines.add(:washer, "Washer 3", 60))
    for person in people { book(person, from("09:05")) }
    washes = ["Washer 1 09:05-09:45", "Washer 2 09:05-09:55", "Washer 3 09:05-10:05"]
    for i, drying in ["09:45-10:45", "10:45-11:45", "11:45-12:45"] {
      expect booked(people[i]) == ["{washes[i]}, Dryer 1 {drying}"]
    }

    wait(10m)
    (minutes, dryings) = each(
      (70, ["09:45-10:55", "10:55-12:05", "12:05-13:15"]),
      (71, ["09:45-10:45", "10:45-11:56", "11:56-13:07"]),
    )
    if minutes == 71 {
      expect change_machine(admin, "Dryer 1", it => it.minutes = minutes) fails e
        and e.message
          == "This leaves 1 load begun, with no way to finish:\nann (4B), Mon, Mar 1 at 9:05 AM\n"
    }

    change_machine(admin, "Dryer 1", it => it.minutes = minutes, is_warned: minutes == 71)
    for i, person in people {
      expect booked(person) == ["{washes[i]}, Dryer 1 {dryings[i]}"] and news(person).size == 1
      expect (why_stranded(person) is not none) == (minutes == 71 and i == 0)
    }
  })
}

test "a stranded load gets the time that a later stranded one leaves" with scenarios {
  play(() => {
    (admin, ann, bo) = bo_follows_ann()
    admin.send(Server.machines.add(:dryer, "Dryer 2", 60))
    close(admin, "Dryer 2", on(1, "09:00"), on(1, "10:30"))
    break_down(admin, "Dryer 2")
    wait(40m)
    close(admin, "Dryer 1", on(1, "11:00"), on(1, "12:00"), is_warned: true)
    close(admin, "Dryer 1", on(1, "09:45"), on(1, "09:50"), is_warned: true)
    change_machine(admin, "Dryer 2", it => it.is_out_of_order = false)
    expect booked(bo) == ["Washer 2 09:40-10:30, Dryer 2 10:30-11:30"]
    expect booked(ann) == ["Washer 1 09:05-09:45, Dryer 1 09:50-10:50"]
  })
}

test "removing a machine gives a stranded drying another try too" with scenarios {
  play(() => {
    (admin, ann, bo) = ann_is_stranded()
    bo.send(Server.loads.give_back(Seen.of(first_load(bo))))
    expect booked(ann) == [anns_load]
    washer_2 = admin.send(Server.machines.list())[1]
    admin.send(Server.machines.remove(Seen.of(washer_2)))
    expect booked(ann) == ["Washer 1 09:05-09:45, Dryer 2 09:45-10:45"]
  })
}

// ## A full room

// The machines' ids count from "0". The even ones are washers, and the odd ones are dryers.
fn empty_room(machine_count: Int, minutes_of: fn(Kind, Int) -> Int) -> State {
  var db = State {}
  for i in 0..machine_count {
    kind: Kind = if i % 2 == 0 { :washer } else { :dryer }
    db.machines.put("{i}", Machine { id: "{i}", kind, name: "{i}", minutes: minutes_of(kind, i) })
  }

  db
}

// Books a load at the earliest that it fits from `start` until closing time, if it fits at all.
fn add_load(edit db: State, id: Str, start: Minute, needs_drying: Bool) {
  found = db.planner_for(Span { start, end: 1320 }).earliest(needs_drying) else return
  db.loads.put(id, Load { owner_id: id, slot: found })
}

// Loads are booked one after another for as long as any fits.
fn full_room(machine_count: Int, days: Int) -> State {
  var db = empty_room(machine_count, (_, i) => 40 + i % 4 * 7)
  for day in 0..days {
    var laundry = db.planner_for(Span { start: day * 1440, end: (day + 1) * 1440 })
    for i, planned in laundry.plan(List.filled_by(500, n => n % 4 != 0)) {
      db.loads.put("{day}-{i}", Load { owner_id: "{day}-{i / 3}", slot: planned })
    }
  }

  db
}

// Makes a caretaker's change, and checks it against every rule and against what residents expect.
fn check_change(before: State, now: Minute, make_edit: fn(edit State)) -> ignorable State {
  var after = copy before
  var tx = saved_state.fake_tx("cy", span.moment_of(now), Role.caretaker.rank())
  make_edit(edit after)
  cause = Cause { reason: "", old_clock: before.room.clock() }
  canceled = refit_loads(edit after, edit tx, before, cause)
  load_news.tell_cleared(edit after, edit tx, before, cause)
  load_news.tell_stranded(edit after, edit tx, after.stranded_since(before, now), cause)
  saved_state.run_rules(before, after, edit tx)
  expect tx.broken_rule.map(rule => "{rule.text()}")
    == after.late_dryings(now).first().map(_ => "a lower limit leaves no load waiting too long")
  expect after.loads.size() + canceled.size == before.loads.size()
  expect canceled.all(load => now < load.slot.start())
  for (id, load) in after.unfinished_loads(now) {
    was = before.loads.get(id) else panic("no load is added")
    expect 0 <= load.slot.start() - was.slot.start() <= 30
    expect load == was or not still_fits(after, was.slot, now, none)
    expect load.slot.start() <= now or still_fits(after, load.slot, now, none)
    expect not has_lost_drying(after, load, now) or not has_dryer_after(after, load, now)
  }

  after
}

test "any change to a full room keeps the rules" (
  hour: time.Hour,
  closes: time.Hour,
  longest_wait: WaitMinutes,
  minutes: CycleMinutes,
  changed: u8,
  broken: u8,
) {
  check_change(full_room(4, days: 1), hour * 60, db => {
    db.room.longest_wait = longest_wait
    db.room.week[3].closes.hour = closes  // Minute 0 was on a Thursday.
    _ = db.machines.update("{changed % 6}", it => it.minutes = minutes)
    _ = db.machines.update("{broken % 6}", it => it.is_out_of_order = true)
  })
}

test "any closure of a full room keeps the rules, and leaves in it only loads that have begun" (
  hour: time.Hour,
  delay: u8,
  length: u8,
  closed: u8?,
) {
  now = hour * 60
  (start, machine_id) = (now + delay, closed.map(it => "{it % 4}"))
  shut = Closure { machine_id, start, end: start + 1 + length, reason: "Repair" }
  after = check_change(full_room(4, days: 1), now, db => db.closures.put("shut", shut))
  for (_, load) in after.unfinished_loads(now) {
    is_in_it = load.slot.runs().any(run => {
      (machine_id else run.machine_id) == run.machine_id
        and run.start < shut.end
        and start < run.end
    })

    expect is_in_it == (after.why_stranded(load.slot, now) is not none)
  }
}

// Its loads were asked for at any time and in any order. The dryers are quick, so it's the washers
// that are in demand.
fn patchy_room(seed: u64) -> State {
  var rng = random.new(seed)
  machine_count = 3 + rng.below(3)
  var db = empty_room(machine_count, (kind, _) => {
    if kind is :washer { 40 + rng.below(40) } else { 15 + rng.below(20) }
  })

  for i in 0..60 {
    add_load(edit db, "{i}", 420 + rng.below(800), rng.below(3) > 0)
  }

  db
}

type Cut = Int where 1 <= it <= 30

// Each load could keep its machines and its drying, by washing at most that much later.
test "a cycle that's up to 30 minutes shorter cancels and strands nothing" (seed: u64, cut: Cut) {
  before = patchy_room(seed)
  for id in before.machines.all().keys() {
    for now in [0, 500] {
      after = check_change(before, now, db => {
        _ = db.machines.update(id, it => it.minutes = max(10, it.minutes - cut))
      })

      expect after.loads.size() == before.loads.size()
      expect after.stranded_since(before, now).is_empty()
    }
  }
}

test "whenever a dryer breaks, no wet clothes are left on it beside one that's free in time" {
  before = patchy_room(u64(each(0..8)))
  for dry in before.loads.all().values().filter_map(load => load.slot.dry) {
    for now in [-1, 0, 1, 14, 15].map(it => dry.start + it) {
      after = check_change(before, now, db => {
        _ = db.machines.update(dry.machine_id, it => it.is_out_of_order = true)
      })

      for (_, load) in after.unfinished_loads(now) {
        expect load.slot.dry?.machine_id != dry.machine_id or not has_dryer_after(after, load, now)
      }
    }
  }
}

// Tries every dryer at every minute of the longest wait that's still to come.
fn has_dryer_after(db: State, load: Load, now: Minute) -> Bool {
  taken = db.loads.all().values().filter(it => it != load).flat_map(it => it.slot.runs())
  washed = load.slot.wash.end
  for dryer in db.all_machines() {
    for start in max(washed, now + 1)..=washed + db.room.longest_wait {
      run = Run { machine_id: dryer.id, start, end: start + dryer.minutes }
      if not taken.any(it => it.clashes_with(run)) and db.allows(run, :dryer) { return true }
    }
  }

  false
}

// ## One change after another

// The washers are quicker than the dryers, so by minute 500 several loads are waiting to be dried.
fn crowded_room(edit rng: random.Rng) -> State {
  longest_wait = [15, 40, 60, 120][rng.below(4)]
  var db = empty_room(6, (kind, _) => (if kind is :washer { 20 } else { 30 }) + rng.below(40))
  db.room.longest_wait = longest_wait
  for i in 0..4 + rng.below(8) { add_load(edit db, "{i}", 460 + rng.below(60), true) }
  db
}

// The same seed makes the same change.
fn make_any_change(edit db: State, now: Minute, seed: Int) {
  var rng = random.new(u64(seed))
  id = "{[0, 1, 1, 1, 3, 3, 5][rng.below(7)]}"  // It's mostly a dryer.
  start = now + rng.below(60)
  shut = Closure { machine_id: id, start, end: start + 1 + rng.below(60), reason: "Repair" }
  match rng.below(5) {
    0 => _ = db.machines.update(id, it => it.is_out_of_order = true)
    1 => db.closures.put("{seed}", shut)
    2 => db.closures.put("{seed}", Closure { ..shut, machine_id: none })
    else => _ = db.machines.update(id, it => it.minutes = max(10, it.minutes + rng.below(31) - 10))
  }
}

// It may still move, and its dryer, the hours or a closure rule out the time that it has.
fn has_lost_drying(db: State, load: Load, now: Minute) -> Bool {
  load.slot.dry is some(dry) and db.can_move_drying(dry, now) and not db.allows(dry, :dryer)
}

test "no change leaves wet clothes stranded beside a dryer that's free in time" (seed: u64) {
  var rng = random.new(seed)
  for _ in 0..10 {
    var db = crowded_room(edit rng)
    for now in 500..540 by 8 {
      change = rng.below(1_000_000)
      db = check_change(db, now, it => make_any_change(edit it, now, change))
    }
  }
}

test "neighbors move just as if a drying that had lost its place were staying put" (seed: u64) {
  var rng = random.new(seed), db = crowded_room(edit rng)
  for now in 490..520 by 5 {
    // In the twin, nobody wants a dryer for those clothes, and their times are closed instead.
    var twin = copy db
    for (id, load) in db.unfinished_loads(now).filter(((_, it)) => has_lost_drying(db, it, now)) {
      Run { machine_id, start, end } = load.slot.dry else panic("it has a drying")
      twin.closures.put("kept by {id}", Closure { machine_id, start, end, reason: "Kept" })
      twin.loads.put(id, Load { ..load, slot: Slot { ..load.slot, dry: none } })
    }

    change = rng.below(1_000_000)
    db = check_change(db, now, it => make_any_change(edit it, now, change))
    twin = check_change(twin, now, it => make_any_change(edit it, now, change))
    for (id, load) in twin.unfinished_loads(now) {
      if load.slot.is_dried() and not has_lost_drying(twin, load, now) {
        expect db.loads.get(id) == load
      }
    }
  }
}

test "a dryer breaks in a large room that's booked solid for four weeks" {
  set_time_limit(120s)
  before = full_room(20, days: 28)
  expect before.loads.size() > 4000
  check_change(before, 600, db => { _ = db.machines.update("1", it => it.is_out_of_order = true) })
  expect before.planner_for(Span { start: 0, end: 28 * 1440 }).earliest(true) is none
}

// Each of ten dryers has two hours of wet clothes waiting for it.
fn room_with_long_queues() -> State {
  var db = empty_room(20, (kind, i) => if kind is :washer { 10 } else { 15 + i % 7 })
  db.room.longest_wait = 120
  var laundry = db.planner_for(Span { start: 420, end: 1320 })
  for i, planned in laundry.plan(List.filled(300, true)) {
    db.loads.put("{i}", Load { owner_id: "{i}", slot: planned })
  }

  db
}

test "a room is closed and reopened while dozens of loads are waiting for dryers" {
  set_time_limit(120s)
  (before, now) = (room_with_long_queues(), 700)
  expect before.loads_during(Span { start: now, end: now + 1 }).size > 80
  shut = Closure { machine_id: none, start: now + 5, end: now + each(30, 110), reason: "Repair" }
  closed = check_change(before, now, db => db.closures.put("shut", shut))
  check_change(closed, now, db => {
    db.closures.remove("shut")
    _ = db.machines.update("1", it => it.minutes = 10)
  })
}
