import calls { Seen }
import random
import time
import server/saved_state
import server/scenarios { wait }
import ./closure { Closure }
import ./loads
import ./machine { CycleMinutes, Kind, Machine }
import ./main { play }
import ./roles { Role }
import ./room { WaitMinutes }
import ./scenes {
  at, book, booked, break_down, change_machine, change_room, first_load, from, news, open_laundry,
  resident,
}

// ## A change to a machine

test "a broken washer's load is put off by 30 minutes at most" with scenarios {
  play(() => {
    (admin, ann, bo) = (open_laundry(), resident("ann"), resident("bo"))
    book(ann, from("10:00"))
    as_booked = first_load(ann)
    is_in_time = each(true, false)
    book(bo, from(if is_in_time { "09:40" } else { "09:41" }, [false]))
    if not is_in_time {
      expect break_down(admin, "Washer 1") fails e and e.code == "needs_agreement"
      return
    }

    break_down(admin, "Washer 1")
    expect booked(ann) == ["Washer 2 10:30-11:20, Dryer 1 11:20-12:20"]
    expect ann.send(Server.loads.give_back(Seen.of(as_booked))) fails e
      and e.code == "changed_elsewhere"
  })
}

test "a longer cycle pushes back the drying, and the loads that follow" with scenarios {
  play(() => {
    (admin, ann) = (open_laundry(), resident("ann"))
    break_down(admin, "Washer 2")
    book(ann, from("10:00", [true, false]))
    change_machine(admin, "Washer 1", it => it.minutes = 45)
    expect booked(ann) == ["Washer 1 10:00-10:45, Dryer 1 10:45-11:45", "Washer 1 10:45-11:30"]
  })
}

test "a quicker dryer costs nobody their load" with scenarios {
  play(() => {
    (admin, ann, bo, cy) = (open_laundry(), resident("ann"), resident("bo"), resident("cy"))
    change_machine(admin, "Dryer 1", it => it.minutes = 25)
    book(bo, from("10:35"))
    book(ann, from("10:00"))
    book(cy, from("10:50", [false, false]))
    change_machine(admin, "Dryer 1", it => it.minutes = 24)
    expect booked(ann) == ["Washer 2 10:00-10:50, Dryer 1 10:50-11:14"]
    expect booked(bo) == ["Washer 1 10:35-11:15, Dryer 1 11:15-11:39"]
  })
}

// ## A change to the hours or the rules

test "a shorter wait moves the loads that would wait too long, and no others" with scenarios {
  play(() => {
    (admin, ann, bo) = (open_laundry(), resident("ann"), resident("bo"))
    book(ann, from("10:00"))
    book(bo, from("10:00"))
    change_room(admin, it => it.longest_wait = 5)
    expect booked(ann) == ["Washer 1 10:00-10:40, Dryer 1 10:40-11:40"] and news(ann).is_empty()
    expect booked(bo) == ["Washer 2 10:45-11:35, Dryer 1 11:40-12:40"]
    expect news(bo) == [
      "The room's hours or rules have changed. Your load on Mon, Mar 1 at 10:35 AM now has Washer 2 at 10:45 AM, and then Dryer 1 at 11:40 AM.",
    ]
  })
}

test "the wait can't be cut below that of clothes that are already in the washer" with scenarios {
  play(() => {
    (admin, ann) = (open_laundry(), resident("ann"))
    book(ann, from("09:00", [true, true]))
    wait(45m)
    expect change_room(admin, it => it.longest_wait = 5) fails e
      and e.message.ends_with("Try again at 10:45 AM.")
    wait(1h)
    change_room(admin, it => it.longest_wait = 5)
    expect booked(ann) == ["Washer 2 09:40-10:30, Dryer 1 10:45-11:45"]
  })
}

test "someone whose clothes are in the washer is told once if the room will close on their drying"
    with scenarios {
  play(() => {
    (admin, ann, bo) = (open_laundry(), resident("ann"), resident("bo"))
    book(ann, from("09:00"))
    book(bo, from("09:00", [false]))
    wait(10m)
    change_room(admin, it => it.week[0].closes = at("10:00"), is_warned: true)
    change_room(admin, it => it.note = "We close early today.")
    expect booked(ann) == ["Washer 1 09:05-09:45, Dryer 1 09:45-10:45"] and news(bo).is_empty()
    expect news(ann) == [
      "The room's hours or rules have changed. Your load has begun and couldn't be moved, so please ask the caretaker for help.",
    ]
  })
}

test "someone whose wash or drying is running is told if the room will close before it's done"
    with scenarios {
  play(() => {
    (admin, ann, bo) = (open_laundry(), resident("ann"), resident("bo"))
    book(ann, from("09:00"))
    book(bo, from("09:45", [false]))
    wait(50m)
    change_room(admin, it => it.week[0].opens = at("09:50"))
    change_room(admin, it => it.week[0].closes = at("10:45"))
    expect news(ann).is_empty() and news(bo).is_empty()
    change_room(admin, it => it.week[0].closes = at("10:00"), is_warned: true)
    for person in [ann, bo] {
      expect news(person).map(it => it.contains("ask the caretaker for help")) == [true]
    }
  })
}

test "lower limits on loads and days cancel nothing" with scenarios {
  play(() => {
    (admin, ann) = (open_laundry(), resident("ann"))
    book(ann, from("10:00", [true, true], day: 10))
    change_room(admin, it => (it.load_limit, it.days_ahead) = (1, 1))
    expect booked(ann).size == 2 and news(ann).is_empty()
  })
}

// ## A full room

// The machines' ids count from "0". The even ones are washers, and the odd ones are dryers.
fn empty_room(machine_count: Int, minutes_of: fn(Kind, Int) -> Int) -> State {
  var db = State {}
  for i in 0..machine_count {
    kind: Kind = if i % 2 == 0 { :washer } else { :dryer }
    db.machines.put("{i}", Machine { id: "{i}", kind, name: "{i}", minutes: minutes_of(kind, i) })
  }

  db
}

// Books a load at the earliest that it fits from `start` until closing time, if it fits at all.
fn add_load(edit db: State, id: Str, start: Minute, needs_drying: Bool) {
  found = db.planner_for(Span { start, end: 1320 }).earliest(needs_drying) else return
  db.loads.put(id, Load { owner_id: id, slot: found })
}

// Loads are booked one after another for as long as any fits.
fn full_room(machine_count: Int, days: Int) -> State {
  var db = empty_room(machine_count, (_, i) => 40 + i % 4 * 7)
  for day in 0..days {
    var laundry = db.planner_for(Span { start: day * 1440, end: (day + 1) * 1440 })
    for i, planned in laundry.plan(List.filled_by(500, n => n % 4 != 0)) {
      db.loads.put("{day}-{i}", Load { owner_id: "{day}-{i / 3}", slot: planned })
    }
  }

  db
}

// Makes a caretaker's change, and checks it against every rule and against what residents expect.
fn check_change(before: State, now: Minute, make_edit: fn(edit State)) -> ignorable State {
  var after = copy before
  var tx = saved_state.fake_tx("cy", span.moment_of(now), Role.caretaker.rank())
  make_edit(edit after)
  cause = Cause { reason: "", old_clock: before.room.clock() }
  canceled = settle(edit after, edit tx, before, cause).canceled
  saved_state.run_rules(before, after, edit tx)
  expect tx.broken_rule.map(rule => "{rule.text()}")
    == after.late_dryings(now).first().map(_ => "a lower limit leaves no load waiting too long")
  expect after.loads.size() + canceled.size == before.loads.size()
  expect canceled.all(load => now < load.slot.start())
  for (id, load) in after.unfinished_loads(now) {
    was = before.loads.get(id) else panic("no load is added")
    expect 0 <= load.slot.start() - was.slot.start() <= 30
    expect load == was or not still_fits(after, was.slot, now)
    expect load.slot.start() <= now or still_fits(after, load.slot, now)
    expect not has_lost_drying(after, load, now) or not has_dryer_after(after, load, now)
  }

  after
}

test "any change to a full room keeps the rules" (
  hour: time.Hour,
  closes: time.Hour,
  longest_wait: WaitMinutes,
  minutes: CycleMinutes,
  changed: u8,
  broken: u8,
) {
  check_change(full_room(4, days: 1), hour * 60, db => {
    db.room.longest_wait = longest_wait
    db.room.week[3].closes.hour = closes  // Minute 0 was on a Thursday.
    _ = db.machines.update("{changed % 6}", it => it.minutes = minutes)
    _ = db.machines.update("{broken % 6}", it => it.is_out_of_order = true)
  })
}

test "any closure of a full room keeps the rules, and leaves in it only loads that have begun" (
  hour: time.Hour,
  delay: u8,
  length: u8,
  machine: u8?,
) {
  now = hour * 60
  (start, machine_id) = (now + delay, machine.map(it => "{it % 4}"))
  closure = Closure { machine_id, start, end: start + 1 + length, reason: "Repair" }
  after = check_change(full_room(4, days: 1), now, db => db.closures.put("closure", closure))
  for (_, load) in after.unfinished_loads(now) {
    is_in_it = load.slot.runs().any(run => {
      (machine_id else run.machine_id) == run.machine_id
        and run.start < closure.end
        and start < run.end
    })

    expect is_in_it == (after.why_stranded(load.slot, now) is not none)
  }
}

// Its loads were asked for at any time and in any order. The dryers are quick, so it's the washers
// that are in demand.
fn patchy_room(seed: u64) -> State {
  var rng = random.new(seed)
  machine_count = 3 + rng.below(3)
  var db = empty_room(machine_count, (kind, _) => {
    if kind is :washer { 40 + rng.below(40) } else { 15 + rng.below(20) }
  })

  for i in 0..60 {
    add_load(edit db, "{i}", 420 + rng.below(800), rng.below(3) > 0)
  }

  db
}

type Cut = Int where 1 <= it <= 30

// Each load could keep its machines and its drying, by washing at most that much later.
test "a cycle that's up to 30 minutes shorter cancels and strands nothing" (seed: u64, cut: Cut) {
  before = patchy_room(seed)
  for id in before.machines.all().keys() {
    for now in [0, 500] {
      after = check_change(before, now, db => {
        _ = db.machines.update(id, it => it.minutes = max(10, it.minutes - cut))
      })

      expect after.loads.size() == before.loads.size()
      expect after.stranded_since(before, now).is_empty()
    }
  }
}

test "whenever a dryer breaks, no wet clothes are left on it beside one that's free in time" {
  before = patchy_room(u64(each(0..8)))
  for dry in before.loads.all().values().filter_map(load => load.slot.dry) {
    for now in [-1, 0, 1, 14, 15].map(it => dry.start + it) {
      after = check_change(before, now, db => {
        _ = db.machines.update(dry.machine_id, it => it.is_out_of_order = true)
      })

      for (_, load) in after.unfinished_loads(now) {
        expect load.slot.dry?.machine_id != dry.machine_id or not has_dryer_after(after, load, now)
      }
    }
  }
}

// Tries every dryer at every minute of the longest wait that's still to come.
fn has_dryer_after(db: State, load: Load, now: Minute) -> Bool {
  taken = db.loads.all().values().filter(it => it != load).flat_map(it => it.slot.runs())
  washed = load.slot.wash.end
  for dryer in db.all_machines() {
    for start in max(washed, now + 1)..=washed + db.room.longest_wait {
      run = Run { machine_id: dryer.id, start, end: start + dryer.minutes }
      if not taken.any(it => it.clashes_with(run)) and db.allows(run, :dryer) { return true }
    }
  }

  false
}

// ## One change after another

// The washers are quicker than the dryers, so by minute 500 several loads are waiting to be dried.
fn crowded_room(edit rng: random.Rng) -> State {
  longest_wait = [15, 40, 60, 120][rng.below(4)]
  var db = empty_room(6, (kind, _) => (if kind is :washer { 20 } else { 30 }) + rng.below(40))
  db.room.longest_wait = longest_wait
  for i in 0..4 + rng.below(8) { add_load(edit db, "{i}", 460 + rng.below(60), true) }
  db
}

// The same seed makes the same change.
fn make_any_change(edit db: State, now: Minute, seed: Int) {
  var rng = random.new(u64(seed))
  id = "{[0, 1, 1, 1, 3, 3, 5][rng.below(7)]}"  // It's mostly a dryer.
  start = now + rng.below(60)
  closure = Closure { machine_id: id, start, end: start + 1 + rng.below(60), reason: "Repair" }
  match rng.below(5) {
    0 => _ = db.machines.update(id, it => it.is_out_of_order = true)
    1 => db.closures.put("{seed}", closure)
    2 => db.closures.put("{seed}", Closure { ..closure, machine_id: none })
    else => _ = db.machines.update(id, it => it.minutes = max(10, it.minutes + rng.below(31) - 10))
  }
}

// It may still move, and its dryer, the hours or a closure rule out the time that it has.
fn has_lost_drying(db: State, load: Load, now: Minute) -> Bool {
  load.slot.dry is some(dry) and db.can_move_drying(dry, now) and not db.allows(dry, :dryer)
}

test "no change leaves wet clothes stranded beside a dryer that's free in time" (seed: u64) {
  var rng = random.new(seed)
  for _ in 0..10 {
    var db = crowded_room(edit rng)
    for now in 500..540 by 8 {
      change = rng.below(1_000_000)
      db = check_change(db, now, it => make_any_change(edit it, now, change))
    }
  }
}

test "neighbors move just as if a drying that had lost its place were staying put" (seed: u64) {
  var rng = random.new(seed), db = crowded_room(edit rng)
  for now in 490..520 by 5 {
    // In the twin, nobody wants a dryer for those clothes, and their times are closed instead.
    var twin = copy db
    for (id, load) in db.unfinished_loads(now).filter(((_, it)) => has_lost_drying(db, it, now)) {
      Run { machine_id, start, end } = load.slot.dry else panic("it has a drying")
      twin.closures.put("kept by {id}", Closure { machine_id, start, end, reason: "Kept" })
      twin.loads.put(id, Load { ..load, slot: Slot { ..load.slot, dry: none } })
    }

    change = rng.below(1_000_000)
    db = check_change(db, now, it => make_any_change(edit it, now, change))
    twin = check_change(twin, now, it => make_any_change(edit it, now, change))
    for (id, load) in twin.unfinished_loads(now) {
      if load.slot.is_dried() and not has_lost_drying(twin, load, now) {
        expect db.loads.get(id) == load
      }
    }
  }
}

test "a dryer breaks in a large room that's booked solid for four weeks" {
  set_time_limit(120s)
  before = full_room(20, days: 28)
  expect before.loads.size() > 4000
  check_change(before, 600, db => { _ = db.machines.update("1", it => it.is_out_of_order = true) })
  expect before.planner_for(Span { start: 0, end: 28 * 1440 }).earliest(true) is none
}

// Each of ten dryers has two hours of wet clothes waiting for it.
fn room_with_long_queues() -> State {
  var db = empty_room(20, (kind, i) => if kind is :washer { 10 } else { 15 + i % 7 })
  db.room.longest_wait = 120
  var laundry = db.planner_for(Span { start: 420, end: 1320 })
  for i, planned in laundry.plan(List.filled(300, true)) {
    db.loads.put("{i}", Load { owner_id: "{i}", slot: planned })
  }

  db
}

test "a room is closed and reopened while dozens of loads are waiting for dryers" {
  set_time_limit(120s)
  (before, now) = (room_with_long_queues(), 700)
  expect before.loads_during(Span { start: now, end: now + 1 }).size > 80
  closure = Closure { machine_id: none, start: now + 5, end: now + each(30, 110), reason: "Repair" }
  after = check_change(before, now, db => db.closures.put("closure", closure))
  check_change(after, now, db => {
    db.closures.remove("closure")
    _ = db.machines.update("1", it => it.minutes = 10)
  })
}
