// These tests break each rule in `State.rules` on purpose. The mutations never do, so nothing else
// would notice if a rule were weakened or removed.
import ./scenes { every_day }

// Ann has a load that washes at 10:00 and waits ten minutes for its dryer. The room opens at 7:00.
fn sample_state() -> State {
  var db = State {}
  db.machines.put("w", Machine { id: "w", kind: :washer, name: "Washer", minutes: 40 })
  db.machines.put("d", Machine { id: "d", kind: :dryer, name: "Dryer", minutes: 60 })
  db.machines.put("x", Machine {
    id: "x",
    kind: :washer,
    name: "Broken",
    minutes: 40,
    is_out_of_order: true,
  })

  db.loads.put("first", load_at("ann", 600, dry_at: 650))
  add_notice(edit db, "ann", "old")
  db
}

fn add_notice(edit db: State, person_id: Str, id: Str, changed_load: Text? = "first") {
  db.notices.put((person_id, id), Private(person_id, Notice { text: "News", changed_load }))
}

fn load_at(owner_id: Str, start: Minute, dry_at: Minute? = none) -> Load {
  wash = Run { machine_id: "w", start, end: start + 40 }
  dry = dry_at.map(it => Run { machine_id: "d", start: it, end: it + 60 })
  Load { owner_id, slot: Slot { wash, dry } }
}

// Returns the rule that stops this edit, if one does. By default it's made at 8:00.
fn broken_rule(user_id: Str, role: Role, make_edit: fn(edit State), now: Minute = 480) -> Text? {
  rule_broken_in(sample_state(), user_id, role, now, make_edit)
}

fn rule_broken_in(
  before: State,
  user_id: Str,
  role: Role,
  now: Minute,
  make_edit: fn(edit State),
) -> Text? {
  var after = copy before, tx = saved_state.fake_tx(user_id, span.moment_of(now), role.rank())
  make_edit(edit after)
  saved_state.run_rules(before, after, edit tx)
  tx.broken_rule.map(rule => "{rule.text()}")
}

test "only a caretaker can set someone else's profile" {
  ann = Profile { name: "Ann", apartment: "4B" }
  expect broken_rule("ann", :resident, db => db.set_profile("ann", ann)) is none
  expect broken_rule("bo", :caretaker, db => db.set_profile("ann", ann)) is none
  expect broken_rule("bo", :resident, db => db.set_profile("ann", ann))
    == "only a caretaker can set someone else's profile"
}

test "only a caretaker can change the room or its machines" {
  rule = "only a caretaker can change the room or its machines"
  added = Machine { id: "new", kind: :washer, name: "New", minutes: 30 }
  expect broken_rule("cy", :caretaker, db => db.machines.put("new", added)) is none
  expect broken_rule("ann", :resident, db => db.machines.put("new", added)) == rule
  expect broken_rule("ann", :resident, db => db.room.load_limit = 12) == rule
}

test "no two machines have the same name" {
  twin = Machine { id: each("new", "x"), kind: :washer, name: "DRYER", minutes: 30 }
  expect broken_rule("cy", :caretaker, db => db.machines.put(twin.id, twin))
    == "no two machines have the same name"
}

fn rule_against_bo(added: Load) -> Text? {
  broken_rule("bo", :resident, db => db.loads.put("second", added))
}

test "no machine is booked twice" {
  expect rule_against_bo(load_at("bo", each(560, 640))) is none
  expect rule_against_bo(load_at("bo", 660, dry_at: 710)) is none
  expect rule_against_bo(load_at("bo", each(561, 600, 639))) == "no machine is booked twice"
  expect rule_against_bo(load_at("bo", 660, dry_at: 709)) == "no machine is booked twice"
}

test "a load isn't booked to wait too long" {
  expect rule_against_bo(load_at("bo", 800, dry_at: each(840, 855))) is none
  expect rule_against_bo(load_at("bo", 800, dry_at: 856)) == "a load isn't booked to wait too long"
}

test "a lower limit leaves no load waiting too long" {
  expect broken_rule("cy", :caretaker, db => db.room.longest_wait = 10) is none
  expect broken_rule("cy", :caretaker, db => db.room.longest_wait = 9)
    == "a lower limit leaves no load waiting too long"
}

test "a run is a cycle of a working machine, in opening hours to come" {
  rule = "a new run is a cycle of a working machine, and is still to come"
  expect rule_against_bo(load_at("bo", each(481, 1280))) is none
  expect rule_against_bo(load_at("bo", 480)) == rule
  expect rule_against_bo(load_at("bo", 1281)) == "a new run is in opening hours"
  expect rule_against_bo(load_at("bo", 1221, dry_at: 1261)) == "a new run is in opening hours"
  for (machine_id, end) in [("w", 839), ("d", 860), ("x", 840), ("gone", 840)] {
    wash = Run { machine_id, start: 800, end }
    expect rule_against_bo(Load { owner_id: "bo", slot: Slot { wash, dry: none } }) == rule
  }

  for (machine_id, end) in [("d", 899), ("w", 880), ("gone", 900)] {
    wrongly_dried = Slot { ..load_at("bo", 800).slot, dry: Run { machine_id, start: 840, end } }
    expect rule_against_bo(Load { owner_id: "bo", slot: wrongly_dried }) == rule
  }
}

fn rule_against_caretaker(now: Minute, make_edit: fn(edit State)) -> Text? {
  broken_rule("cy", :caretaker, make_edit, now: now)
}

// The same, for a change that comes with a notice about Ann's load.
fn rule_once_told(now: Minute, make_edit: fn(edit State)) -> Text? {
  rule_against_caretaker(now, db => {
    make_edit(edit db)
    add_notice(edit db, "ann", "new")
  })
}

test "a load that hasn't begun is never left without its machines" {
  used = sample_state().machines.get(each("w", "d")) else panic("it's in the sample")
  changed = each(
    Machine { ..used, is_out_of_order: true },
    Machine { ..used, minutes: 50 },
    Machine { ..used, kind: if used.kind is :washer { :dryer } else { :washer } },
  )
  expect rule_against_caretaker(599, db => db.machines.put(used.id, changed))
    == "a load that hasn't begun is never left without its machines"
  expect rule_once_told(600, db => db.machines.put(used.id, changed)) is none
  renamed = Machine { ..used, name: "Renamed" }
  expect rule_against_caretaker(599, db => db.machines.put(used.id, renamed)) is none
}

test "a machine isn't removed until its runs are done" {
  (id, end) = each(("w", 640), ("d", 710))
  expect rule_against_caretaker(599, db => db.machines.remove(id))
    == "a load that hasn't begun is never left without its machines"
  expect rule_against_caretaker(end - 1, db => db.machines.remove(id))
    == "a machine isn't removed until its runs are done"
  expect rule_against_caretaker(end, db => db.machines.remove(id)) is none
}

test "a load that hasn't begun is never left in closed hours" {
  (zone, opens, closes, fits) = each(
    ("UTC", "10:00", "11:50", true),
    ("UTC", "10:01", "11:50", false),
    ("UTC", "10:00", "11:49", false),
    ("America/New_York", "07:00", "22:00", false),
  )
  changed = Room { ..usual_room, zone, week: every_day(opens, closes) }
  expect rule_against_caretaker(599, db => db.room = changed)
    == if fits {
      none
    } else {
      some("a load that hasn't begun is never left in closed hours")
    }

  expect rule_once_told(600, db => db.room = changed) is none
}

test "whoever has a load stranded is told" {
  (change, harmless_from) = each(("w", 640), ("d", 710), ("cycle", 650), ("closing", 710))
  now = each(600, harmless_from - 1, harmless_from)
  rule = rule_against_caretaker(now, db => spoil(edit db, change))
  expect rule
    == if now < harmless_from { some("whoever has a load stranded is told") } else { none }
  expect rule_once_told(now, db => spoil(edit db, change)) is none
}

test "someone who is stranded is told of a second snag, and not again of the first" {
  var before = sample_state()
  spoil(edit before, "d")
  expect rule_broken_in(before, "cy", :caretaker, 600, db => db.room.note = "Sorry!") is none
  expect rule_broken_in(before, "cy", :caretaker, 600, db => spoil(edit db, "closing"))
    == "whoever has a load stranded is told"
}

test "whoever can go ahead again is told" {
  var before = sample_state()
  spoil(edit before, each("w", "d", "cycle", "closing"))
  is_told = each(true, false)
  rule = rule_broken_in(before, "cy", :caretaker, 600, db => {
    db = sample_state()
    if is_told { add_notice(edit db, "ann", "new") }
  })

  expect rule == if is_told { none } else { some("whoever can go ahead again is told") }
}

// Any other `change` is the id of a machine that breaks.
fn spoil(edit db: State, change: Str) {
  match change {
    "closing" => db.room.week = every_day("07:00", "11:49")
    "cycle" => _ = db.machines.update("d", it => it.minutes = 61)
    else => _ = db.machines.update(change, it => it.is_out_of_order = true)
  }
}

test "a wash and its drying stay together" {
  expect broken_rule("ann", :resident, db => db.loads.put("first", load_at("ann", 600)))
    == "a wash and its drying stay together"
}

test "what has begun is left to finish" {
  rule = "what has begun is left to finish"
  (begins, moved) =
    each((600, load_at("ann", 605, dry_at: 650)), (650, load_at("ann", 600, dry_at: 655)))
  expect broken_rule("ann", :resident, db => db.loads.put("first", moved), now: begins - 1) is none
  expect broken_rule("ann", :resident, db => db.loads.put("first", moved), now: begins) == rule

  for is_room_changed in [true, false] {
    broken = rule_against_caretaker(begins, db => {
      if is_room_changed { db.room.week = every_day("12:00", "22:00") }
      db.loads.remove("first")
      add_notice(edit db, "ann", "new")
    })

    expect broken == if is_room_changed { some(rule) } else { none }
  }
}

test "once its start has passed, only a drying can leave a broken machine, and only until it's over" {
  rule = "what has begun is left to finish"
  var before = sample_state()
  before.room.longest_wait = 120
  before.machines.put("e", Machine { id: "e", kind: :dryer, name: "Spare", minutes: 60 })
  _ = before.machines.update("x", it => it.is_out_of_order = false)
  booked = load_at("ann", 600, dry_at: 650).slot
  other_wash = Slot { ..booked, wash: Run { machine_id: "x", start: 605, end: 645 } }
  other_drying = Slot { ..booked, dry: Run { machine_id: "e", start: 720, end: 780 } }
  (broken, moved, now, is_allowed) = each(
    ("d", other_drying, 650, true),
    ("d", other_drying, 709, true),
    ("d", other_drying, 710, false),
    ("w", other_drying, 650, false),
    ("w", other_wash, 600, false),
  )
  found = rule_broken_in(before, "cy", :caretaker, now, db => {
    spoil(edit db, broken)
    db.loads.put("first", Load { owner_id: "ann", slot: moved })
    add_notice(edit db, "ann", "new")
  })

  expect found == if is_allowed { none } else { some(rule) }
}

test "a drying that has begun can move as its dryer is repaired, but not once it's over" {
  var before = sample_state()
  before.room.longest_wait = 120
  spoil(edit before, "d")
  now = each(650, 709, 710)
  rule = rule_broken_in(before, "cy", :caretaker, now, db => {
    _ = db.machines.update("d", it => it.is_out_of_order = false)
    db.loads.put("first", load_at("ann", 600, dry_at: 720))
    add_notice(edit db, "ann", "new")
  })

  expect rule == if now < 710 { none } else { some("what has begun is left to finish") }
}

// With no `machine_id`, it's the room that's closed.
fn close(edit db: State, machine_id: Text?, start: Minute, end: Minute, id: Str = "closure") {
  db.closures.put(id, Closure { machine_id, start, end, reason: "Repair" })
}

test "only a caretaker can change closures" {
  var before = sample_state()
  close(edit before, "w", 800, 900)
  (change, role) = (each("add", "edit", "remove"), each(Role.resident, :caretaker, :admin))
  rule = rule_broken_in(before, "ann", role, 480, db => match change {
    "add" => close(edit db, none, 800, 900, id: "new")
    "edit" => close(edit db, "w", 800, 901)
    else => db.closures.remove("closure")
  })

  expect rule == if role is :resident { some("only a caretaker can change closures") } else { none }
}

test "a closure's machine is listed" {
  rule = "a closure's machine is listed"
  expect rule_against_caretaker(480, db => close(edit db, "gone", 800, 900)) == rule
  var before = sample_state()
  close(edit before, "x", 100, 200)
  expect rule_broken_in(before, "cy", :caretaker, 480, db => db.machines.remove("x")) == rule
}

// Each closure, and whether it's in the way of the sample's load.
const sample_closures: List<(Text?, Minute, Minute, Bool)> = [
  ("w", 590, 600, false), ("w", 590, 601, true), ("w", 639, 700, true), ("w", 640, 700, false),
  ("d", 590, 650, false), ("d", 709, 800, true), ("d", 710, 800, false), ("x", 590, 800, false),
  (none, 610, 611, true), (none, 640, 650, false), (none, 640, 651, true),
]

test "nothing is booked or moved into a closure" {
  (machine_id, start, end, is_in_the_way) = sample_closures[each(0..sample_closures.size)]
  var before = sample_state()
  before.loads.put("first", load_at("ann", 900, dry_at: 940))
  close(edit before, machine_id, start, end)
  id = each("first", "second")
  rule = rule_broken_in(before, "ann", :resident, 480, db => {
    db.loads.put(id, load_at("ann", 600, dry_at: 650))
  })

  expect rule
    == if is_in_the_way { some("nothing is booked or moved into a closure") } else { none }
}

test "a load that hasn't begun is never left in a closure" {
  (machine_id, start, end, is_in_the_way) = sample_closures[each(0..sample_closures.size)]
  expect rule_once_told(500, db => close(edit db, machine_id, start, end))
    == if is_in_the_way {
      some("a load that hasn't begun is never left in a closure")
    } else {
      none
    }
}

test "a closure cancels no load that has begun, and each one that strands it takes a notice" {
  machine_id: Text? = each(none, "d")
  canceling = rule_once_told(600, db => {
    close(edit db, machine_id, 700, 800)
    db.loads.remove("first")
  })

  expect canceling == "what has begun is left to finish"
  expect rule_once_told(600, db => close(edit db, machine_id, 700, 800)) is none
  var before = sample_state()
  if each(true, false) { close(edit before, machine_id, 690, 800, id: "earlier") }
  expect rule_broken_in(before, "cy", :caretaker, 600, db => close(edit db, machine_id, 700, 800))
    == "whoever has a load stranded is told"
}

test "only its dryer's own closure, once it's on, lets a drying that has begun move" {
  var before = sample_state()
  before.room.longest_wait = 120
  (machine_id, start, is_allowed): (Text?, Minute, Bool) =
    each(("d", 660, true), ("d", 661, false), (none, 660, false), ("w", 660, false))
  rule = rule_broken_in(before, "cy", :caretaker, 660, db => {
    close(edit db, machine_id, start, 700)
    db.loads.put("first", load_at("ann", 600, dry_at: 700))
    add_notice(edit db, "ann", "new")
  })

  expect rule == if is_allowed { none } else { some("what has begun is left to finish") }
}

test "only a resident can book, and only in their own name" {
  rule = "only a resident can book, and only in their own name"
  expect rule_against_bo(load_at("ann", 800)) == rule
  expect broken_rule("mal", :waiting, db => db.loads.put("second", load_at("mal", 800))) == rule
  handed_on = load_at("bo", 600, dry_at: 650)
  expect broken_rule("ann", :resident, db => db.loads.put("first", handed_on)) == rule
}

test "only its owner or a caretaker can change a load" {
  expect broken_rule("ann", :resident, db => db.loads.remove("first")) is none
  expect broken_rule("bo", :resident, db => db.loads.remove("first"))
    == "only its owner or a caretaker can change a load"
  moved_or_taken = each(load_at("ann", 605, dry_at: 650), load_at("bo", 600, dry_at: 650))
  expect broken_rule("bo", :resident, db => db.loads.put("first", moved_or_taken))
    == "only its owner or a caretaker can change a load"
}

test "a load keeps its owner" {
  taken_over = load_at("cy", 600, dry_at: 650)
  expect rule_once_told(480, db => db.loads.put("first", taken_over)) == "a load keeps its owner"
}

test "nobody books more loads than the limit" {
  more = each(5, 6)
  rule = broken_rule("ann", :resident, db => {
    for i in 0..more { db.loads.put("{i}", load_at("ann", 800 + 40 * i)) }
  })

  expect rule == if more == 6 { some("nobody books more loads than the limit") } else { none }
}

test "whoever has a load changed for them is told" {
  is_told = each(true, false)
  rule = broken_rule("cy", :caretaker, db => {
    db.loads.remove("first")
    add_notice(edit db, if is_told { "ann" } else { "bo" }, "new")
  })

  expect rule == if is_told { none } else { some("whoever has a load changed for them is told") }
}

test "a notice only counts if it's new, is about that load, and can be read by its owner" {
  rule = rule_against_caretaker(480, db => {
    db.loads.remove("first")
    add_notice(edit db, "ann", "general", changed_load: none)
    add_notice(edit db, "ann", "other", changed_load: "second")
    news = Notice { text: "News", changed_load: "first" }
    db.notices.put(("ann", "sealed"), Private("bo", news))
    db.notices.put(("bo", "misfiled"), Private("ann", news))
  })

  expect rule == "whoever has a load changed for them is told"
}

test "someone who has two loads changed is told of each" {
  var before = sample_state()
  before.loads.put("second", load_at("ann", 800))
  told_of = each(["first", "first"], ["second", "second"], ["first", "second"])
  rule = rule_broken_in(before, "cy", :caretaker, 480, db => {
    db.loads.remove("first")
    db.loads.put("second", load_at("ann", 810))
    for i, load_id in told_of { add_notice(edit db, "ann", "{i}", changed_load: load_id) }
  })

  is_told = told_of[0] != told_of[1]
  expect rule == if is_told { none } else { some("whoever has a load changed for them is told") }
}

test "nobody dismisses someone else's notice" {
  expect broken_rule("ann", :resident, db => db.notices.remove(("ann", "old"))) is none
  expect broken_rule("cy", :caretaker, db => db.notices.remove(("ann", "old")))
    == "nobody dismisses someone else's notice"
}
