fn run(machine_id: Str, start: Minute, end: Minute) -> Run { Run { machine_id, start, end } }

// Two washers share one dryer, which is slower than either.
fn small_room() -> Planner {
  Planner {
    period: Span { start: 0, end: 600 },
    machines: [
      Machine { id: "slow", kind: :washer, name: "Slow", minutes: 50 },
      Machine { id: "quick", kind: :washer, name: "Quick", minutes: 40 },
      Machine { id: "dryer", kind: :dryer, name: "Dryer", minutes: 60 },
    ],
    closed_hours: [],
    closures: [],
    taken: [],
    longest_wait: 15,
  }
}

test "a wash is put off until a dryer can follow it, and a load with no drying isn't" {
  var laundry = small_room()
  expect laundry.plan([true, true, false]) == [
    Slot { wash: run("quick", 0, 40), dry: run("dryer", 40, 100) },
    Slot { wash: run("slow", 35, 85), dry: run("dryer", 100, 160) },
    Slot { wash: run("quick", 40, 80), dry: none },
  ]
}

test "a wash that fits before closing isn't offered if its drying doesn't" {
  laundry = Planner { ..small_room(), closed_hours: [Span { start: 99, end: 300 }] }
  expect laundry.earliest(false)?.start() == 0
  expect laundry.earliest(true)?.start() == 300
}

test "with no working dryer, a plan stops at the first load that needs one" {
  var laundry = small_room()
  laundry.machines[2].is_out_of_order = true
  expect laundry.plan([false, true, false]).size == 1
}

// The same, with a second dryer that's quicker than the first.
fn larger_room() -> Planner {
  var laundry = small_room()
  laundry.machines.push(Machine { id: "hot", kind: :dryer, name: "Hot", minutes: 45 })
  laundry
}

test "of the dryers that are free in time, a load gets the one that's done first" {
  // A tie goes to the machine that was added first, among the washers and then among the dryers.
  (hot_is_free, wash, dry) = each(
    (54, run("slow", 0, 50), run("hot", 54, 99)),
    (55, run("slow", 0, 50), run("hot", 55, 100)),
    (56, run("quick", 0, 40), run("dryer", 40, 100)),
  )
  laundry = Planner { ..larger_room(), taken: [run("hot", 0, hot_is_free)] }
  expect laundry.earliest(true) == Slot { wash, dry }
}

type Small = Int where 0 <= it <= 300
type Short = Int where 1 <= it <= 60

test "each load gets the slot that trying every minute finds" (
  booked: List<(u8, Small, Short)>,
  closes: Small,
  longest_wait: Short,
  broken: u8?,
  closures: List<(u8?, Small, Short)>,
  needs_drying: [Bool; 3],
) {
  for empty_room in [small_room(), larger_room()] {
    night = Span { start: closes, end: closes + 45 }
    var model = Planner { ..empty_room, closed_hours: [night], longest_wait: longest_wait - 1 }
    count = model.machines.size
    for (choice, start, length) in booked {
      model.taken.push(run(model.machines[Int(choice) % count].id, start, start + length))
    }

    for (choice, start, length) in closures {
      machine_id = choice.map(it => model.machines[Int(it) % count].id)
      model.closures.push(Closure { machine_id, start, end: start + length, reason: "Repair" })
    }

    // The small room can't spare a machine.
    if count > 3 and broken is some(choice) {
      model.machines[Int(choice) % count].is_out_of_order = true
    }

    var laundry = copy model
    slots = laundry.plan(needs_drying)
    for i, is_dried in needs_drying {
      expect slots.get(i).map(it => (it.start(), it.end())) == by_trying(model, is_dried)
      model.taken += (slots.get(i) else break).runs()
    }
  }
}

// The start and the end of the best slot.
fn by_trying(model: Planner, is_dried: Bool) -> (Minute, Minute)? {
  for start in 0..600 {
    var ends = List<Minute>()
    for washed in ends_of_free_runs(model, :washer, start) {
      if not is_dried { ends.push(washed) }
      for dry_at in washed..=washed + model.longest_wait {
        ends += ends_of_free_runs(model, :dryer, dry_at)
      }
    }

    if ends.min() is some(end) { return (start, end) }
  }

  none
}

fn ends_of_free_runs(model: Planner, kind: Kind, start: Minute) -> List<Minute> {
  model.machines
    .filter(it => it.kind == kind and not it.is_out_of_order and is_free(model, it, start))
    .map(it => start + it.minutes)
}

fn is_free(model: Planner, chosen: Machine, start: Minute) -> Bool {
  end = start + chosen.minutes
  end <= 600
    and model.closed_hours.all(it => end <= it.start or it.end <= start)
    and model.closures.all(
      it => (it.machine_id else chosen.id) != chosen.id or end <= it.start or it.end <= start
    )
    and model.taken.all(it => it.machine_id != chosen.id or end <= it.start or it.end <= start)
}
