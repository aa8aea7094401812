fn run(machine_id: Str, start: Minute, end: Minute) -> Run { Run { machine_id, start, end } }

// Two washers share one dryer, which is slower than either.
fn small_room() -> Planner {
  Planner {
    period: Span { start: 0, end: 600 },
    machines: [
      Machine { id: "slow", kind: :washer, name: "Slow", minutes: 50 },
      Machine { id: "quick", kind: :washer, name: "Quick", minutes: 40 },
      Machine { id: "dryer", kind: :dryer, name: "Dryer", minutes: 60 },
    ],
    closed: [],
    taken: [],
    longest_wait: 15,
  }
}

test "a wash is put off until a dryer can follow it, and a load with no drying isn't" {
  var laundry = small_room()
  expect laundry.plan([true, true, false]) == [
    Slot { wash: run("quick", 0, 40), dry: run("dryer", 40, 100) },
    Slot { wash: run("slow", 35, 85), dry: run("dryer", 100, 160) },
    Slot { wash: run("quick", 40, 80), dry: none },
  ]
}

test "a wash that fits before closing isn't offered if its drying doesn't" {
  laundry = Planner { ..small_room(), closed: [Span { start: 99, end: 300 }] }
  expect laundry.earliest(false)?.start() == 0
  expect laundry.earliest(true)?.start() == 300
}

test "with no working dryer, a plan stops at the first load that needs one" {
  var laundry = small_room()
  laundry.machines[2].is_out_of_order = true
  expect laundry.plan([false, true, false]).size == 1
}

type Small = Int where 0 <= it <= 300
type Short = Int where 1 <= it <= 60

test "each load gets the slot that trying every minute finds" (
  booked: List<(u8, Small, Short)>,
  closes: Small,
  longest_wait: Short,
  needs_drying: [Bool; 3],
) {
  closed = Span { start: closes, end: closes + 45 }
  var model = Planner { ..small_room(), closed: [closed], longest_wait: longest_wait - 1 }
  for (choice, start, length) in booked {
    model.taken.push(run(model.machines[choice % 3].id, start, start + length))
  }

  var laundry = copy model
  slots = laundry.plan(needs_drying)
  for i, is_dried in needs_drying {
    expect slots.get(i).map(it => (it.start(), it.end())) == by_trying(model, is_dried)
    model.taken += (slots.get(i) else break).runs()
  }
}

// The start and the end of the best slot.
fn by_trying(model: Planner, is_dried: Bool) -> (Minute, Minute)? {
  for start in 0..600 {
    var ends = List<Minute>()
    for washer in model.machines[..2].filter(it => is_free(model, it, start)) {
      washed = start + washer.minutes
      if not is_dried { ends.push(washed) }
      for dry_at in washed..=washed + model.longest_wait {
        if is_free(model, model.machines[2], dry_at) { ends.push(dry_at + 60) }
      }
    }

    if ends.min() is some(end) { return (start, end) }
  }

  none
}

fn is_free(model: Planner, chosen: Machine, start: Minute) -> Bool {
  end = start + chosen.minutes
  end <= 600
    and model.closed.all(it => end <= it.start or it.end <= start)
    and model.taken.all(it => it.machine_id != chosen.id or end <= it.start or it.end <= start)
}
