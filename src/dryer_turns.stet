// Shares out the dryers among loads that have begun, when one change has displaced their dryings.
// It knows nothing of people, dates or the store.
import ./slot { Run }

// `choices` are the whole cycles that it could have if the others were out of its way, best first.
pub data WetLoad { booked: Run, choices: List<Run> }

// Each load in turn gets its best choice that leaves a dryer for every later load whose time is
// taken. If it has none, it stays as it was `booked`.
pub fn share_out(wet: [WetLoad]) -> List<Run> {
  claim result.size == wet.size and is_sound(wet, result)

  // The plan always goes to the last load, so a promise of a dryer can't be broken by a later turn.
  var plan = completed(wet, []) else panic("no machine is booked for two loads at once")
  for turn in 0..wet.size {
    invariant plan.size == wet.size and is_sound(wet, plan)

    plan = improved(wet, plan, turn)
  }

  plan
}

// The plan, or else one in which this load has a choice that it likes better.
fn improved(wet: [WetLoad], take plan: List<Run>, turn: Size) -> List<Run> {
  proved require turn < plan.size == wet.size and is_sound(wet, plan)
  claim result.size == wet.size and is_sound(wet, result)

  // The same later loads are only asked to make way once.
  var tried = Set<List<Run>>()
  for run in wet[turn].choices {
    if run == plan[turn] { break }
    if run.clashes_with_any(plan[..turn]) { continue }
    in_the_way = wet[turn + 1..].map(it => it.booked).filter(it => it.clashes_with(run))
    if tried.has(in_the_way) { continue }
    tried.add(in_the_way)
    if completed(wet, plan[..turn] + [run]) is some(better) { return better }
  }

  plan
}

// Gives the rest of the loads their turns, or returns none if one has lost its time and gets no
// dryer. Only such a load takes a later one's time here, since trying every way could take years.
fn completed(wet: [WetLoad], take plan: List<Run>) -> List<Run>? {
  proved require is_sound(wet, plan)
  claim if result is some(whole) { whole.size == wet.size and is_sound(wet, whole) }

  for turn in plan.size..wet.size {
    invariant plan.size == turn and is_sound(wet, plan)

    booked = wet[turn].booked
    best = wet[turn].choices.first_where(it => not it.clashes_with_any(plan))
    if booked.clashes_with_any(plan) {
      plan.push(try best)
    } else if best is some(run) and not wet[turn + 1..].any(it => it.booked.clashes_with(run)) {
      plan.push(run)
    } else {
      plan.push(booked)
    }
  }

  plan
}

// Each load so far has one of its choices or stays, and no dryer is booked for two at once.
pub spec fn is_sound(wet: [WetLoad], plan: [Run]) -> Bool {
  plan.size <= wet.size and every i in 0..plan.size {
    (plan[i] == wet[i].booked or wet[i].choices.has(plan[i]))
      and every j in 0..i { not plan[i].clashes_with(plan[j]) }
  }
}
