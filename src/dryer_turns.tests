fn hour_on(dryer: Str, start: Int) -> Run { Run { machine_id: dryer, start, end: start + 60 } }

fn wet(booked: Run, choices: List<Run>) -> WetLoad { WetLoad { booked, choices } }

test "a load whose time is taken can take the next one's, so long as the last gets a dryer" {
  ann = wet(hour_on("a", 0), [hour_on("a", 10)])
  bo = wet(hour_on("a", 60), [hour_on("a", 70)])
  expect share_out([ann, bo, wet(hour_on("a", 120), [hour_on("a", 130)])])
    == [hour_on("a", 10), hour_on("a", 70), hour_on("a", 130)]
  expect share_out([ann, bo, wet(hour_on("a", 120), [])])
    == [hour_on("a", 0), hour_on("a", 60), hour_on("a", 120)]
}

test "a load that makes way for nobody can still take a later one's time" {
  ann = wet(hour_on("a", 0), [hour_on("a", 30)])
  bo = wet(hour_on("a", 60), [hour_on("a", 70), hour_on("a", 90)])
  cy = wet(hour_on("a", 120), [hour_on("a", 130)])
  expect share_out([ann, bo, cy]) == [hour_on("a", 0), hour_on("a", 70), hour_on("a", 130)]
}

test "if one later load can't make way, another may" {
  ann = wet(hour_on("a", 0), [hour_on("a", 10), hour_on("b", 20)])
  (bo, cy) = (wet(hour_on("a", 60), []), wet(hour_on("b", 60), [hour_on("b", 80)]))
  expect share_out([ann, bo, cy]) == [hour_on("b", 20), hour_on("a", 60), hour_on("b", 80)]
}

test "a load that makes way doesn't jump the queue for its new dryer" {
  ann = wet(hour_on("a", 0), [hour_on("a", 10)])
  bo = wet(hour_on("b", 0), [hour_on("c", 50)])
  cy = wet(hour_on("a", 60), [hour_on("c", 60)])
  expect share_out([ann, bo, cy]) == [hour_on("a", 0), hour_on("c", 50), hour_on("a", 60)]
}

test "a promised dryer isn't lost to a load in between that has no other place" {
  ann = wet(hour_on("a", 0), [hour_on("a", 10)])
  bo = wet(hour_on("b", 0), [hour_on("c", 70)])
  cy = wet(hour_on("a", 60), [hour_on("c", 60)])
  di = wet(hour_on("c", 120), [hour_on("c", 130)])
  expect share_out([ann, bo, cy, di])
    == [hour_on("a", 10), hour_on("b", 0), hour_on("c", 60), hour_on("c", 130)]
}

// Trying every way would go through 20! orders before it found that none of them can make way.
test "twenty loads that each want any of twenty others' times are dealt with at once" {
  later = List.filled_by(20, i => hour_on("{i}", 60))
  earlier = List.filled_by(20, i => wet(hour_on("{i}", 0), later))
  loads = earlier + later.map(it => wet(it, []))
  expect share_out(loads) == loads.map(it => it.booked)
}
