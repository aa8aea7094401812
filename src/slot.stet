// The machines and times that one load gets.
import ./span { Minute, Span }

// One cycle of one machine.
pub data Run { machine_id: Text, start: Minute, end: Minute } where start < end

pub fn Run.span(self) -> Span { Span { start: @start, end: @end } }

pub fn Run.clashes_with(self, other: Run) -> Bool {
  claim result
    == (@machine_id == other.machine_id and max(@start, other.start) < min(@end, other.end))

  @machine_id == other.machine_id and @span().overlaps(other.span())
}

pub fn Run.clashes_with_any(self, others: [Run]) -> Bool { others.any(it => @clashes_with(it)) }

// A wash and its drying are one value, so neither can be saved or removed without the other.
pub data Slot { wash: Run, dry: Run? } where (dry?.start else wash.end) >= wash.end

pub fn Slot.start(self) -> Minute { @wash.start }
pub fn Slot.end(self) -> Minute { @dry?.end else @wash.end }
pub fn Slot.span(self) -> Span { Span { start: @start(), end: @end() } }
pub fn Slot.is_dried(self) -> Bool { @dry is not none }

// How many minutes the clothes wait for their dryer.
pub fn Slot.wait(self) -> Int {
  claim if @dry is some(dry) { @wash.end + result == dry.start } else { result == 0 }
  claim result >= 0  // Drying never starts before its wash ends.

  (@dry?.start else @wash.end) - @wash.end
}

pub fn Slot.runs(self) -> List<Run> {
  if @dry is some(dry) { [@wash, dry] } else { [@wash] }
}

pub spec fn Slot.has_run(self, run: Run) -> Bool { @wash == run or @dry == run }

pub fn Slot.clashes_with(self, other: Slot) -> Bool {
  claim result == (any mine in @runs() {
    any theirs in other.runs() { mine.clashes_with(theirs) }
  })

  @blocks(other.wash) or (other.dry is some(dry) and @blocks(dry))
}

pub fn Slot.blocks(self, run: Run) -> Bool {
  @wash.clashes_with(run) or (@dry is some(dry) and dry.clashes_with(run))
}
