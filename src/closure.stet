// A *closure* is a time in which a caretaker has closed one machine, or the whole room. It's
// separate from the room's weekly closed hours.
import ./slot { Run }
import ./span { Minute, Span }

// A form shows the message that follows the `where`.
pub type ClosureReason = Text
  where not it.is_blank() and it.char_count() <= 100, "Give a reason of up to 100 characters."

// With no `machine_id`, it's of the whole room.
pub data Closure { machine_id: Text?, start: Minute, end: Minute, reason: ClosureReason }
  where start < end

pub fn Closure.span(self) -> Span { Span { start: @start, end: @end } }

pub fn Closure.covers(self, machine_id: Text) -> Bool {
  @machine_id is none or @machine_id == machine_id
}

pub fn Closure.blocks(self, run: Run) -> Bool {
  // The rules and the code that moves loads both call this, so a slip here would fool both.
  claim result
    == ((@machine_id else run.machine_id) == run.machine_id
      and max(@start, run.start) < min(@end, run.end))

  @covers(run.machine_id) and @span().overlaps(run.span())
}
