// What the server saves. Rows are held in memory, and each change is synced to a log on disk before
// the reply is sent.
part rules
part safety
part snags

import server/members
import server/private_rows { Private }
import server/saved_state { Tx }
import server/store
import ./closure { Closure }
import ./machine { Kind, Machine }
import ./planner { Planner }
import ./roles { Role }
import ./room { Room, usual_room }
import ./slot { Run, Slot }
import ./span { Minute, Span, minute_of }

// A form shows the message that follows each `where`.
pub type UserName = Text
  where not it.is_blank() and it.char_count() <= 100, "Enter a name of up to 100 characters."

pub type Apartment = Text where it.char_count() <= 12, "Keep the apartment to 12 characters."

// The apartment is blank for someone who doesn't live in the building.
pub data Profile { name: UserName, apartment: Apartment }

pub fn Profile.label(self) -> Text {
  if @apartment.is_blank() { @name } else { "{@name} ({@apartment})" }
}

// Two of the longest cycles, and the longest wait between them.
pub const longest_load = 600

pub data Load {
  owner_id: Text,
  slot: Slot,

  // This counts its changes of slot, which tells a load that has moved back from one that stayed.
  moves: Int = 0,

  // The start that its owner last put the drying off to, once the wash had begun.
  chosen_dry_start: Minute? = none,
} where slot.end() - slot.start() <= longest_load

pub fn Load.moved_to(self, moved: Slot) -> Load { Load { ..self, slot: moved, moves: @moves + 1 } }

pub data LoadIndexes { end: store.Index<Minute>, owner_and_end: store.Index<(Text, Minute)> }

pub LoadIndexes is store.Indexes<Text, Load> {
  fn add_keys(edit self, _id: Text, load: Load) {
    @end.add(load.slot.end())
    @owner_and_end.add((load.owner_id, load.slot.end()))
  }
}

pub data ClosureIndexes { end: store.Index<Minute> }

pub ClosureIndexes is store.Indexes<Text, Closure> {
  fn add_keys(edit self, _id: Text, closure: Closure) { @end.add(closure.end) }
}

// If it says that a load was moved, canceled or stranded, or can go ahead, it has that load's id.
pub data Notice { text: Text, changed_load: Text? = none }

// Whether this person can read the notice, and it says that this load has changed. The rules need
// to know that much, and this never gives out the text.
pub fn tells_of(stored: Private<Notice>, person_id: Str, load_id: Text) -> Bool {
  claim if result { stored.owner == person_id }

  stored.read(private_rows.read_as(person_id)) is some(notice) and notice.changed_load == load_id
}

pub type State {
  pub room: Room = usual_room,
  pub profiles: store.Table<Text, Private<Profile>> = store.Table(),                // by user id
  pub machines: store.Table<Text, Machine> = store.Table(),                         // by id
  pub loads: store.Table<Text, Load, store.InMemory, LoadIndexes> = store.Table(),  // by id

  // By the id of the person who is told, and then the notice's own.
  pub notices: store.Table<(Text, Text), Private<Notice>> = store.Table(),

  // By id. One that has run out is kept, since a load may still be stranded by it.
  pub closures: store.Table<Text, Closure, store.InMemory, ClosureIndexes> = store.Table(),
}

pub State is store.Tables

pub const database = saved_state.Database<State>.new()

// Users sign in with an email address that they've shown is theirs. Their session is in a cookie.
pub const store_options: saved_state.Options = saved_state.Options {
  members: members.Options {
    token_transport: :cookie,
    names: :confirmed_emails,
    // So that an admin who leaves can be removed by another. Any admin can then demote or disable
    // the rest, so say that in your README.
    top_role: Role.admin.rank(),
  },
}

// The washers and then the dryers, each in the order that they were added. A run names its machine
// by its key, so that's the id that each is given.
pub fn State.all_machines(self) -> List<Machine> {
  claim @has_just(result)

  listed = @machines.all().to_list().map(((id, saved)) => Machine { ..saved, id })
  listed.sorted_by(it => Int(it.kind))
}

// What's closed, for the middle of a sentence.
pub fn State.subject_of(self, closure: Closure) -> Text {
  id = closure.machine_id else return "the room"
  @machines.get(id)?.name else panic("a machine's closures are removed with it")
}

pub fn State.set_profile(edit self, id: Str, take profile: Profile) {
  @profiles.put(id, Private(id, profile))
}

// Whether the machines, the hours and the closures allow this run, whatever else is booked.
pub fn State.allows(self, run: Run, kind: Kind) -> Bool {
  claim if result { @can_host(run, kind) }

  @has_machine_for(run, kind) and @is_in_opening_hours(run) and @has_no_closure_for(run)
}

// It's one whole cycle of a working machine. This asks nothing about closures or the hours.
fn State.has_machine_for(self, run: Run, kind: Kind) -> Bool {
  claim result == @is_cycle_of(run, kind)

  used = @machines.get(run.machine_id) else return false
  used.works_as(kind) and run.end.checked_sub(run.start) == Int(used.minutes)
}

// A drying isn't running while its dryer is out of order or in a closure of its own, even once its
// start has passed.
pub fn State.can_move_drying(self, dry: Run, now: Minute) -> Bool {
  // The rule and the code that moves loads both call this, so a slip here would fool both.
  claim result == not @is_running_or_over(dry, now)

  now < dry.start or (now < dry.end and @is_stopped(dry.machine_id, now))
}

fn State.is_stopped(self, machine_id: Text, now: Minute) -> Bool {
  claim result == @is_out_of_use(machine_id, now)

  @machines.get(machine_id)?.is_out_of_order == true
    or @closures_during(Span { start: now, end: now + 1 })
      .any(((_, closure)) => closure.machine_id == machine_id)
}

// If this is a dryer that has come back into use since `earlier`, records that and returns its id.
pub fn State.note_reopening(edit self, earlier: State, machine_id: Text, now: Minute) -> Text? {
  claim if result is some(id) { earlier.is_out_of_use(id, now) }

  if not earlier.is_stopped(machine_id, now) or @is_stopped(machine_id, now) { return none }
  used = try @machines.get(machine_id)
  if used.kind is :washer { return none }
  @machines.put(machine_id, Machine { ..used, reopened_at: now })
  machine_id
}

pub fn State.is_in_opening_hours(self, run: Run) -> Bool {
  @room.closed_hours_during(run.span()).is_empty()
}

fn State.has_no_closure_for(self, run: Run) -> Bool {
  // The rules and the code that moves loads both call this, so a slip here would fool both.
  claim result == @is_clear_of_closures(run)

  not @closures_during(run.span()).any(((_, closure)) => closure.blocks(run))
}

// To move a load, pass its id as `ignored`, so that it isn't in its own way.
pub fn State.planner_for(self, period: Span, ignored: Text? = none) -> Planner {
  claim result.period == period and result.longest_wait == @room.longest_wait
  claim @has_just(result.machines) and result.closed_hours == @room.closed_hours_during(period)
  claim @has_closures_of(result)
  claim @is_known_to(result, ignored) and @has_booked_all(result.taken, ignored)

  // So it offers all that could be booked, and nothing else.
  claim every wanted: Slot {
    if ignored is none {
      result.is_good(wanted)
        == @could_offer(wanted, Window { period, closed_hours: result.closed_hours })
    }
  }

  var laundry = Planner {
    period,
    machines: @all_machines(),
    closed_hours: @room.closed_hours_during(period),
    closures: @closures_during(period).map(((_, closure)) => closure),
    taken: [],
    longest_wait: @room.longest_wait,
  }

  booked = @loads_during(period)
  for done, (id, load) in booked {
    invariant laundry.period == period and laundry.longest_wait == @room.longest_wait
    invariant @has_just(laundry.machines)
      and laundry.closed_hours == @room.closed_hours_during(period)
    invariant @has_booked_all(laundry.taken, ignored) and @has_closures_of(laundry)
    invariant every i in 0..done {
      some(booked[i].0) == ignored or laundry.has_taken(booked[i].1.slot)
    }

    if some(id) != ignored { laundry.reserve(load.slot) }
  }

  laundry
}

// ## Finding loads and closures
// Each of these walks an index, so its work doesn't grow with the room's history.

pub fn State.unfinished_loads(self, now: Minute) -> List<(Text, Load)> {
  claim every found in result { @loads.row(found.0) == found.1 and now < found.1.slot.end() }
  claim every id: Text {
    if @loads.row(id) is some(load) and now < load.slot.end() { result.has((id, load)) }
  }

  @loads.all_by(it => it.end).after(now).to_list()
}

// One person's loads that aren't done yet.
pub fn State.loads_of(self, owner_id: Str, now: Minute) -> List<(Text, Load)> {
  claim every found in result {
    @loads.row(found.0) == found.1 and found.1.owner_id == owner_id and now < found.1.slot.end()
  }

  claim every id: Text {
    if @loads.row(id) is some(load) and load.owner_id == owner_id and now < load.slot.end() {
      result.has((id, load))
    }
  }

  @loads.all_by(it => it.owner_and_end).under(owner_id).after((owner_id, now)).to_list()
}

pub fn State.loads_during(self, period: Span) -> List<(Text, Load)> {
  claim every id: Text {
    if @loads.row(id) is some(load) and load.slot.span().overlaps(period) {
      any found in result { found.0 == id and found.1.slot == load.slot }
    }
  }

  claim every found in result {
    @loads.row(found.0) == found.1 and found.1.slot.start() < period.end
  }

  nearby = @loads.all_by(it => it.end).after(period.start).before(period.end + longest_load)
  nearby.to_list().filter(((_, load)) => load.slot.start() < period.end)
}

// With their ids, in order of their ends.
pub fn State.closures_during(self, period: Span) -> List<(Text, Closure)> {
  claim every found in result {
    @closures.row(found.0) == found.1 and found.1.span().overlaps(period)
  }

  claim every id: Text {
    if @closures.row(id) is some(closure) and closure.span().overlaps(period) {
      result.has((id, closure))
    }
  }

  later = @closures.all_by(it => it.end).after(period.start)
  later.to_list().filter(((_, closure)) => closure.start < period.end)
}

// The dryings to come whose clothes would wait for longer than the room now allows.
pub fn State.late_dryings(self, now: Minute) -> List<Run> {
  // The rule and the mutation that keeps it both call this, so a slip here would fool both.
  claim result.is_empty() == every id: Text {
    if @loads.row(id) is some(load) and load.slot.dry is some(dry) and now < dry.start {
      dry.start - load.slot.wash.end <= @room.longest_wait
    }
  }

  @unfinished_loads(now).filter_map(((_, load)) => {
    dry = try load.slot.dry
    if now < dry.start and load.slot.wait() > @room.longest_wait { some(dry) } else { none }
  })
}
