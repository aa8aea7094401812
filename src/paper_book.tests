// A slow, plain laundry book, written from NOTES.md, which the whole server has to agree with. It
// shares no logic with the server. Its times are minutes since midnight on the first day.
import calls { Edit, Seen }
import server/scenarios { TestClient, kill, start, wait }
import ./booking
import ./closures
import ./house_rules
import ./loads
import ./machines
import ./main { play }
import ./oversight
import ./room { WaitMinutes }
import ./running_late
import ./scenes { book, change_room, every_day, from, loads_of, news, on, open_laundry, resident }
import ./shown { ShownRun }

data Appliance { name: Text, minutes: Int, is_broken: Bool = false }
data Use { name: Text, start: Int, end: Int }
data Entry { who: Int, wash: Use, dry: Use? }

// `name` is an appliance's, or else "the room". No two have the same reason.
data Shutdown { name: Text, start: Int, end: Int, reason: Text }

// The room opens at 7:00, and each person can have four loads, today or tomorrow.
data Book {
  now: Int = 540,
  closes: Int = 1320,
  longest_wait: Int = 15,
  appliances: List<Appliance> = [
    Appliance { name: "Washer 1", minutes: 40 },
    Appliance { name: "Washer 2", minutes: 50 },
    Appliance { name: "Dryer 1", minutes: 60 },
    Appliance { name: "Dryer 2", minutes: 70 },
  ],
  entries: List<Entry> = [],
  began_too_short: List<Use> = [],
  shutdowns: List<Shutdown> = [],
  let_off: List<(Use, Text)> = [],       // the reasons that no longer mark each drying
  chosen_starts: List<(Use, Int)> = [],  // for the drying after each wash, oldest first
  notice_counts: List<Int> = [0, 0],
}

fn Entry.end(self) -> Int { (@dry else @wash).end }

fn Entry.uses(self) -> List<Use> {
  if @dry is some(dry) { [@wash, dry] } else { [@wash] }
}

// Those that have its dryer at the same time.
fn Entry.rivals(self, others: [Entry]) -> List<Entry> {
  others.filter(other => {
    (some(mine), some(theirs)) = (@dry, other.dry) else return false
    mine.name == theirs.name and mine.start < theirs.end and theirs.start < mine.end
  })
}

fn Book.allows(self, use: Use) -> Bool {
  midnight = use.start / 1440 * 1440
  420 <= use.start - midnight
    and use.end - midnight <= @closes
    and @appliances.has(Appliance { name: use.name, minutes: use.end - use.start })
    and @shutdowns_in(use).is_empty()
}

// The reasons of those that have any of its minutes.
fn Book.shutdowns_in(self, use: Use) -> List<Text> {
  @shutdowns
    .filter(it => it.name == use.name or it.name == "the room")
    .filter(it => max(it.start, use.start) < min(it.end, use.end))
    .map(it => copy it.reason)
}

fn Book.free_uses(self, kind: Str, minute: Int) -> List<Use> {
  @appliances
    .filter(it => it.name.starts_with(kind))
    .map(it => Use { name: it.name, start: minute, end: minute + it.minutes })
    .filter(
      use => @allows(use) and @entries.all(entry => {
        entry.uses().all(it => it.name != use.name or it.end <= use.start or use.end <= it.start)
      })
    )
}

fn Book.earliest(self, who: Int, is_dried: Bool, first: Int, last: Int) -> Entry? {
  for minute in first..=last {
    var choices = List<Entry>()
    for wash in @free_uses("Washer", minute) {
      if not is_dried { choices.push(Entry { who, wash, dry: none }) }
      for dry_at in wash.end..=wash.end + @longest_wait {
        choices += @free_uses("Dryer", dry_at).map(dry => Entry { who, wash, dry })
      }
    }

    best = choices.min_by(it => (it.end(), it.uses().map(use => use.name)))
    if best is some(found) { return found }
  }

  none
}

// Returns none if the request is refused.
fn Book.with_loads(take self, who: Int, needs_drying: [Bool], asked: Int) -> Book? {
  if @entries.count(it => it.who == who) + needs_drying.size > 4 { return none }
  for is_dried in needs_drying {
    @entries.push(try @earliest(who, is_dried, max(asked, @now / 5 * 5 + 5), 2879))
  }

  self
}

fn Book.offers_running_late(self, entry: Entry) -> Bool {
  entry.uses().any(use => @now < use.start) and not @needs_help(entry)
}

// Tries every washer with every dryer, its own ones first. Returns none if it's refused.
fn Book.put_off(self, entry: Entry, minutes: Int) -> Entry? {
  others = Book { ..self, entries: @entries.filter(it => it != entry) }
  var washes = others.free_uses("Washer", entry.wash.start + minutes)
  if entry.wash.start <= @now { washes = [entry.wash] }
  for wash in washes.sorted_by(it => it.name != entry.wash.name) {
    was = entry.dry else return Entry { ..entry, wash }
    for dry in others.free_uses("Dryer", was.start + minutes).sorted_by(it => it.name != was.name) {
      if wash.end <= dry.start <= wash.end + @longest_wait { return Entry { ..entry, wash, dry } }
    }
  }

  none
}

fn Book.waits_too_long(self, entry: Entry) -> Bool {
  entry.dry is some(dry) and @now < dry.start and dry.start - entry.wash.end > @longest_wait
}

fn Book.fits(self, entry: Entry) -> Bool {
  if entry.dry is some(dry) and dry.start <= @now and @is_stopped(dry) { return false }
  not @waits_too_long(entry) and entry.uses().all(use => use.start <= @now or @allows(use))
}

fn Book.beside(self, others: [Entry]) -> Book { Book { ..self, entries: @entries + others } }

// Every way to dry it in time, best first.
fn Book.other_dryings(self, entry: Entry) -> List<Entry> {
  chosen = @chosen_starts.last_where(it => it.0 == entry.wash)?.1 else 0
  var from_then = List<Int>(), sooner = List<Int>()
  for minute in max(entry.wash.end, @now + 1)..=entry.wash.end + @longest_wait {
    if chosen <= minute { from_then.push(minute) } else { sooner.insert(0, minute) }
  }

  var found = List<Entry>()
  for minute in from_then + sooner {
    found += @free_uses("Dryer", minute).sorted_by(it => it.end).map(dry => Entry { ..entry, dry })
  }

  found
}

fn Book.other_place(self, entry: Entry) -> Entry? {
  @earliest(entry.who, entry.dry is not none, entry.wash.start, entry.wash.start + 30)
}

// What becomes of each displaced load that has begun, trying every way for the rest to follow it.
// The book holds none of the displaced. It's none if one has lost its time and gets no dryer.
fn Book.dry_in_turn(self, wet: [Entry], unbegun: [Entry]) -> List<Entry>? {
  entry = wet.first() else return []
  later = wet[1..]
  harmless = @beside(later + unbegun).other_dryings(entry) + @beside(later).other_dryings(entry)
  var choices = List<Entry>()
  if harmless.first() is some(best) {
    choices.push(best)
  } else {
    // Each later load's time is worth one try.
    for it in @beside(unbegun).other_dryings(entry) + @other_dryings(entry) {
      if choices.all(tried => tried.rivals(later) != it.rivals(later)) { choices.push(it) }
    }

    if entry.rivals(@entries).is_empty() { choices.push(entry) }
  }

  for choice in choices {
    if @beside([choice]).dry_in_turn(later, unbegun) is some(rest) { return [choice] + rest }
  }

  none
}

// Its drying's start has passed, on a dryer that has only now come back.
fn Book.is_owed_a_cycle(self, before: Book, entry: Entry) -> Bool {
  entry.dry is some(dry) and dry.start <= @now and before.is_stopped(dry) and not @is_stopped(dry)
}

fn Book.had_lost_its_place(self, entry: Entry) -> Bool {
  entry.wash.start <= @now and not @fits(entry)
}

// In the order of their turns.
fn Book.misfits(self, before: Book) -> List<Entry> {
  @entries
    .filter(it => not @fits(it) or @is_owed_a_cycle(before, it))
    .sorted_by(it => (before.had_lost_its_place(it), it.wash.start, it.end()))
}

fn Book.next_rescue(self, before: Book) -> (Entry, Entry)? {
  for entry in @misfits(before) {
    others = Book { ..self, entries: @entries.filter(it => it != entry) }
    if others.other_dryings(entry).first() is some(moved) { return (entry, moved) }
  }

  none
}

// Each entry keeps its line, since of two that tie, the one that was booked first is moved first.
fn Book.record(edit self, outcomes: [(Entry, Entry?)]) {
  for (entry, outcome) in outcomes {
    if outcome != entry { @notice_counts[entry.who] += 1 }
  }

  @entries = @entries.filter_map(entry => {
    if outcomes.first_where(it => it.0 == entry) is some(found) {
      copy found.1
    } else {
      some(entry)
    }
  })
}

// Brings the entries into line with a caretaker's change. Returns none if that's refused.
fn Book.refitted(take self, before: Book) -> Book? {
  misfits = @misfits(before)
  displaced = misfits.filter(it => not before.had_lost_its_place(it))
  wet = displaced.filter(it => it.wash.start <= @now)
  unbegun = displaced.filter(it => @now < it.wash.start)
  var others = Book { ..self, entries: @entries.filter(it => not displaced.has(it)) }
  dried = others.dry_in_turn(wet, unbegun) else panic("they could all stay where they are")
  others.entries += dried
  var outcomes = List.filled_by(wet.size, i => (copy wet[i], some(copy dried[i])))
  for turn, entry in unbegun {
    moved = others.beside(unbegun[turn + 1..]).other_place(entry) else others.other_place(entry)
    if moved is some(found) { others.entries.push(found) }
    outcomes.push((entry, moved))
  }

  @record(outcomes)

  // Each move may leave room for a stranded load that was passed over.
  while @next_rescue(before) is some((entry, moved)) { @record([(entry, some(moved))]) }

  for entry in copy @entries {
    if @is_owed_a_cycle(before, entry) and entry.dry is some(dry) {
      @let_off += @shutdowns.filter(it => it.end <= @now).map(it => (dry, copy it.reason))
    }

    if @waits_too_long(entry) { return none }
    if entry.uses().any(use => @has_bad_news(before, use)) { @notice_counts[entry.who] += 1 }
    if before.entries.has(entry) and before.needs_help(entry) and not @needs_help(entry) {
      @notice_counts[entry.who] += 1
    }
  }

  self
}

// Whatever a caretaker has done, the stranded get another try at a dryer.
fn Book.look_again(edit self) {
  before = copy self
  self = before.refitted(before) else panic("the longest wait hasn't changed")
}

fn Book.has_bad_news(self, before: Book, use: Use) -> Bool {
  @now < use.end
    and ((@is_broken(use) and not before.is_broken(use))
      or (@is_too_short(use) and not before.is_too_short(use))
      or @shutdowns_in(use).any(it => not before.shutdowns_in(use).has(it))
      or @closes < use.end <= before.closes)
}

fn Book.needs_help(self, entry: Entry) -> Bool {
  entry.uses().any(use => {
    is_in_shutdown = @shutdowns_in(use).any(it => not @let_off.has((use, it)))
    @now < use.end
      and (@is_broken(use) or is_in_shutdown or @is_too_short(use) or @closes < use.end % 1440)
  })
}

fn Book.is_broken(self, use: Use) -> Bool {
  @appliances.any(it => it.name == use.name and it.is_broken)
}

fn Book.is_stopped(self, use: Use) -> Bool {
  @is_broken(use) or @shutdowns.any(it => it.name == use.name and it.start <= @now < it.end)
}

fn Book.is_too_short(self, use: Use) -> Bool {
  (@now < use.start or @began_too_short.has(use)) and not @is_broken(use) and @overruns(use)
}

fn Book.overruns(self, use: Use) -> Bool {
  @appliances.any(it => it.name == use.name and use.start + it.minutes > use.end)
}

fn Book.pass_time(edit self, minutes: Int) {
  beginning = @entries.flat_map(it => it.uses()).filter(use => @now < use.start <= @now + minutes)
  @began_too_short = (@began_too_short + beginning).filter(use => @overruns(use))
  @now += minutes
  @entries = @entries.filter(it => @now < it.end())
}

// ## Doing the same to the server

type Who = Int where 0 <= it < 2
type Which = Int where 0 <= it < 4
type Minutes = Int where 0 <= it <= 90
type Count = Int where 1 <= it <= 3

// A shutdown is of one appliance, or else of the room. The other two are about the oldest that
// isn't over.
type Setting =
  | breakdown(Which)
  | cycle(Which, Minutes)
  | longest_wait(Minutes)
  | closing(Minutes)
  | shutdown(Which?, delay: Minutes, length: Minutes)
  | new_end(Minutes)
  | reopening

type Step =
  | book(Who, Count, [Bool; 3], Minutes)
  | put_off(Who, Which, tens: Count)
  | give_back(Who)
  | cancel(Who)
  | change(Setting)
  | add_dryer
  | restart

// Each step comes after a pause of up to 25 minutes, so it's always the first day.
type Pause = Int where 0 <= it <= 25
type Steps = List<(Pause, Step)> where it.size <= 12

fn clock_text(minute: Int) -> Text { "{(minute / 60).zero_pad(2)}:{(minute % 60).zero_pad(2)}" }

fn use_of(run: ShownRun) -> Use {
  minute = (run.start.day.day - 1) * 1440 + run.start.time.hour * 60 + run.start.time.minute
  Use { name: run.machine, start: minute, end: minute + run.span.end - run.span.start }
}

fn entry_of(who: Int, load: loads.BookedLoad) -> Entry {
  Entry { who, wash: use_of(load.slot.wash), dry: load.slot.dry.map(use_of) }
}

fn save_setting(admin: TestClient, setting: Setting, paper: Book, agreed_warning: Str) {
  if setting is :breakdown(which) | :cycle(which, _) {
    saved = admin.send(Server.machines.list())[which]
    Appliance { name, minutes, is_broken } = paper.appliances[which]
    change = Edit.of(saved.details, machines.Details { name, minutes, is_out_of_order: is_broken })
    _ = admin.send(Server.machines.update(saved.id, agreed_warning, change))
    return
  }

  if setting is :shutdown(_, _, _) | :new_end(_) | :reopening {
    return save_shutdowns(admin, paper, agreed_warning)
  }

  saved = admin.send(Server.house_rules.get())
  week = every_day("07:00", clock_text(paper.closes))
  change = Edit.of(saved, room.Room { ..saved, week, longest_wait: paper.longest_wait })
  _ = admin.send(Server.house_rules.update(agreed_warning, change))
}

// Makes whichever call brings the server's closures into line with the paper's.
fn save_shutdowns(admin: TestClient, paper: Book, agreed_warning: Str) {
  listed = admin.send(Server.closures.list()).closures
  for saved in listed {
    if paper.shutdowns.any(it => it.reason == saved.details.reason) { continue }
    admin.send(Server.closures.remove(Seen.of(saved)))
  }

  for shutdown in paper.shutdowns.filter(it => paper.now < it.end) {
    Shutdown { name, start: begins, end, reason } = shutdown
    details = closures.Details {
      start: on(1, clock_text(begins)),
      end: on(1, clock_text(end)),
      reason,
    }

    if listed.first_where(it => it.details.reason == reason) is some(saved) {
      if saved.details == details { continue }
      _ = admin.send(
        Server.closures.update(saved.id, agreed_warning, Edit.of(saved.details, details))
      )
    } else {
      named = admin.send(Server.machines.list()).first_where(it => it.details.name == name)
      admin.send(Server.closures.add(agreed_warning, named?.id, details))
    }
  }
}

fn change_both(admin: TestClient, edit paper: Book, setting: Setting) {
  var changed = copy paper
  match setting {
    :breakdown(which) => changed.appliances[which].is_broken = not paper.appliances[which].is_broken
    :cycle(which, minutes) => changed.appliances[which].minutes = 20 + minutes
    :longest_wait(minutes) => changed.longest_wait = minutes / 3
    :closing(minutes) => changed.closes = 600 + 3 * minutes
    :shutdown(which, delay, length) => changed.shutdowns.push(Shutdown {
      name: which.map(it => copy paper.appliances[it].name) else "the room",
      start: paper.now + delay,
      end: paper.now + delay + length + 1,
      reason: "{paper.shutdowns.last()?.reason else "Job "}I",
    })
    :new_end(minutes) => {
      oldest = paper.shutdowns.find_where(it => paper.now < it.end) else return
      end = max(paper.now, paper.shutdowns[oldest].start) + minutes + 1
      if end == paper.shutdowns[oldest].end { return }
      changed.shutdowns[oldest].end = end
    }
    :reopening => {
      oldest = paper.shutdowns.find_where(it => paper.now < it.end) else return
      _ = changed.shutdowns.remove(oldest)
    }
  }

  expected = changed.refitted(paper) else {
    expect save_setting(admin, setting, changed, "") fails e and e.message.contains("a longer wait")
    return
  }

  var warning = ""
  save_setting(admin, setting, changed, "") catch e { warning = e.message }
  canceled = paper.entries.size - expected.entries.size
  stranded = expected.entries.count(it => it.uses().any(use => expected.has_bad_news(paper, use)))
  expect (warning == "") == (canceled + stranded == 0)
  expect warning.starts_with("This cancels {canceled} ") == (canceled > 0)
  expect warning.contains("This leaves {stranded} ") == (stranded > 0)
  if warning != "" { save_setting(admin, setting, changed, warning) }
  paper = expected
}

fn take_step(admin: TestClient, people: [TestClient], edit paper: Book, step: Step) {
  match step {
    :book(who, count, dryings, later) => {
      basket = dryings[..count]
      request = from(clock_text(540 + later), basket)
      if paper.with_loads(who, basket, 540 + later) is some(expected) {
        book(people[who], request)
        paper = expected
      } else {
        expect people[who].send(Server.booking.offer(request)) is :refusal(_)
      }
    }
    :put_off(who, which, tens) => {
      own = people[who].send(Server.loads.mine()).loads
      if own.is_empty() { return }
      outlook = copy own[which % own.size].outlook else return
      entry = entry_of(who, outlook.load)
      request = Server.running_late.put_off(Seen.of(outlook), 10 * tens)
      if paper.put_off(entry, 10 * tens) is some(later) {
        people[who].send(request)
        paper.entries = paper.entries.map(it => if it == entry { copy later } else { copy it })
        if later.wash.start <= paper.now and later.dry is some(dry) {
          paper.chosen_starts.push((later.wash, dry.start))
        }
      } else {
        expect people[who].send(request) fails e and e.message.contains("can't be put off by")
      }
    }
    :give_back(who) | :cancel(who) => {
      load = loads_of(people[who]).first() else return
      paper.entries.retain(it => it != entry_of(who, load))
      emptied = entry_of(who, load).uses().first_where(it => it.start <= paper.now < it.end)?.name
      if step is :cancel(_) {
        admin.send(Server.oversight.cancel(Seen.of(load), "No water.", emptied))
        paper.notice_counts[who] += 1
        paper.look_again()
      } else {
        people[who].send(Server.loads.give_back(Seen.of(load), emptied))
      }
    }
    :change(setting) => change_both(admin, edit paper, setting)
    :add_dryer => {
      name = "Dryer {paper.appliances.size + 30}"  // Their names sort in the order they were added.
      admin.send(Server.machines.add(:dryer, name, 65))
      paper.appliances.push(Appliance { name, minutes: 65 })
      paper.look_again()
    }
    :restart => {
      kill()
      start([])
    }
  }
}

test "the server agrees with a book that's kept on paper" (steps: Steps) with scenarios {
  set_time_limit(5m)
  compare_morning(steps.map(((pause, step)) => (Int(pause), step)))
}

// Generated mornings seldom land on these minutes. Dryer 1's first drying starts at 9:45.
test "they agree on a caretaker's changes around the start of a drying" with scenarios {
  set_time_limit(5m)
  pause = each(44, 45, 59)
  first: Setting = each(:breakdown(2), :cycle(2, 60), :closing(10))
  second: Step = each(
    :add_dryer,
    :cancel(1),
    :change(:breakdown(2)),
    :change(:cycle(2, 40)),
    :change(:closing(90)),
  )
  closing: Setting = each(:closing(90), :closing(15))  // At 10:45, it can't be given more time.
  compare_morning([
    (0, :change(closing)),
    (pause, :change(first)),
    (5, second),
    (1, :change(:cycle(2, 70))),
  ])
}

test "they agree on closures around the start of a drying" with scenarios {
  set_time_limit(5m)
  pause = each(41, 45, 52)
  first: Setting = each(:shutdown(2, 0, 60), :shutdown(2, 3, 3), :shutdown(none, 0, 20))
  second: Step = each(:add_dryer, :change(:breakdown(2)), :change(:new_end(1)), :change(:reopening))
  compare_morning([
    (pause, :change(first)),
    (5, second),
    (4, :change(:breakdown(2))),
    (1, :change(:reopening)),
  ])
}

// Most loads can't be put off in a full room, so this makes space, and then tries each twice.
test "they agree on running late, when there's a choice of machines" with scenarios {
  set_time_limit(5m)
  (pause, tens): (Int, Count) = (each(0, 5, 44), each(1, 2, 3))
  setting: Setting = each(:longest_wait(90), :cycle(1, 10), :shutdown(2, 90, 20))
  var steps: List<(Int, Step)> = [(0, :add_dryer), (0, :change(setting)), (pause, :add_dryer)]
  for which in [0, 1, 2, 2, 1, 0] {
    steps += [(0, :put_off(1, which, tens)), (0, :put_off(0, which, tens))]
  }

  compare_morning(steps + [(1, :change(:breakdown(2))), (0, :put_off(0, 0, 1))])
}

test "they agree when several loads are waiting for dryers" (steps: Steps) with scenarios {
  set_time_limit(5m)
  compare_queue(120, steps.map(((pause, step)) => (pause / 5, step)))
}

test "they agree on who takes whose drying time" with scenarios {
  set_time_limit(5m)
  first: Setting = each(:cycle(2, 25), :cycle(3, 60), :shutdown(2, 9, 20), :shutdown(none, 9, 50))
  second: Setting = each(:cycle(2, 60), :breakdown(3), :reopening)
  compare_queue(each(70, 120), [(0, :change(first)), (1, :change(second)), (1, :add_dryer)])
}

// Two loads are washing, and the room has space for their dryings to be put off by up to an hour.
test "they agree on changes after dryings are put off" (tens: [Count; 3], changes: [Setting; 6])
    with scenarios {
  set_time_limit(5m)
  both_late: List<(Int, Step)> = [
    (0, :book(0, 1, [true, true, true], 0)),
    (0, :book(1, 1, [true, true, true], 0)),
    (30, :put_off(0, 0, tens[0])),
    (0, :put_off(1, 0, tens[1])),
    (0, :put_off(0, 0, tens[2])),
  ]
  compare(60, both_late + changes.map(it => (5, Step.change(it))))
}

// The morning starts busy, so that most changes have something to move.
fn compare_morning(steps: List<(Int, Step)>) {
  busy_start: List<(Int, Step)> = [
    (0, :book(0, 3, [true, true, false], 0)),
    (0, :book(1, 2, [true, true, false], 0)),
  ]
  compare(15, busy_start + steps)
}

// The washers are twice as quick as the dryers. At 9:55, four loads are washing or waiting for a
// dryer, and two haven't begun.
fn compare_queue(longest_wait: WaitMinutes, steps: List<(Int, Step)>) {
  var queue = List<(Int, Step)>()
  for which, extra in [0, 5, 20, 25] { queue.push((0, :change(:cycle(which, extra)))) }
  for who in [0, 1, 0, 1] { queue.push((0, :book(who, 2, [true, true, true], 0))) }
  compare(longest_wait, queue + [(55, :restart)] + steps)
}

fn compare(longest_wait: WaitMinutes, steps: List<(Int, Step)>) {
  play(() => {
    (admin, people) = (open_laundry(), [resident("ann"), resident("bo")])
    admin.send(Server.machines.add(:dryer, "Dryer 2", 70))
    change_room(admin, it => (it.load_limit, it.days_ahead, it.longest_wait) = (4, 1, longest_wait))
    var paper = Book { longest_wait }
    for (pause, step) in steps {
      wait(1m * pause)
      paper.pass_time(pause)
      take_step(admin, people, edit paper, step)
      for who, person in people {
        own = person.send(Server.loads.mine()).loads
        held = own.map(it => entry_of(who, it.load))
        expect in_order(held) == in_order(paper.entries.filter(it => it.who == who))
        expect own.map(it => it.why_stranded is not none) == held.map(it => paper.needs_help(it))
        expect own.map(it => it.outlook is not none)
          == held.map(it => paper.offers_running_late(it))
        expect news(person).size == paper.notice_counts[who]
      }
    }
  })
}

fn in_order(entries: [Entry]) -> List<Entry> {
  entries.sorted_by(it => (it.wash.start, it.wash.name[..]))
}
