// A day's bookings, with a column for each machine and the hours down the side.
import locale
import widgets/tooltips
import ../../src/access { Holder }
import ../../src/closures { ListedClosure }
import ../../src/schedule { Block, Lane, Sheet }
import ../../src/span { Span }
import ./machine_icon { MachineIcon }
import ./wording

pub view DayChart(sheet: Sheet) {
  <div class="card chart" tabindex="0" role="region" aria-label="Bookings by machine">
    <div class="lane hours" aria-hidden="true">
      <div class="heading"></div>
      <div class="track">
        for mark in sheet.marks key mark.minute {
          <small style.top="{top(sheet.drawn, mark.minute)}px">{locale.time(mark.time)}</small>
        }
      </div>
    </div>
    for lane in sheet.lanes key lane.machine.id { <MachineLane lane={lane} sheet={sheet}/> }
  </div>
}

view MachineLane(lane: Lane, sheet: Sheet) {
  live drawn = sheet.drawn
  live covering =
    sheet.closures.filter(it => (it.machine_id else lane.machine.id) == lane.machine.id)

  <div class="lane {lane.machine.kind.name}">
    <div class="heading">
      <MachineIcon kind={lane.machine.kind}/>
      <LaneName lane={lane}/>
      if lane.machine.is_out_of_order {
        <small class="danger">"Out of order"</small>
      } else {
        <small>"{lane.machine.minutes} min"</small>
      }
    </div>
    <div class="track" style.height="{height(@drawn, @drawn)}px">
      for hours in sheet.closed_hours key hours.start {
        <div
          class="closed-hours"
          style.top="{top(@drawn, hours.start)}px"
          style.height="{height(@drawn, hours)}px"
        ></div>
      }
      for stretch in stretches(@covering, @drawn) key stretch.span.start {
        <ClosureMark stretch={stretch} drawn={@drawn}/>
      }
      if @drawn.start <= sheet.now < @drawn.end {
        <div class="now" style.top="{top(@drawn, sheet.now)}px"></div>
      }
      for block in lane.blocks key block.run.span.start { <Booking block={block} drawn={@drawn}/> }
    </div>
  </div>
}

// A block may be too small for its times, so the machine's name lists them, for a keyboard too.
view LaneName(lane: Lane) {
  <tooltips.HoverCard popup_label="Times of {lane.machine.name}">
    view label() { <h2 tabindex="0">{lane.machine.name}</h2> }
    <small>
      if lane.blocks.is_empty() { "Nothing booked" }
      for block in lane.blocks key block.run.span.start { <div>{describe(block)}</div> }
    </small>
  </tooltips.HoverCard>
}

view Booking(block: Block, drawn: Span) {
  <p
    class="booking"
    class.mine={block.holder is :you}
    title={describe(block)}
    style.top="{top(drawn, block.run.span.start)}px"
    style.height="{height(drawn, block.run.span)}px"
  >
    <strong>{holder_name(block.holder)}</strong>" "
    <small>
      {locale.time(block.run.start.time)}
      <span class="until">" – {locale.time(block.run.end.time)}"</span>
    </small>
  </p>
}

data Stretch { span: Span, reasons: Text }

// Closures are cut wherever another starts or ends, so that none hides another's reason.
fn stretches(covering: [ListedClosure], drawn: Span) -> List<Stretch> {
  ends = covering.flat_map(it => [it.span.start, it.span.end])
  cuts = ends.map(it => it.clamp(drawn.start, drawn.end)).sorted()
  var found = List<Stretch>()
  for i in 1..cuts.size {
    part = Span { start: cuts[i - 1], end: cuts[i] }
    current = covering.filter(it => it.span.start <= part.start < part.end <= it.span.end)
    if current.is_empty() { continue }
    found.push(Stretch {
      span: part,
      reasons: current.map(it => Text(it.details.reason)).join("; "),
    })
  }

  found
}

// It may be too small for its reason, so the screen also lists the day's closures.
view ClosureMark(stretch: Stretch, drawn: Span) {
  <p
    class="closure closure-colors"
    title="Closed ({stretch.reasons})"
    style.top="{top(drawn, stretch.span.start)}px"
    style.height="{height(drawn, stretch.span)}px"
  >
    <small><strong>"Closed"</strong>" {stretch.reasons}"</small>
  </p>
}

fn describe(block: Block) -> Text { "{holder_name(block.holder)}, {wording.times_of(block.run)}" }

fn holder_name(holder: Holder) -> Text {
  match holder {
    :you => "You"
    :neighbor => "Taken"
    :named(name) => name
  }
}

// A minute is one pixel high.
fn top(drawn: Span, minute: Int) -> Int { minute.clamp(drawn.start, drawn.end) - drawn.start }
fn height(drawn: Span, part: Span) -> Int { top(drawn, part.end) - top(drawn, part.start) }
