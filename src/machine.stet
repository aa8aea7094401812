// A washer or a dryer. A form shows the message that follows each `where`.
import json { Json }
import unicode
import ./span { Minute, Span }

pub type Kind = washer | dryer

pub type MachineName = Text
  where not it.is_blank() and it.char_count() <= 24, "Enter a name of up to 24 characters."

// Names are the same if they differ only in case or spacing, since a page shows two spaces as one.
pub fn name_key(name: Str) -> Text { unicode.name_key(unicode.words(name).join(" ")) }

pub type CycleMinutes = Int where 10 <= it <= 240, "A cycle takes from 10 to 240 minutes."

pub data Machine {
  key id: Text,
  kind: Kind,
  name: MachineName,
  minutes: CycleMinutes,
  is_out_of_order: Bool = false,

  // The runs that `would_overrun` found when it was last edited, among the loads that had begun.
  short_runs: List<Span> = [],

  // When a caretaker last brought this dryer back into use.
  reopened_at: Minute? = none,
}

// Nothing about a machine is private, so the page gets the whole row.
pub Machine is Json

pub fn Machine.works_as(self, kind: Kind) -> Bool { @kind == kind and not @is_out_of_order }

// A longer cycle doesn't affect a run that's under way, but one that began too short stays so.
pub fn Machine.would_overrun(self, run: Span, now: Minute) -> Bool {
  run.end - run.start < @minutes and (now < run.start or @short_runs.has(run))
}

pub fn Machine.was_reopened_since(self, minute: Minute) -> Bool {
  @reopened_at is some(reopened) and minute <= reopened
}
