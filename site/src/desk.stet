// What the screens look up. All of it follows from the saved work, and none of it changes that.
import ./rules/effects { Effect }
import ./rules/fleet { Diary, Fleet }
import ./rules/hours { timesheet_of }
import ./rules/journal { Entry }
import ./rules/ledger { Ledger }
import ./rules/legs { Assignment, Leg }
import ./rules/logbooks { Logbook }
import ./rules/notices { Notice }
import ./rules/records
import ./work/saved { Source, Upload }
import ./work/store

pub const sample: Str = embed "sample.csv"

pub live upload = store.work.upload
pub live company_limits = store.work.limits

// The records before any decision, or none if they can't be read.
pub live on_file = if store.is_unreadable { none } else { read_saved(@upload) }
live replayed = journal.replay(@on_file else no_fleet(), store.work.entries)

// The fleet is then empty, which no screen may show as if it had nothing to explain.
pub live is_damaged = @on_file is none

pub live can_add = @upload is not none and not @is_damaged

pub live entries = @replayed.accepted

// Saved entries that the rules refuse, as they may if an older version of the page made them.
pub live misfits = @replayed.misfits

pub live company = @replayed.company
pub live diaries = @company.diaries()
live logbooks = Map.of(@diaries, diary => (diary.person.name, Logbook(diary, @company_limits)))
pub live period = @company.period()

pub live sources: List<Source> = if store.work.sources.is_empty() and @upload is some(file) {
  [Source { name: file.name, period: @period }]
} else {
  store.work.sources
}

// A gap's number on the page is its place in this list, counting from 1.
pub live gaps =
  @company.ledger.legs.filter(leg => leg.is_gap()).sorted_by(leg => leg.movement.span.from)

pub fn diary_of(name: Str) -> Diary {
  @diaries.first_where(diary => diary.person.name == name) else panic("nobody has this name")
}

// What this assignment would do, or has done, given all the others.
pub fn effect_of(gap: Leg, assignment: Assignment) -> Effect {
  sheet = timesheet_of(@logbooks[assignment.person].around(gap))
  effects.effect(sheet, gap.span, assignment.use, @company_limits)
}

// The line that a gap has under "Look again", if it has one.
pub fn notice_for(gap: Leg) -> Notice? { store.work.notices.first_where(it => it.is_about(gap)) }

pub fn entries_for(gap: Leg) -> List<Entry> {
  id = gap.movement.id()
  @entries.filter(entry => entry.gap == id)
}

pub fn misfits_for(gap: Leg) -> List<Entry> {
  id = gap.movement.id()
  @misfits.filter(entry => entry.gap == id)
}

fn read_saved(file: Upload?) -> Fleet? {
  records.read_saved(file?.text else sample) catch _ { return none }
}

fn no_fleet() -> Fleet {
  Fleet { people: [], places: [], stays: [], ledger: Ledger() }
}
