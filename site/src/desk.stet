// The clerk's work, which is saved in the browser, and everything that follows from it.
import storage
import extra/undo
import ./rules/consent { Consent, Outcome }
import ./rules/effects { Effect }
import ./rules/fleet { Diary, Fleet }
import ./rules/hours { timesheet_of }
import ./rules/journal { Entry }
import ./rules/ledger { Ledger }
import ./rules/legs { Assignment, Leg }
import ./rules/limits { Limit, Limits, Setting }
import ./rules/logbooks { Logbook }
import ./rules/merging
import ./rules/notices { Notice }
import ./rules/records
import ./rules/renaming { Obstacle, Renaming }
import ./rules/steps { Step }
import ./rules/writing
import ./work/area { storage_key }
import ./work/saved { Saved, Source, Upload, most_bytes }
import ./work/turns

pub const sample: Str = embed "sample.csv"

pub type Edit = step(Step) | limits | records | addition(name: Text) | rename(Renaming) | dismissal

// What Undo and Redo go between. The work that the page began with was made by no edit.
data Version { saved: Saved, made_by: Edit? }

var history = undo.History<Version>.new(100)
var latest_edit: Edit? = none
var area_in_use = area.settle()

// Undo would erase another tab's work, so its steps are forgotten when that tab saves.
live store =
  storage.slot(storage_key, Saved {}, area: @area_in_use, on.outside_change: @history.clear())

pub live can_undo = @history.can_undo()
pub live can_redo = @history.can_redo()

pub live upload = @store.value.upload
pub live company_limits = @store.value.limits

live on_file = if @store.is_unreadable { none } else { read_saved(@upload) }
live replayed = journal.replay(@on_file else no_fleet(), @store.value.entries)

// The fleet is then empty, which no screen may show as if it had nothing to explain.
pub live is_damaged = @on_file is none

pub live can_add = @upload is not none and not @is_damaged

pub live entries = @replayed.accepted
pub live company = @replayed.company
pub live diaries = @company.diaries()
live logbooks = Map.of(@diaries, diary => (diary.person.name, Logbook(diary, @company_limits)))
pub live period = @company.period()

pub live sources: List<Source> = if @store.value.sources.is_empty() and @upload is some(file) {
  [Source { name: file.name, period: @period }]
} else {
  @store.value.sources
}

// A gap's number on the page is its place in this list, counting from 1.
pub live gaps =
  @company.ledger.legs.filter(leg => leg.is_gap()).sorted_by(leg => leg.movement.span.from)

pub fn diary_of(name: Str) -> Diary {
  @diaries.first_where(diary => diary.person.name == name) else panic("nobody has this name")
}

// What this assignment would do, or has done, given all the others.
pub fn effect_of(gap: Leg, assignment: Assignment) -> Effect {
  sheet = timesheet_of(@logbooks[assignment.person].around(gap))
  effects.effect(sheet, gap.span, assignment.use, @company_limits)
}

// Saves a step if the journal accepts it, and otherwise fails with the reason.
pub fn take_step(gap: Leg, step: Step) {
  loop {
    @store.read_again()
    entry = Entry { gap: gap.movement.id(), step, at: Clock.now() }
    journal.check_next(@company, @store.value.entries, entry)
    saved = Saved {
      ..@store.value,
      entries: @store.value.entries + [entry],
      notices: notices.after_step(@store.value.notices, entry),
    }

    if await save_unless_overtaken(:step(step), saved) { return }
  }
}

// The line that a gap has under "Look again", if it has one.
pub fn notice_for(gap: Leg) -> Notice? { @store.value.notices.first_where(it => it.is_about(gap)) }

// If another tab has since given the gap a newer line, that one stays.
pub fn dismiss(notice: Notice) {
  await in_turn(() => {
    if not @store.value.notices.has(notice) { return }
    left = @store.value.notices.filter(it => it != notice)
    save(:dismissal, Saved { ..@store.value, notices: left })
  })
}

pub fn set_limit(setting: Setting, minutes: Limit) {
  await in_turn(() => {
    changed = @company_limits.changed(setting, minutes)
    save(:limits, Saved { ..@store.value, limits: changed })
  })
}

// An open, an add and a rename each change nothing if they need more than the clerk has `agreed`
// to. This one fails if the file can't be read, and gives the number of gaps that it has.
pub fn open_file(file: Upload, agreed: Consent) -> Outcome<Size> {
  loop {
    @store.read_again()

    // The sample's miles are nobody's to explain.
    own = if @upload is none { Ledger() } else { @company.ledger }

    // This takes every saved entry, since none is accepted while the saved records can't be read.
    match consent.to_open(own, records.read(file.text), @store.value.entries, agreed) {
      :needs(needed) => return :needs(needed)
      :done(kept) => {
        saved = Saved { upload: file, entries: kept, limits: @company_limits }
        if await save_unless_overtaken(:records, saved) { return :done(@gaps.size) }
      }
    }
  }
}

pub type Addition = added(records: Int, repeats: Int) | nothing_new

// The clerk's own records are no longer open, as when another tab has started over.
pub data NoRecords {}

pub data TooLarge {}

// This fails if the file has a mistake, contradicts the records, or would make them too large.
pub fn add_file(file: Upload, agreed: Consent) -> Outcome<Addition> {
  loop {
    @store.read_again()
    if not @can_add { fail NoRecords {} }
    batch = records.read_added(file.text, @company)
    merged = merging.merge(@company, batch)
    if not merged.has_news { return :done(:nothing_new) }
    all = Upload { name: "all-records.csv", text: writing.text_of(merged.company) }
    if all.text.size > most_bytes { fail TooLarge {} }

    kept = match consent.to_add(merged.company, @store.value.entries, agreed) {
      :needs(needed) => return :needs(needed)
      :done(kept) => kept
    }

    newer = journal.replay(merged.company, kept).company
    saved = Saved {
      upload: all,
      sources: @sources + [Source { name: file.name, period: batch.period() }],
      entries: kept,
      notices: notices.after_add(@store.value.notices, @company, newer, @company_limits),
      limits: @company_limits,
    }

    if await save_unless_overtaken(:addition(file.name), saved) {
      return :done(:added(merged.added, merged.repeats))
    }
  }
}

// This fails with the reason, if it's refused.
pub fn rename(person: Str, typed: Str, agreed: Consent) -> Outcome<Renaming> {
  loop {
    @store.read_again()
    (some(file), some(older)) = (@upload, @on_file) else fail NoRecords {}
    change = renaming.plan(older.people, person, typed)

    // Another tab may have taken away the one whom she agreed to join them with.
    if agreed.partner is some(partner) and not older.people.any(it => it.name == partner) {
      fail Obstacle.stranger(partner)
    }

    (renamed, text) = change.rewrite(older, most_bytes)
    kept = match consent.to_rename(
      change, renamed, @store.value.entries, @replayed.misfits, agreed,
    ) {
      :needs(needed) => return :needs(needed)
      :done(kept) => kept
    }

    newer = journal.replay(renamed, kept).company
    saved = Saved {
      ..@store.value,
      upload: Upload { name: file.name, text },
      entries: kept,
      notices: notices.after_rename(@store.value.notices, change, @company, newer, @company_limits),
    }

    if await save_unless_overtaken(:rename(change), saved) { return :done(change) }
  }
}

pub fn start_over() {
  await in_turn(() => {
    // A slot that can't be read already shows the default, and so wouldn't save that over it.
    if @store.is_unreadable {
      _ = Storage.set(@area_in_use, storage_key, none)
    } else {
      save(:records, Saved { limits: @company_limits })
    }
  })
}

// This is for a change that takes too long to work out in a turn. It saves nothing, and returns
// false, if the work that `saved` was made from is no longer the newest. The change then has to be
// worked out again.
fn save_unless_overtaken(change: Edit, saved: Saved) -> Bool {
  made_from = copy @store.value
  await in_turn(() => {
    if @store.value != made_from { return false }
    save(change, saved)
    true
  })
}

fn in_turn<R: Owned>(work: fn() -> R) -> R {
  await turns.take_turn(() => {
    @store.read_again()
    work()
  })
}

fn save(change: Edit, saved: Saved) {
  @history.record(current_version())
  set_version(Version { saved, made_by: change })
}

fn current_version() -> Version { Version { saved: @store.value, made_by: @latest_edit } }

// After a save that failed, the slot doesn't take another tab's work. `set` would erase that, where
// `change` fails again.
fn set_version(version: Version) {
  @store.change(it => it = copy version.saved)
  @latest_edit = version.made_by
}

pub fn entries_for(gap: Leg) -> List<Entry> {
  id = gap.movement.id()
  @entries.filter(entry => entry.gap == id)
}

// Saved entries that the rules refuse, as they may if an older version of the page made them.
pub fn misfits_for(gap: Leg) -> List<Entry> {
  id = gap.movement.id()
  @replayed.misfits.filter(entry => entry.gap == id)
}

// These return what was undone or redone, since it may not be on the screen.
pub fn undo_last() -> Edit? {
  await in_turn(() => {
    var older = current_version()
    if not @history.undo(edit older) { return none }
    undone = copy @latest_edit
    set_version(older)
    undone
  })
}

pub fn redo_last() -> Edit? {
  await in_turn(() => {
    var newer = current_version()
    if not @history.redo(edit newer) { return none }
    set_version(newer)
    newer.made_by
  })
}

fn read_saved(file: Upload?) -> Fleet? {
  records.read_saved(file?.text else sample) catch _ { return none }
}

fn no_fleet() -> Fleet {
  Fleet { people: [], places: [], stays: [], ledger: Ledger() }
}
