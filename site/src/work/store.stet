// Saves the clerk's work without losing another tab's, and takes a save back. Nothing else
// can save it, so a new kind of change needs only an Edit and a call of `change`.
import storage
import extra/undo
import ../rules/renaming { Renaming }
import ../rules/steps { Step }
import ./area { storage_key }
import ./saved { Saved }
import ./turns

// What was done, which Undo and Redo tell her.
pub type Edit =
  | step(Step)
  | limits
  | dismissal
  | opening
  | addition(name: Text)
  | rename(Renaming)
  | starting_over

// What a change comes to. Its caller gets `answer` either way.
pub type Draft<R> = save(made_by: Edit, work: Saved, answer: R) | leave(answer: R)

// What Undo and Redo go between. The work that the page began with was made by no edit.
data Version { work: Saved, made_by: Edit? }

var history = undo.History<Version>.new(100)
var latest_edit: Edit? = none
var area_in_use = area.settle()

// Undo would erase another tab's work, so its steps are forgotten when that tab saves.
live slot =
  storage.slot(storage_key, Saved {}, area: @area_in_use, on.outside_change: @history.clear())

pub live work = @slot.value
pub live is_unreadable = @slot.is_unreadable
pub live can_undo = @history.can_undo()
pub live can_redo = @history.can_redo()

// Works a change out from the newest work, and saves it. That can take seconds, so it's done before
// this tab's turn, and done again if the work has changed meanwhile. So `work_out` has to read all
// that it relies on afresh, and change nothing itself. If it fails, nothing is saved.
pub fn change<R: Owned, E>(work_out: fn(Saved) -> Draft<R> fails E) -> R fails E {
  loop {
    @slot.read_again()
    made_from = copy @work
    match work_out(made_from) {
      :leave(answer) => return answer
      :save(made_by, newer, answer) => {
        if await save_unless_overtaken(made_from, made_by, newer) { return answer }
      }
    }
  }
}

// The same for a change that takes no time and needs nothing but the saved work. It's made within
// the turn, so it never has to wait for a second one. If `job` gives none, nothing is saved.
pub fn change_at_once(made_by: Edit, job: pure fn(Saved) -> Saved?) {
  await in_turn(() => if job(@work) is some(newer) { save(made_by, newer) })
}

fn save_unless_overtaken(made_from: Saved, made_by: Edit, newer: Saved) -> Bool {
  await in_turn(() => {
    if @work != made_from { return false }
    save(made_by, newer)
    true
  })
}

fn save(made_by: Edit, newer: Saved) {
  // A slot that can't be read already shows the default, and so wouldn't save that over it.
  if made_by == :starting_over and @is_unreadable {
    _ = Storage.set(@area_in_use, storage_key, none)
    return
  }

  @history.record(current_version())
  set_version(Version { work: newer, made_by })
}

// These return what was undone or redone, since it may not be on the screen.
pub fn undo_last() -> Edit? {
  await in_turn(() => {
    var older = current_version()
    if not @history.undo(edit older) { return none }
    undone = copy @latest_edit
    set_version(older)
    undone
  })
}

pub fn redo_last() -> Edit? {
  await in_turn(() => {
    var newer = current_version()
    if not @history.redo(edit newer) { return none }
    set_version(newer)
    newer.made_by
  })
}

fn in_turn<R: Owned>(job: fn() -> R) -> R {
  await turns.take_turn(() => {
    @slot.read_again()
    job()
  })
}

fn current_version() -> Version { Version { work: @work, made_by: @latest_edit } }

// After a save that failed, the slot doesn't take another tab's work. Its `set` would erase that,
// where its `change` fails again.
fn set_version(version: Version) {
  @slot.change(it => it = copy version.work)
  @latest_edit = version.made_by
}
