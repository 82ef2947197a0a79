// Each change that the clerk can make. It says what's to be saved, and leaves the saving, other
// tabs and Undo to store.stet.
import ../desk
import ../rules/consent { Consent, Outcome }
import ../rules/journal { Entry }
import ../rules/ledger { Ledger }
import ../rules/legs { Leg }
import ../rules/limits { Limit, Setting }
import ../rules/merging
import ../rules/notices { Notice }
import ../rules/records
import ../rules/renaming { Obstacle, Renaming }
import ../rules/steps { Step }
import ../rules/writing
import ./saved { Saved, Source, Upload, most_bytes }
import ./store

// Saves a step if the journal accepts it, and otherwise fails with the reason.
pub fn take_step(gap: Leg, step: Step) {
  await store.change(work => {
    entry = Entry { gap: gap.movement.id(), step, at: Clock.now() }
    journal.check_next(desk.company, work.entries, entry)
    newer = Saved {
      ..work,
      entries: work.entries + [entry],
      notices: notices.after_step(work.notices, entry),
    }

    :save(:step(step), newer, ())
  })
}

// If another tab has since given the gap a newer line, that one stays.
pub fn dismiss(notice: Notice) {
  await store.change_at_once(:dismissal, work => {
    if not work.notices.has(notice) { return none }
    Saved { ..work, notices: work.notices.filter(it => it != notice) }
  })
}

pub fn set_limit(setting: Setting, minutes: Limit) {
  await store.change_at_once(:limits, work => Saved {
    ..work,
    limits: work.limits.changed(setting, minutes),
  })
}

pub fn start_over() {
  await store.change_at_once(:starting_over, work => Saved { limits: work.limits })
}

// The rest change nothing if they need more than the clerk has `agreed` to.

// This fails if the file can't be read.
pub fn open_file(file: Upload, agreed: Consent) -> Outcome<()> {
  await store.change(work => {
    // The sample's miles are nobody's to explain.
    own = if work.upload is none { Ledger() } else { desk.company.ledger }

    // This takes every saved entry, since none is accepted while the saved records can't be read.
    kept = match consent.to_open(own, records.read(file.text), work.entries, agreed) {
      :needs(needed) => return :leave(:needs(needed))
      :done(kept) => kept
    }

    :save(:opening, Saved { upload: file, entries: kept, limits: work.limits }, :done(()))
  })
}

pub type Addition = added(records: Int, repeats: Int) | nothing_new

// The clerk's own records are no longer open, as when another tab has started over.
pub data NoRecords {}

pub data TooLarge {}

// This fails if the file has a mistake, contradicts the records, or would make them too large.
pub fn add_file(file: Upload, agreed: Consent) -> Outcome<Addition> {
  await store.change(work => {
    if not desk.can_add { fail NoRecords {} }
    batch = records.read_added(file.text, desk.company)
    merged = merging.merge(desk.company, batch)
    if not merged.has_news { return :leave(:done(:nothing_new)) }
    all = Upload { name: "all-records.csv", text: writing.text_of(merged.company) }
    if all.text.size > most_bytes { fail TooLarge {} }

    kept = match consent.to_add(merged.company, work.entries, agreed) {
      :needs(needed) => return :leave(:needs(needed))
      :done(kept) => kept
    }

    decided = journal.replay(merged.company, kept).company
    newer = Saved {
      ..work,
      upload: all,
      sources: desk.sources + [Source { name: file.name, period: batch.period() }],
      entries: kept,
      notices: notices.after_add(work.notices, desk.company, decided, work.limits),
    }

    :save(:addition(file.name), newer, :done(:added(merged.added, merged.repeats)))
  })
}

// This fails with the reason, if it's refused.
pub fn rename(person: Str, typed: Str, agreed: Consent) -> Outcome<Renaming> {
  await store.change(work => {
    (some(file), some(older)) = (work.upload, desk.on_file) else fail NoRecords {}
    change = renaming.plan(older.people, person, typed)

    // Another tab may have taken away the one whom she agreed to join them with.
    if agreed.partner is some(partner) and not older.people.any(it => it.name == partner) {
      fail Obstacle.stranger(partner)
    }

    (renamed, text) = change.rewrite(older, most_bytes)
    kept = match consent.to_rename(change, renamed, work.entries, desk.misfits, agreed) {
      :needs(needed) => return :leave(:needs(needed))
      :done(kept) => kept
    }

    decided = journal.replay(renamed, kept).company
    newer = Saved {
      ..work,
      upload: Upload { name: file.name, text },
      entries: kept,
      notices: notices.after_rename(work.notices, change, desk.company, decided, work.limits),
    }

    :save(:rename(change), newer, :done(change))
  })
}
