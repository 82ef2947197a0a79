// An open, an add or a rename may cost the clerk something, and then it needs her yes. Each is
// tried with what she has agreed to so far, and either goes through or says all that it needs.
import ./fleet { Fleet }
import ./journal { Entry, is_exchange_on_record }
import ./ledger { Ledger }
import ./renaming { Renaming }
import ./tally { TruckMiles, leaves_a_mile }

// The entries that would be dropped, the miles that would be left behind, and whom a renamed person
// would become one with. The entries have the names that they had before any rename.
pub data Consent { entries: List<Entry> = [], miles: List<TruckMiles> = [], partner: Text? = none }

pub fn Consent.drops_anything(self) -> Bool { not @entries.is_empty() or not @miles.is_empty() }

pub fn Consent.is_empty(self) -> Bool { not @drops_anything() and @partner is none }

pub type Outcome<T> = done(T) | needs(Consent)

// The entries to keep with a file that replaces the records. `older` has the miles that she answers
// for until then.
pub fn to_open(
  older: Ledger,
  take newer: Fleet,
  entries: [Entry],
  agreed: Consent,
) -> Outcome<List<Entry>> {
  claim is_fair(result, old newer, entries, agreed)

  // No mile goes without a word about its truck, and she's told of no other truck.
  claim every truck, _ in older.odometers {
    is_short = leaves_a_mile(older, (old newer).ledger, truck)
    match result {
      :done(_) => not is_short or agreed.miles.any(it => it.truck == truck)
      :needs(needed) => is_short == needed.miles.any(it => it.truck == truck)
    }
  }

  // What she agrees to is each truck's whole sum.
  spec sums = tally.left_behind(older, (old newer).ledger)
  claim match result {
    :done(_) => sums.all(it => agreed.miles.has(it))
    :needs(needed) => needed.miles == sums
  }

  miles = tally.left_behind(older, newer.ledger)
  found = journal.replay(newer, entries)
  settle(found.accepted, Consent { entries: found.misfits, miles }, agreed)
}

// The entries to keep once a file has been added, which leaves no miles behind.
pub fn to_add(take newer: Fleet, entries: [Entry], agreed: Consent) -> Outcome<List<Entry>> {
  claim is_fair(result, old newer, entries, agreed)
  claim if result is :needs(needed) { needed.miles.is_empty() }

  found = journal.replay(newer, entries)
  settle(found.accepted, Consent { entries: found.misfits }, agreed)
}

// The entries to keep with the renamed records. `misfits` are those that already count for nothing.
pub fn to_rename(
  change: Renaming,
  newer: Fleet,
  entries: [Entry],
  misfits: [Entry],
  agreed: Consent,
) -> Outcome<List<Entry>> {
  // No entry goes, and no two people become one, unless she has agreed to that very thing.
  claim if result is :done(kept) {
    entries.all(entry => kept.has(change.entry(entry)) or agreed.entries.has(entry))
      and kept.all(it => entries.any(entry => change.entry(entry) == it))
      and (not change.joins or agreed.partner == change.to)
  }

  // She's never asked to drop a question or an answer while its gap and its person are on record.
  claim if result is :needs(needed) {
    every entry in needed.entries { not is_exchange_on_record(change.entry(entry), newer) }
  }

  (kept, unfit) =
    renaming.refit(newer, entries.map(it => change.entry(it)), misfits.map(it => change.entry(it)))

  needed = Consent {
    entries: entries.filter(it => unfit.has(change.entry(it))),
    partner: if change.joins { change.to } else { none },
  }

  settle(kept, needed, agreed)
}

fn settle(take kept: List<Entry>, take needed: Consent, agreed: Consent) -> Outcome<List<Entry>> {
  is_agreed = needed.entries.all(it => agreed.entries.has(it))
    and needed.miles.all(it => agreed.miles.has(it))
    and (needed.partner is none or needed.partner == agreed.partner)
  if is_agreed { :done(kept) } else { :needs(needed) }
}

// What an open and an add both owe her.
spec fn is_fair(
  outcome: Outcome<List<Entry>>,
  newer: Fleet,
  entries: [Entry],
  agreed: Consent,
) -> Bool {
  match outcome {
    // No entry goes unless she has agreed to that, and none is made up.
    :done(kept) => entries.all(entry => kept.has(entry) or agreed.entries.has(entry))
      and kept.all(entry => entries.has(entry))

    // She's only asked about entries that she has, and only if some of the loss is new to her. It's
    // never a question or an answer whose gap and person are on record.
    :needs(needed) => needed.entries.all(entry => entries.has(entry))
      and (needed.entries.any(entry => not agreed.entries.has(entry))
        or needed.miles.any(it => not agreed.miles.has(it)))
      and every entry in needed.entries { not is_exchange_on_record(entry, newer) }
  }
}
