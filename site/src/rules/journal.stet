// The steps that the clerk has taken, in order. Only these and the records are saved, and the
// ledger is rebuilt from them, so nothing that's loaded can get round the ledger's rules.
import json { Json }
import ./fleet { Fleet }
import ./ledger { Ledger }
import ./legs { Leg }
import ./steps { Step }

// `gap` is the id of the movement that the step was taken on.
pub data Entry { gap: Text, step: Step, at: Moment }
pub Entry is Json

// A misfit is an entry that doesn't fit the records, as when its gap has since been filled in. It
// counts for nothing, but stays in the journal until the clerk agrees to drop it.
pub data Replay { company: Fleet, accepted: List<Entry>, misfits: List<Entry> }

pub fn replay(take company: Fleet, entries: [Entry]) -> Replay {
  claim identical(result.company.ledger.odometers, old company.ledger.odometers)
  claim identical(result.company.ledger.tracked(), (old company).ledger.tracked())
  claim identical(result.company.stays, old company.stays)
    and result.company.people == old company.people
  claim if (old company).lists_every_driver() { result.company.lists_every_driver() }

  claim is_permutation(result.accepted + result.misfits, entries)
  claim every entry in result.misfits { not is_exchange_on_record(entry, old company) }

  positions = positions_by_id(company.ledger)
  var accepted = List<Entry>(), misfits = List<Entry>()
  for at, entry in entries {
    follow(edit company, positions, entries[..at], entry) catch _ {
      misfits.push(entry)
      continue
    }

    accepted.push(entry)
  }

  Replay { company, accepted, misfits }
}

// Whether this is a question or an answer, and both its gap and its person are in the records.
pub spec fn is_exchange_on_record(entry: Entry, company: Fleet) -> Bool {
  entry.step is :ask(said) | :answer(said)
    and company.people.any(person => person.name == said.person)
    and company.ledger.legs.any(leg => is_gap_called(leg, entry.gap))
}

spec fn is_gap_called(leg: Leg, id: Str) -> Bool {
  leg.is_gap() and leg.movement.id() returns _ and leg.movement.id() == id
}

// Fails with the reason, if this entry doesn't fit the records or is out of turn after the earlier
// ones. `company` is what those left.
pub fn check_next(take company: Fleet, earlier: [Entry], entry: Entry) {
  index = find_gap(company, positions_by_id(company.ledger), earlier, entry)
  company.ledger.apply(index, entry.step)
}

// Why an entry isn't about these records.
pub type Mismatch = gap_gone | stranger(Text) | other_times

fn follow(edit company: Fleet, positions: Map<Text, Size>, earlier: [Entry], entry: Entry) {
  proved require are_gaps(positions, company.ledger)
  claim are_gaps(positions, company.ledger)
  claim if entry.step is :ask(said) | :answer(said) {
    succeeds == (positions.has(entry.gap) and company.people.any(it => it.name == said.person))
  }

  index = find_gap(company, positions, earlier, entry)

  // A question or an answer was in turn when it was saved, but the steps that made it so may have
  // been dropped since. So it ends whatever came before it, and only a question leaves more to do.
  if entry.step is :ask(_) | :answer(_) {
    if company.ledger.legs[index].status != :open { company.ledger.apply(index, :reopen) }
    if entry.step is :answer(_) { return }
  }

  company.ledger.apply(index, entry.step)
}

// Where an entry's gap is in the ledger. This fails if the entry isn't about these records.
fn find_gap(company: Fleet, positions: Map<Text, Size>, earlier: [Entry], entry: Entry) -> Size {
  index = positions.get(entry.gap) else fail Mismatch.gap_gone
  if named_in(entry.step) is some(name) and not company.people.any(it => it.name == name) {
    fail Mismatch.stranger(name)
  }

  if not fits_times(entry, earlier, company.ledger.legs[index]) { fail Mismatch.other_times }
  index
}

// A correction is for the times that were last entered. A move that fills a jump in a newer file
// has the jump's id, but times of its own.
fn fits_times(entry: Entry, earlier: [Entry], gap: Leg) -> Bool {
  spec is_correction = entry.step is :propose(_) | :confirm(_)
  claim if not is_correction or not earlier.any(it => is_timing(it, entry.gap)) { result }
  claim every at, timed in earlier {
    is_latest = is_timing(timed, entry.gap)
      and every later in at + 1..earlier.size { not is_timing(earlier[later], entry.gap) }

    if is_correction and is_latest { result == (timed.step == :enter_times(gap.span)) }
  }

  if entry.step is not :propose(_) | :confirm(_) { return true }
  timed = earlier.last_where(it => it.step is :enter_times(_) and it.gap == entry.gap)
  timed is none or timed?.step == :enter_times(gap.span)
}

spec fn is_timing(entry: Entry, gap: Str) -> Bool {
  entry.gap == gap and entry.step is :enter_times(_)
}

fn positions_by_id(book: Ledger) -> Map<Text, Size> {
  claim are_gaps(result, book)
  claim every id: Text {
    if book.legs.any(leg => is_gap_called(leg, id)) { result.has(id) }
  }

  var positions = Map<Text, Size>()
  for index, leg in book.legs {
    if leg.is_gap() { positions[leg.movement.id()] = index }
  }

  positions
}

spec fn are_gaps(positions: Map<Text, Size>, book: Ledger) -> Bool {
  every _, index in positions { index < book.legs.size and book.legs[index].is_gap() }
}

fn named_in(step: Step) -> Text? {
  match step {
    :propose(assignment) | :confirm(assignment) => assignment.person
    :dispute(dispute) => dispute.person
    :ask(message) | :answer(message) => message.person
    :enter_times(_) | :reopen => none
  }
}

pub fn count_gaps(entries: [Entry]) -> Int { Set.of(entries.map(entry => entry.gap)).size }
