// The steps that the clerk has taken, in order. Only these and the records are saved, and the
// ledger is rebuilt from them, so nothing that's loaded can get round the ledger's rules.
import json { Json }
import ./fleet { Fleet }
import ./ledger { Ledger }
import ./steps { Step }

// `gap` is the id of the movement that the step was taken on.
pub data Entry { gap: Text, step: Step, at: Moment }
pub Entry is Json

pub data Replay { company: Fleet, accepted: List<Entry> }

// An entry that doesn't fit these records is left out, as when its gap has since been filled in.
pub fn replay(take company: Fleet, entries: [Entry]) -> Replay {
  claim identical(result.company.ledger.odometers, old company.ledger.odometers)
  claim if (old company).lists_every_driver() { result.company.lists_every_driver() }

  positions = positions_by_id(company.ledger)
  var accepted = List<Entry>()
  for entry in entries {
    index = positions.get(entry.gap) else continue
    if named_in(entry.step) is some(name) and not company.people.any(it => it.name == name) {
      continue
    }

    company.ledger.apply(index, entry.step) catch _ { continue }
    accepted.push(entry)
  }

  Replay { company, accepted }
}

fn positions_by_id(book: Ledger) -> Map<Text, Size> {
  var positions = Map<Text, Size>()
  for index, leg in book.legs {
    if leg.is_gap() { positions[leg.movement.id()] = index }
  }

  positions
}

fn named_in(step: Step) -> Text? {
  match step {
    :propose(assignment) | :confirm(assignment) => assignment.person
    :dispute(dispute) => dispute.person
    :ask(question) | :answer(question) => question.person
    :enter_times(_) | :reopen => none
  }
}

// How many gaps would lose some of their entries if these were the records.
pub fn gaps_losing_entries(take company: Fleet, entries: [Entry]) -> Int {
  accepted = replay(company, entries).accepted
  Set.of(entries.map(entry => entry.gap)).count(gap => {
    accepted.count(entry => entry.gap == gap) < entries.count(entry => entry.gap == gap)
  })
}
