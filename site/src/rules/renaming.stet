// Gives a person another name, or makes them one with the person who has it.
import unicode
import ./fleet { Fleet, Person, Stay, each_stay_once, has_stay, in_order }
import ./journal { Entry }
import ./legs { Assignment, Message }
import ./names
import ./steps { Dispute, Step }
import ./writing

// `joins` is whether someone else is called `to` already.
pub data Renaming { from: Text, to: Text, joins: Bool } where from != to

pub type Obstacle = stranger(Text) | empty_name | same_name | too_large

// What the clerk means by typing this as a person's name.
pub fn plan(people: [Person], person: Str, typed: Str) -> Renaming {
  spec wanted = unicode.trim(typed)
  claim succeeds
    == (people.any(it => it.name == person) and not wanted.is_blank() and wanted != person)

  // It's a join just if someone else has the name in any case or spacing, and then it takes their
  // spelling.
  claim if succeeds {
    result.from == person
      and result.joins
        == people.any(it => it.name != person and names.key(it.name) == names.key(wanted))
      and if result.joins {
        people.any(it => it.name == result.to) and names.key(result.to) == names.key(wanted)
      } else {
        result.to == wanted
      }
  }

  if not people.any(it => it.name == person) { fail Obstacle.stranger(person) }
  name = unicode.trim(typed)
  if name.is_blank() { fail Obstacle.empty_name }
  if name == person { fail Obstacle.same_name }

  // Work that an earlier version saved may have two of these.
  key = names.key(name)
  namesakes = people.filter(it => it.name != person and names.key(it.name) == key)
  other = namesakes.first_where(it => it.name == name) else namesakes.first()
  Renaming { from: person, to: other?.name else name, joins: other is not none }
}

pub fn Renaming.name(self, person: Str) -> Text {
  if person == @from { @to } else { person }
}

// `older` has no decisions, which are the journal's to replay. This fails if the two people were
// in two trucks at once.
pub fn Renaming.fleet(self, older: Fleet) -> Fleet {
  // No move's truck, times or miles change, and whoever was signed in for it still is.
  claim if succeeds {
    identical(result.ledger.odometers, older.ledger.odometers)
      and result.ledger.legs.size == older.ledger.legs.size
      and every i, leg in older.ledger.legs {
        now = result.ledger.legs[i]
        identical(now.movement, leg.movement)
          and now.span == leg.span
          and now.signed_in() == if leg.signed_in() == @from { some(@to) } else { leg.signed_in() }
      }
  }

  // Nobody's duty or sighting is lost, made up or there twice.
  spec due = older.stays.map(stay => Stay {
    ..stay,
    person: if stay.person == @from { @to } else { stay.person },
  })

  claim if succeeds { due.all(stay => has_stay(result.stays, stay)) }
  claim if succeeds { result.stays.all(stay => has_stay(due, stay)) }
  claim if succeeds { result.stays.all_distinct(stay => stay.key()) }

  // The old name goes, and everyone else keeps their name and role.
  claim if succeeds {
    result.people.all(person => person.name != @from)
      and older.people.all(person => person.name == @from or result.people.has(person))
  }

  people = older.people
    .filter(person => not @joins or person.name != @from)
    .map(person => Person { ..person, name: @name(person.name) })
  stays = older.stays.map(stay => Stay { ..stay, person: @name(stay.person) })
  var book = older.ledger
  book.rename(@from, @to)
  Fleet { people, places: older.places, stays: in_order(each_stay_once(stays)), ledger: book }
}

// The renamed records, and the file that holds them.
pub fn Renaming.rewrite(self, older: Fleet, most_bytes: Int) -> (Fleet, Text) {
  claim if succeeds {
    identical(result.0, @fleet(older)) and result.1.size <= most_bytes
  }

  // A huge name on thousands of rows would fill the memory before its file could be measured.
  rows = older.ledger.legs.count(leg => leg.is_driven_by(@from))
    + Set.of(older.stays.filter(stay => stay.person == @from).map(stay => stay.key())).size
  if rows * @to.size > most_bytes { fail Obstacle.too_large }

  newer = @fleet(older)
  text = writing.text_of(newer)
  if text.size > most_bytes { fail Obstacle.too_large }
  (newer, text)
}

// Words that somebody typed stay as they are.
pub fn Renaming.entry(self, entry: Entry) -> Entry {
  step: Step = match entry.step {
    :propose(it) => :propose(Assignment { ..it, person: @name(it.person) })
    :confirm(it) => :confirm(Assignment { ..it, person: @name(it.person) })
    :dispute(it) => :dispute(Dispute { ..it, person: @name(it.person) })
    :ask(it) => :ask(Message { ..it, person: @name(it.person) })
    :answer(it) => :answer(Message { ..it, person: @name(it.person) })
    :enter_times(_) | :reopen => entry.step
  }

  Entry { ..entry, step }
}

// The entries that stay, and those that go. If the same ones count as before, they all stay.
pub fn refit(company: Fleet, entries: [Entry], misfits: [Entry]) -> (List<Entry>, List<Entry>) {
  claim is_permutation(result.0 + result.1, entries)

  if journal.replay(company, entries).misfits == misfits { return (entries, []) }
  found = journal.replay(company, standing_last(entries))
  (found.accepted, found.misfits)
}

// Two people who are now one may have been proposed for two trucks at once, until one proposal was
// taken back. That mustn't cost the other gap its decision. So each gap's past is replayed by
// itself, and then the proposals and confirmations that stand. No gap's own steps change order.
fn standing_last(entries: [Entry]) -> List<Entry> {
  claim is_permutation(result, entries)

  var last_unassigned = Map<Text, Int>()
  for at, entry in entries {
    if entry.step is not :propose(_) | :confirm(_) { last_unassigned[entry.gap] = at }
  }

  var past = List<Entry>(), standing = List<Entry>()
  for at, entry in entries {
    invariant is_permutation(past + standing, entries[..at])

    if last_unassigned.get(entry.gap) is some(last) and at <= last {
      past.push(entry)
    } else {
      standing.push(entry)
    }
  }

  past.sorted_by(entry => entry.gap[..]) + standing
}
