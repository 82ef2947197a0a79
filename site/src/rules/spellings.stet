// Refuses a file that would give one truck, or one person, a second spelling.
import ./fleet { Fleet }
import ./names
import ./rows { BadRecord, Kind, Row }

// What may have only one spelling, in the order in which they're checked. Places aren't compared.
pub type Named = truck | person

// The truck that a move's row names, or the person that a row lists.
pub fn name_in(row: Row, named: Named) -> Text? {
  kind = try Kind.from_name((try row.cells.get("record")).lower_ascii())
  match (named, kind) {
    (:truck, :move) => try row.cells.get("truck")
    (:person, :driver | :mechanic) => try row.cells.get("name")
    else => none
  }
}

// Fails if a file has one name in two spellings.
pub fn check(rows: [Row]) {
  claim if succeeds {
    are_spelled_alike(rows, :truck) and are_spelled_alike(rows, :person)
  }

  compare(rows, :truck, [])
  compare(rows, :person, [])
}

// Fails for that too, and then if the file has another spelling of a name that's on record.
pub fn check_added(rows: [Row], company: Fleet) {
  check(rows)
  compare(rows, :truck, company.ledger.odometers.keys())
  compare(rows, :person, company.people.map(person => person.name))
}

// Fails if a name that isn't listed is spaced differently from one that is. Spacing doesn't show on
// the page, where the name would seem to be listed after all.
pub fn check_unlisted(row: Row, name: Str, listed: [Text]) {
  for other in listed {
    if names.key(other) == names.key(name) and names.difference(other, name) != :case {
      fail two_spellings(row, :person, other, name)
    }
  }
}

// Fails at the first row that brings another spelling of a name on record, or of an earlier row's.
// Work that an earlier version saved may have two on record, and either of those will do.
fn compare(rows: [Row], named: Named, on_record: [Text]) {
  claim if succeeds and on_record.is_empty() { are_spelled_alike(rows, named) }

  exact = Set.of(on_record)
  var spellings = Map.of(on_record, name => (names.key(name), name))
  for at, row in rows {
    invariant every done in rows[..at] {
      if name_in(done, named) is some(it) { exact.has(it) or spellings.get(names.key(it)) == it }
    }

    name = name_in(row, named) else continue
    if exact.has(name) { continue }
    first = spellings.get_or_insert(names.key(name), name)
    if first != name { fail two_spellings(row, named, first, name) }
  }
}

fn two_spellings(row: Row, named: Named, first: Str, second: Str) -> BadRecord {
  both = "\"{first}\" and \"{second}\" differ only in {names.difference(first, second).label}"
  row.problem(if named == :truck { "trucks {both}" } else { both })
}

spec fn are_spelled_alike(rows: [Row], named: Named) -> Bool {
  every a in rows {
    every b in rows {
      if name_in(a, named) is some(one) and name_in(b, named) is some(other) {
        one == other or names.key(one) != names.key(other)
      }
    }
  }
}
