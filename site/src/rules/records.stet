// Reads a fleet from a CSV file. Its columns may come in any order, and the one that's headed
// "record" says what kind of record each row is.
import ./fleet { Fleet, Person, Role, Stay, StayKind, in_order }
import ./legs { MoveKey, Movement }
import ./merging { Batch }
import ./moves { Move, ledger_of }
import ./names
import ./places { Place }
import ./rows { BadRecord, Row }
import ./spans { Span }
import ./spellings { name_in }
import ./splitting { rows_of }

// Rows may come in any order, so they're sorted by what they say. A file with any mistake is
// refused whole, since a row that was skipped could be the one that clears a driver.
pub fn read(text: Str) -> Fleet {
  claim if succeeds { result.lists_every_driver() }

  // No truck's miles are counted under two spellings, and nobody is two people.
  claim if succeeds { has_one_spelling_each(result.ledger.odometers.keys()) }
  claim if succeeds {
    has_one_spelling_each(result.people.map(person => person.name))
  }

  rows = rows_of(text)

  // This comes first, since a second spelling can look like some other mistake.
  spellings.check(rows)
  company = fleet_of(rows)

  // Each truck is named in a row that was checked.
  prove every truck, _ in company.ledger.odometers {
    company.ledger.tracked().any(((movement, _)) => movement.truck == truck)
  }

  prove every truck, _ in company.ledger.odometers {
    rows.any(row => name_in(row, :truck) == truck)
  }

  company
}

// Earlier versions of the page took names that differ only in case or spacing, and their work
// still opens.
pub fn read_saved(text: Str) -> Fleet {
  claim if succeeds { result.lists_every_driver() }

  fleet_of(rows_of(text))
}

// Reads a file that may name the company's people and places without listing them. Whether its
// moves fit the company's is for the merge to say.
pub fn read_added(text: Str, company: Fleet) -> Batch {
  claim if succeeds { are_moves_of(result.moves, rows_of(text)) }

  rows = rows_of(text)
  spellings.check_added(rows, company)

  var known = Known {
    places: Map.of(company.places, place => (place.name, place)),
    people: Map.of(company.people, person => (person.name, person)),
  }

  var listed = Known {}
  for row in rows {
    listed.learn(row)
    known.learn_again(row)
  }

  (stays, moves) = known.events(rows)

  // The merge would take the second for a repeat.
  var met = Set<MoveKey>()
  for move in moves {
    if met.has(move.movement.key()) { fail move.problem("this move is listed twice") }
    met.add(move.movement.key())
  }

  Batch { people: listed.people.values(), places: listed.places.values(), stays, moves }
}

spec fn has_one_spelling_each(all: [Text]) -> Bool {
  every a in all {
    every b in all { a == b or names.key(a) != names.key(b) }
  }
}

fn fleet_of(rows: [Row]) -> Fleet {
  claim if succeeds { result.lists_every_driver() }

  // Each move's row is one leg, with that row's truck, times, readings and driver.
  claim if succeeds {
    result.ledger.tracked().size == rows.count(row => row.is_move())
  }

  claim if succeeds {
    every row in rows {
      if row.is_move() {
        result.ledger.tracked().any(((movement, driver)) => row.says(movement, driver))
      }
    }
  }

  claim if succeeds {
    every (movement, driver) in result.ledger.tracked() {
      rows.any(row => row.is_move() and row.says(movement, driver))
    }
  }

  // Each person has a row that lists them.
  claim if succeeds {
    every person in result.people { rows.any(row => name_in(row, :person) == person.name) }
  }

  var known = Known {}
  for row in rows {
    invariant every name, _ in known.people { rows.any(it => name_in(it, :person) == name) }

    known.learn(row)
  }

  (stays, moves) = known.events(rows)
  if moves.is_empty() {
    fail BadRecord { line: 1, message: "there are no move records" }
  }

  Fleet {
    people: known.people.values(),
    places: known.places.values(),
    stays: in_order(stays),
    ledger: ledger_of(moves),
  }
}

// Whether there's a move for each move's row, which says what that row does, and no other.
spec fn are_moves_of(moves: [Move], rows: [Row]) -> Bool {
  moves.size == rows.count(row => row.is_move())
    and rows.all(
      row => not row.is_move() or moves.any(move => row.says(move.movement, move.driver))
    )
    and moves.all(move => move.line is not none)
    and moves.all(move => rows.any(row => row.is_move() and row.says(move.movement, move.driver)))
}

// The places and people that the other rows may name.
type Known { places: Map<Text, Place> = Map(), people: Map<Text, Person> = Map() }
  claim every name, person in @people { person.name == name }

fn Known.learn(edit self, row: Row) {
  match row.kind() {
    :yard => @add_place(row, true)
    :place => @add_place(row, false)
    :driver => @add_person(row, :driver)
    :mechanic => @add_person(row, :mechanic)
    :move | :duty | :seen => {}
  }
}

// An added file may list a place or a person that's on record, if it says the same of them.
fn Known.learn_again(edit self, row: Row) {
  var listed = Known {}
  listed.learn(row)
  for name, place in listed.places {
    known = @places.get_or_insert(name, place)
    if known.is_yard != place.is_yard {
      fail row.problem(
        "{name} is already on record as a {if known.is_yard { "yard" } else { "place" }}"
      )
    }

    if known != place {
      fail row.problem("{name} is already on record at {known.latitude}, {known.longitude}")
    }
  }

  for name, person in listed.people {
    known = @people.get_or_insert(name, person)
    if known != person {
      fail row.problem("{name} is already on record as a {known.role.name}")
    }
  }
}

// The duty, sightings and moves among these rows.
fn Known.events(self, rows: [Row]) -> (List<Stay>, List<Move>) {
  claim if succeeds { are_moves_of(result.1, rows) }
  claim if succeeds {
    every move in result.1 {
      if move.driver is some(name) { @people.has(name) }
    }
  }

  var stays = List<Stay>(), moves = List<Move>()
  for at, row in rows {
    invariant moves.size == rows[..at].count(it => it.is_move())
    invariant every move in moves { move.line is not none }
    invariant every done in rows[..at] {
      not done.is_move() or moves.any(move => done.says(move.movement, move.driver))
    }

    invariant every move in moves {
      rows.any(it => it.is_move() and it.says(move.movement, move.driver))
    }

    invariant every move in moves {
      if move.driver is some(name) { @people.has(name) }
    }

    match row.kind() {
      :move => moves.push(@move(row))
      :duty => stays.push(@stay(row, :duty, row.span()))
      :seen => stays.push(@stay(row, :sighting, row.instant()))
      :yard | :place | :driver | :mechanic => {}
    }
  }

  (stays, moves)
}

fn Known.add_place(edit self, row: Row, is_yard: Bool) {
  name = row.text("name")
  if @places.has(name) { fail row.problem("{name} is listed twice") }
  @places[name] = Place {
    name,
    latitude: row.degrees("latitude", 90.0),
    longitude: row.degrees("longitude", 180.0),
    is_yard,
  }
}

fn Known.add_person(edit self, row: Row, role: Role) {
  name = row.text("name")
  if @people.has(name) { fail row.problem("{name} is listed twice") }
  @people[name] = Person { name, role }
}

fn Known.place(self, row: Row, column: Str) -> Place {
  name = row.text(column)
  @places.get(name) else fail row.problem("{name} isn't listed as a place or a yard")
}

fn Known.person(self, row: Row) -> Text {
  name = row.text("name")
  if not @people.has(name) {
    spellings.check_unlisted(row, name, @people.keys())
    fail row.problem("{name} isn't listed as a driver or a mechanic")
  }

  name
}

fn Known.stay(self, row: Row, kind: StayKind, span: Span) -> Stay {
  Stay { person: @person(row), kind, place: @place(row, "place"), span }
}

fn Known.move(self, row: Row) -> Move {
  claim if succeeds {
    row.says(result.movement, result.driver) and result.line == row.line
  }

  claim if succeeds and result.driver is some(name) { @people.has(name) }

  (start_reading, end_reading) = (row.reading("odometer"), row.reading("end_odometer"))
  if end_reading < start_reading { fail row.problem("end_odometer is less than odometer") }

  movement = Movement {
    truck: row.text("truck"),
    span: row.span(),
    origin: @place(row, "place"),
    destination: @place(row, "end_place"),
    start_reading,
    end_reading,
  }

  Move(row.line, movement, if row.cell("name").is_empty() { none } else { @person(row) })
}
