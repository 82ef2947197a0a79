// Reads a fleet from a CSV file, whose column "record" says what kind of record each row is.
import csv
import unicode
import ./fleet { Fleet, Person, Role, Stay, StayKind }
import ./ledger { Ledger, Refusal }
import ./legs { Miles, MoveKey, Movement, Reading }
import ./names
import ./places { Place }
import ./spans { Minute, Span }

pub data BadRecord { line: Int, message: Text }

type Kind = yard | place | driver | mechanic | move | duty | seen

data Row { line: Int, cells: Map<Text, Text> }

// A move that's on record already has no line, so no message can give one of an earlier file.
pub type Move {
  pub readonly line: Int?,
  pub readonly movement: Movement,
  pub readonly driver: Text?,
}
  claim @movement.span.from < @movement.span.to

// Rows may come in any order, so they're sorted by what they say. A file with any mistake is
// refused whole, since a row that was skipped could be the one that clears a driver.
pub fn read(text: Str) -> Fleet {
  claim if succeeds { result.lists_every_driver() }

  // No truck's miles are counted under two spellings, and nobody is two people.
  claim if succeeds { has_one_spelling_each(result.ledger.odometers.keys()) }
  claim if succeeds {
    has_one_spelling_each(result.people.map(person => person.name))
  }

  // These come first, since a second spelling can look like some other mistake.
  rows = rows_of(text)
  check_spellings(rows, [:move], "truck", "trucks ")
  check_spellings(rows, [:driver, :mechanic], "name", "")
  company = fleet_of(rows)

  // Each truck is named in a row that was checked.
  prove every truck, _ in company.ledger.odometers {
    company.ledger.tracked().any(((movement, _)) => movement.truck == truck)
  }

  prove every truck, _ in company.ledger.odometers {
    rows.any(row => row.name_in([:move], "truck") == truck)
  }

  company
}

// Earlier versions of the page took names that differ only in case or spacing, and their work
// still opens.
pub fn read_saved(text: Str) -> Fleet {
  claim if succeeds { result.lists_every_driver() }

  fleet_of(rows_of(text))
}

// What a file that's being added says, including what's on record already.
pub data Batch { people: List<Person>, places: List<Place>, stays: List<Stay>, moves: List<Move> }
  where moves.all(move => move.line is not none)

pub fn Batch.period(self) -> Span? {
  spans.extent(@moves.map(move => move.movement.span) + @stays.map(stay => stay.span))
}

// Reads a file that may name the company's people and places without listing them. Whether its
// moves fit the company's is for the merge to say.
pub fn read_added(text: Str, company: Fleet) -> Batch {
  claim if succeeds { are_moves_of(result.moves, rows_of(text)) }

  rows = rows_of(text)
  check_spellings(rows, [:move], "truck", "trucks ")
  check_spellings(rows, [:driver, :mechanic], "name", "")
  check_new_spellings(rows, [:move], "truck", "trucks ", company.ledger.odometers.keys())
  check_new_spellings(rows, [:driver, :mechanic], "name", "", company.people.map(it => it.name))

  var known = Known {
    places: Map.of(company.places, place => (place.name, place)),
    people: Map.of(company.people, person => (person.name, person)),
  }

  var listed = Known {}
  for row in rows {
    listed.learn(row)
    known.learn_again(row)
  }

  (stays, moves) = known.events(rows)

  // The merge would take the second for a repeat.
  var met = Set<MoveKey>()
  for move in moves {
    if met.has(move.movement.key()) { fail move.problem("this move is listed twice") }
    met.add(move.movement.key())
  }

  Batch { people: listed.people.values(), places: listed.places.values(), stays, moves }
}

// Fails if two rows of these kinds have names in `column` that differ only in case or spacing.
fn check_spellings(rows: [Row], kinds: [Kind], column: Str, prefix: Str) {
  claim if succeeds {
    every a in rows {
      every b in rows {
        if a.name_in(kinds, column) is some(one) and b.name_in(kinds, column) is some(other) {
          one == other or names.key(one) != names.key(other)
        }
      }
    }
  }

  var spellings = Map<Text, Text>()
  for at, row in rows {
    invariant every done in rows[..at] {
      if done.name_in(kinds, column) is some(it) { spellings.get(names.key(it)) == it }
    }

    name = row.name_in(kinds, column) else continue
    first = spellings.get_or_insert(names.key(name), name)
    if first != name { fail row.two_spellings(prefix, first, name) }
  }
}

// Fails if a row brings another spelling of a name on record. Work that an earlier version saved
// may have two already, and either of those will do.
fn check_new_spellings(rows: [Row], kinds: [Kind], column: Str, prefix: Str, on_record: [Text]) {
  exact = Set.of(on_record)
  spellings = Map.of(on_record, name => (names.key(name), name))
  for row in rows {
    name = row.name_in(kinds, column) else continue
    if not exact.has(name) and spellings.get(names.key(name)) is some(first) {
      fail row.two_spellings(prefix, first, name)
    }
  }
}

fn Row.two_spellings(self, prefix: Str, first: Str, second: Str) -> BadRecord {
  @problem(
    "{prefix}\"{first}\" and \"{second}\" differ only in {names.difference(first, second).label}"
  )
}

fn Row.name_in(self, kinds: [Kind], column: Str) -> Text? {
  kind = try Kind.from_name((try @cells.get("record")).lower_ascii())
  if kinds.has(kind) { try @cells.get(column) } else { none }
}

spec fn has_one_spelling_each(spellings: [Text]) -> Bool {
  every a in spellings {
    every b in spellings { a == b or names.key(a) != names.key(b) }
  }
}

fn fleet_of(rows: [Row]) -> Fleet {
  claim if succeeds { result.lists_every_driver() }

  // Each move's row is one leg, with that row's truck, times, readings and driver.
  claim if succeeds {
    result.ledger.tracked().size == rows.count(row => row.is_move())
  }

  claim if succeeds {
    every row in rows {
      if row.is_move() {
        result.ledger.tracked().any(((movement, driver)) => row.says(movement, driver))
      }
    }
  }

  claim if succeeds {
    every (movement, driver) in result.ledger.tracked() {
      rows.any(row => row.is_move() and row.says(movement, driver))
    }
  }

  // Each person has a row that lists them.
  claim if succeeds {
    every person in result.people {
      rows.any(row => row.name_in([:driver, :mechanic], "name") == person.name)
    }
  }

  var known = Known {}
  for row in rows {
    invariant every name, _ in known.people {
      rows.any(it => it.name_in([:driver, :mechanic], "name") == name)
    }

    known.learn(row)
  }

  (stays, moves) = known.events(rows)
  if moves.is_empty() {
    fail BadRecord { line: 1, message: "there are no move records" }
  }

  Fleet {
    people: known.people.values(),
    places: known.places.values(),
    stays: in_order(stays),
    ledger: ledger_of(moves),
  }
}

// Whether there's a move for each move's row, which says what that row does, and no other.
spec fn are_moves_of(moves: [Move], rows: [Row]) -> Bool {
  moves.size == rows.count(row => row.is_move())
    and rows.all(
      row => not row.is_move() or moves.any(move => row.says(move.movement, move.driver))
    )
    and moves.all(move => move.line is not none)
    and moves.all(move => rows.any(row => row.is_move() and row.says(move.movement, move.driver)))
}

spec fn Row.is_move(self) -> Bool {
  @cells.get("record") is some(word) and Kind.from_name(word.lower_ascii()) == :move
}

spec fn Row.says(self, movement: Movement, driver: Text?) -> Bool {
  @cells.get("truck") == movement.truck
    and @cells.get("name") == (driver else "")
    and @cells.get("start") is some(start)
    and spans.read_minute(start) == movement.span.from
    and @cells.get("end") is some(end)
    and spans.read_minute(end) == movement.span.to
    and @cells.get("odometer") is some(first)
    and Miles.read(first) == movement.start_reading
    and @cells.get("end_odometer") is some(last)
    and Miles.read(last) == movement.end_reading
}

fn rows_of(text: Str) -> List<Row> {
  // Tabs and line breaks in names can fool the guess, and what the page writes has to read back.
  separator: csv.Separator = if text.starts_with("record,") {
    ','
  } else {
    csv.guess_separator(text)
  }

  // Otherwise a first row that's no header would be taken for one, and passed over.
  if not first_cells(text, separator).any(cell => column_name(cell) == "record") {
    fail no_column("record")
  }

  read_rows(text, separator) catch e {
    fail BadRecord { line: e.line, message: e.kind.message().text() }
  }
}

// A row that can't be read is split without regard to its quotes, so that a header with a mistake
// can be told from a line that's no header at all.
fn first_cells(text: Str, separator: csv.Separator) -> List<Text> {
  var reader = csv.reader(text, separator)
  _ = reader.next() catch _ {
    line = unicode.trim(text).cut('\n').0
    return line.replace("\"", "").split(separator).list().map(cell => Text(cell))
  }

  reader.row
}

fn column_name(cell: Str) -> Text { cell.trim().lower_ascii() }

fn no_column(name: Str) -> BadRecord {
  BadRecord { line: 1, message: "there's no column named {name}" }
}

fn read_rows(text: Str, separator: csv.Separator) -> List<Row> {
  var reader = csv.named_reader(text, separator)
  reader.rename_columns(column_name)

  var rows = List<Row>()
  while reader.next() {
    if reader.row.all(cell => cell.is_blank()) { continue }
    var cells = Map<Text, Text>()
    for i, name in reader.names { cells[name] = reader.row[i].trim() }
    rows.push(Row { line: reader.line, cells })
  }

  rows
}

pub fn moves_of(book: Ledger) -> List<Move> {
  claim identical(result.map(it => (it.movement, it.driver)), book.tracked())
  claim every move in result { move.line is none }

  book.legs
    .filter(leg => leg.timing == :tracked)
    .map(leg => Move { line: none, movement: leg.movement, driver: leg.signed_in() })
}

pub fn ledger_of(moves: [Move]) -> Ledger {
  claim if succeeds {
    every leg in result.legs {
      leg.status == :open
        or (leg.status is :signed_in(person) and moves.any(move => move.driver == person))
    }
  }

  claim if succeeds {
    is_permutation(result.tracked(), moves.map(it => (it.movement, it.driver)))
  }

  var book = Ledger()
  sorted = moves.sorted_by(it => (it.movement.span.from, it.movement.truck[..]))
  for at, move in sorted {
    invariant identical(book.tracked(), sorted[..at].map(it => (it.movement, it.driver)))

    book.record(move.movement, move.driver) catch refusal {
      if move.line is none { fail blame_earlier(refusal, move, sorted[..at]) }
      fail move.problem(explain(refusal, move.movement.truck))
    }
  }

  book
}

fn explain(refusal: Refusal, truck: Str) -> Text {
  match refusal {
    :in_another_truck(person, other) =>
      "{person} is already signed in to truck {other} at that time"
    :truck_still_moving => "truck {truck} hasn't finished its previous move"
    :odometer_went_back(last) => "truck {truck}'s odometer had already reached {last}"
  }
}

// The moves on record agree with each other. So if one is refused, the fault is with the added
// move before it that it ran into.
fn blame_earlier(refusal: Refusal, refused: Move, earlier: [Move]) -> BadRecord {
  movement = refused.movement
  found = if refusal is :in_another_truck(person, _) {
    earlier.last_where(it => it.driver == person and it.movement.span.overlaps(movement.span))
  } else {
    earlier.last_where(it => it.movement.truck == movement.truck)
  }

  culprit = found else panic("a move was refused for nothing")
  culprit.problem(match refusal {
    :in_another_truck(person, _) =>
      explain(:in_another_truck(person, movement.truck), movement.truck)
    :truck_still_moving => "truck {movement.truck} starts its next move before this one ends"
    :odometer_went_back(_) =>
      "truck {movement.truck}'s odometer reads only {movement.start_reading} at its next move"
  })
}

pub fn Move.problem(self, message: Str) -> BadRecord {
  BadRecord { line: @line else panic("the moves on record contradict each other"), message }
}

// This order doesn't depend on that of the rows, or of the files.
pub fn in_order(stays: [Stay]) -> List<Stay> {
  stays.sorted_by(it => (it.span.from, it.span.to, it.person[..], it.place.name[..]))
}

// The places and people that the other rows may name.
type Known { places: Map<Text, Place> = Map(), people: Map<Text, Person> = Map() }
  claim every name, person in @people { person.name == name }

fn Known.learn(edit self, row: Row) {
  match row.kind() {
    :yard => @add_place(row, true)
    :place => @add_place(row, false)
    :driver => @add_person(row, :driver)
    :mechanic => @add_person(row, :mechanic)
    :move | :duty | :seen => {}
  }
}

// An added file may list a place or a person that's on record, if it says the same of them.
fn Known.learn_again(edit self, row: Row) {
  var listed = Known {}
  listed.learn(row)
  for name, place in listed.places {
    known = @places.get_or_insert(name, place)
    if known.is_yard != place.is_yard {
      fail row.problem(
        "{name} is already on record as a {if known.is_yard { "yard" } else { "place" }}"
      )
    }

    if known != place {
      fail row.problem("{name} is already on record at {known.latitude}, {known.longitude}")
    }
  }

  for name, person in listed.people {
    known = @people.get_or_insert(name, person)
    if known != person {
      fail row.problem("{name} is already on record as a {known.role.name}")
    }
  }
}

// The duty, sightings and moves among these rows.
fn Known.events(self, rows: [Row]) -> (List<Stay>, List<Move>) {
  claim if succeeds { are_moves_of(result.1, rows) }
  claim if succeeds {
    every move in result.1 {
      if move.driver is some(name) { @people.has(name) }
    }
  }

  var stays = List<Stay>(), moves = List<Move>()
  for at, row in rows {
    invariant moves.size == rows[..at].count(it => it.is_move())
    invariant every move in moves { move.line is not none }
    invariant every done in rows[..at] {
      not done.is_move() or moves.any(move => done.says(move.movement, move.driver))
    }

    invariant every move in moves {
      rows.any(it => it.is_move() and it.says(move.movement, move.driver))
    }

    invariant every move in moves {
      if move.driver is some(name) { @people.has(name) }
    }

    match row.kind() {
      :move => moves.push(@move(row))
      :duty => stays.push(@stay(row, :duty, row.span()))
      :seen => stays.push(@stay(row, :sighting, row.instant()))
      :yard | :place | :driver | :mechanic => {}
    }
  }

  (stays, moves)
}

fn Known.add_place(edit self, row: Row, is_yard: Bool) {
  name = row.text("name")
  if @places.has(name) { fail row.problem("{name} is listed twice") }
  @places[name] = Place {
    name,
    latitude: row.degrees("latitude", 90.0),
    longitude: row.degrees("longitude", 180.0),
    is_yard,
  }
}

fn Known.add_person(edit self, row: Row, role: Role) {
  name = row.text("name")
  if @people.has(name) { fail row.problem("{name} is listed twice") }
  @people[name] = Person { name, role }
}

fn Known.place(self, row: Row, column: Str) -> Place {
  name = row.text(column)
  @places.get(name) else fail row.problem("{name} isn't listed as a place or a yard")
}

fn Known.person(self, row: Row) -> Text {
  name = row.text("name")
  if not @people.has(name) {
    // Spacing doesn't show on the page, where the name would seem to be listed after all.
    for listed, _ in @people {
      if names.key(listed) == names.key(name) and names.difference(listed, name) != :case {
        fail row.two_spellings("", listed, name)
      }
    }

    fail row.problem("{name} isn't listed as a driver or a mechanic")
  }

  name
}

fn Known.stay(self, row: Row, kind: StayKind, span: Span) -> Stay {
  Stay { person: @person(row), kind, place: @place(row, "place"), span }
}

fn Known.move(self, row: Row) -> Move {
  claim if succeeds {
    row.says(result.movement, result.driver) and result.line == row.line
  }

  claim if succeeds and result.driver is some(name) { @people.has(name) }

  (start_reading, end_reading) = (row.reading("odometer"), row.reading("end_odometer"))
  if end_reading < start_reading { fail row.problem("end_odometer is less than odometer") }

  movement = Movement {
    truck: row.text("truck"),
    span: row.span(),
    origin: @place(row, "place"),
    destination: @place(row, "end_place"),
    start_reading,
    end_reading,
  }

  Move {
    line: row.line,
    movement,
    driver: if row.cell("name").is_empty() { none } else { @person(row) },
  }
}

fn Row.problem(self, message: Str) -> BadRecord { BadRecord { line: @line, message } }

fn Row.cell(self, column: Str) -> Text { @cells.get(column) else fail no_column(column) }

fn Row.text(self, column: Str) -> Text {
  cell = @cell(column)
  if cell.is_empty() { fail @problem("{column} is empty") }
  cell
}

fn Row.kind(self) -> Kind {
  word = @text("record")
  Kind.from_name(word.lower_ascii()) else fail @problem("{word} isn't a kind of record")
}

fn Row.minute(self, column: Str) -> Minute {
  spans.read_minute(@text(column))
    else fail @problem("{column} isn't a time such as 2027-01-05 14:30")
}

fn Row.instant(self) -> Span { Span { from: @minute("start"), to: @minute("start") } }

fn Row.span(self) -> Span {
  (from, to) = (@minute("start"), @minute("end"))
  if to <= from { fail @problem("end isn't after start") }
  Span { from, to }
}

fn Row.reading(self, column: Str) -> Reading {
  if Miles.read(@text(column)) is some(miles) and Reading.of(miles) is some(reading) {
    return reading
  }

  fail @problem("{column} isn't a reading such as 48210.5")
}

fn Row.degrees(self, column: Str, most: F64) -> F64 {
  if @text(column).to_float() is some(degrees) and degrees.abs() <= most { return degrees }
  fail @problem("{column} isn't a number from -{most} to {most}")
}
