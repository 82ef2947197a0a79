import ./example_files { bare_file, mill_file }
import ./helpers { is_same_fleet }
import ./records
import ./rows { BadRecord }
import ./tally
import ./worlds { World, shuffled }
import ./writing

const signed = "move,Ann,A,2027-01-10 12:00,2027-01-10 14:00,Yard,Mill,100,190,,"
const unsigned = "move,,A,2027-01-10 20:00,2027-01-10 22:00,Mill,Yard,190,280,,"
const sighting = "seen,Bo,,2027-01-10 19:00,,Mill,,,,,"

fn add(company: Fleet, text: Str) -> Merged { merge(company, records.read_added(text, company)) }

// What comes of adding these rows, of which the first is on line 2.
fn outcome(rows: [Text], on_record: [Text] = [signed, unsigned, sighting]) -> Text {
  merged = add(records.read(mill_file(on_record)), bare_file(rows)) catch bad {
    return "{bad.line}: {bad.message}"
  }

  "{merged.added} added, {merged.repeats} skipped{if merged.has_news { "" } else { ", no news" }}"
}

test "a repeat is skipped, whatever the form of its cells" {
  expect outcome([
    "MOVE, ,A,2027-01-10T20:00,2027-01-10 22:00,Mill,Yard,190.0,0280,,",
    "seen,Bo,A,2027-01-10 19:00,2027-01-10 19:05,Mill,,,,,",
    "place,Mill,,,,,,,,40.490,-78.4",
  ]) == "0 added, 2 skipped, no news"
  expect outcome([]) == "0 added, 0 skipped, no news"
}

test "a move that brings a missing name is added, and one that lacks it is a repeat" {
  expect outcome([unsigned.replace("move,,", "move,Bo,")]) == "1 added, 0 skipped"
  expect outcome([signed.replace("Ann", "")]) == "0 added, 1 skipped, no news"
}

test "a person or a place is news, but isn't counted" {
  expect outcome([each("driver,Cy,,,,,,,,,", "place,Port,,,,,,,,42,-77")]) == "0 added, 0 skipped"
}

test "a sighting that differs in anything is another, and one that's there twice is one" {
  expect outcome([
    sighting.replace("Bo", "Ed"), sighting.replace("Mill", "Shop"), sighting.replace(":00", ":01"),
  ]) == "3 added, 0 skipped"
  expect outcome([sighting, sighting], on_record: [signed]) == "1 added, 1 skipped"
  expect outcome([unsigned], on_record: [signed, sighting, sighting]) == "1 added, 0 skipped"
}

test "a contradiction is laid to the added row, whichever move comes first" {
  (row, complaint) = each(
    (signed.replace("Ann", "Bo"), "this move is already on record as Ann's"),
    (unsigned.replace("280", "281"), "truck A hasn't finished its previous move"),
    (unsigned.replace("Mill", "Shop"), "truck A hasn't finished its previous move"),
    (
      "move,Bo,A,2027-01-10 11:00,2027-01-10 12:30,Yard,Yard,90,100,,",
      "truck A starts its next move before this one ends",
    ),
    (
      "move,Bo,A,2027-01-09 11:00,2027-01-09 12:00,Yard,Yard,90,101,,",
      "truck A's odometer reads only 100.0 at its next move",
    ),
    (
      "move,Bo,A,2027-01-11 11:00,2027-01-11 12:00,Yard,Yard,279,300,,",
      "truck A's odometer had already reached 280.0",
    ),
    (
      "move,Ann,B,2027-01-10 11:00,2027-01-10 12:30,Yard,Yard,90,100,,",
      "Ann is already signed in to truck A at that time",
    ),
    (
      "move,Ann,B,2027-01-10 13:00,2027-01-10 14:30,Yard,Yard,90,100,,",
      "Ann is already signed in to truck A at that time",
    ),
  )

  harmless = "move,Ed,C,2027-01-10 11:30,2027-01-10 12:10,Yard,Yard,0,1,,"
  expect outcome([harmless, row, sighting]) == "3: {complaint}"
}

test "a name that's brought can't put its person in two trucks" {
  other = "move,Bo,B,2027-01-10 21:00,2027-01-10 21:30,Yard,Shop,500,505,,"
  expect outcome([unsigned.replace("move,,", "move,Bo,")], on_record: [unsigned, other])
    == "2: Bo is already signed in to truck B at that time"
}

// How one of a world's rows is in one file.
type Presence = absent | whole | nameless

fn is_event(row: Str) -> Bool {
  row.starts_with("move,") or row.starts_with("duty,") or row.starts_with("seen,")
}

fn without_name(row: Str) -> Text {
  if not row.starts_with("move,") { return row }
  cells = row.split(',').list()
  "move,,{cells[2..].join(",")}"
}

fn excerpt(events: [Text], presences: [Presence]) -> List<Text> {
  var rows = List<Text>()
  for i, row in events {
    if presences[i] == :whole { rows.push(row) }
    if presences[i] == :nameless { rows.push(without_name(row)) }
  }

  rows
}

// The rows of one file with all these records, going by their text alone.
fn one_file(rows: [Text]) -> List<Text> {
  var found = List<Text>()
  for row in rows {
    is_named_elsewhere = rows.any(other => other != row and without_name(other) == row)
    if not found.has(row) and not is_named_elsewhere { found.push(row) }
  }

  found
}

test "files added in any order give the books of one file with each record once" (
  world: World,
  presences: [[Presence; 18]; 3],
  seed: u32,
) {
  listing = world.rows().filter(row => not is_event(row))
  events = world.rows().filter(is_event)

  // Each file has the first move, so that any of them can be the one that's opened.
  files = presences.map(it => excerpt(events, [:whole] + it[1..]))
  whole = records.read(bare_file(listing + one_file(files.flat_map(rows => rows))))
  for order in [[0, 1, 2], [0, 2, 1], [1, 0, 2], [1, 2, 0], [2, 0, 1], [2, 1, 0]] {
    var so_far = copy files[order[0]]
    var company = records.read(bare_file(listing + so_far))
    for index in order[1..] {
      merged = add(company, bare_file(shuffled(files[index], seed)))
      fresh = one_file(so_far + files[index]).count(row => not so_far.has(row))
      expect merged.added == fresh and merged.repeats == files[index].size - fresh
      expect merged.has_news == (fresh > 0)
      so_far.extend(files[index])
      company = records.read(writing.text_of(merged.company))
    }

    expect is_same_fleet(company, whole)
    miles = tally.for_fleet(company.ledger)
    expect miles.assigned() + miles.unexplained == tally.odometer_change(whole.ledger)
  }
}

// The second world is the first with one move changed, which shifts those that follow it.
test "a file is refused just if one with all the records is, and at a line that matters" (
  world: World,
  pick: u8,
  change: worlds.Drive,
  presences: [[Presence; 18]; 2],
) {
  var other = copy world
  other.drives[Int(pick) % world.drives.size] = change
  listing = world.rows().filter(row => not is_event(row))
  older = listing + excerpt(world.rows().filter(is_event), [:whole] + presences[0][1..])
  added = excerpt(other.rows(has_clashes: true).filter(is_event), presences[1])

  merged = add(records.read(bare_file(older)), bare_file(added)) catch bad {
    expect records.read(bare_file(one_file(older + added))) fails BadRecord { .. }

    // Unless the file has a mistake of its own, that line can't be added even by itself.
    row = added[bad.line - 2]
    if records.read(bare_file(listing + added)) succeeds {
      expect records.read(bare_file(one_file(older + [row]))) fails BadRecord { .. }
    }

    return
  }

  expect is_same_fleet(merged.company, records.read(bare_file(one_file(older + added))))
}
