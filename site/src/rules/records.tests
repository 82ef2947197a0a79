import ./evidence
import ./example_files { bare_file, farm_file }
import ./helpers { farm, span, trip, yard }
import ./worlds { World, shuffled }

const morning = "move,Ann,A,1970-01-01 01:00,1970-01-01 02:10,Yard,Farm,100,170.5,,"

test "rows are read in any order, with stray spaces and blank lines" {
  company = read(farm_file([
    "Move, ,A,1970-01-01 03:00,1970-01-01 04:10, Farm ,Yard,170.5,241,,",
    ",,,,,,,,,,",
    morning,
    "duty,Bo,,1970-01-01 00:30,1970-01-01 08:00,Yard,,,,,",
    "seen,Ann,,1970-01-01 05:00,,Farm,,,,,",
  ]))

  expect company.people
    == [Person { name: "Ann", role: :driver }, Person { name: "Bo", role: :mechanic }]
  expect company.ledger.legs.map(leg => (leg.movement, leg.status)) == [
    (trip("A", span(60, 130), 100, 170.5, yard, farm), :signed_in("Ann")),
    (trip("A", span(180, 250), 170.5, 241, farm, yard), :open),
  ]
  expect company.stays == [
    Stay { person: "Bo", kind: :duty, place: yard, span: span(30, 480) },
    Stay { person: "Ann", kind: :sighting, place: farm, span: span(300, 300) },
  ]
  expect company.period() == span(30, 480)
}

test "the order of the rows changes no leg, clue, alibi or ranking" (world: World, seed: u32) {
  company = read(bare_file(world.rows()))
  for rows in [world.rows().reversed(), shuffled(world.rows(), seed)] {
    other = read(bare_file(rows))
    expect other.ledger.legs == company.ledger.legs and other.stays == company.stays
    expect other.ledger.odometers == company.ledger.odometers
    for gap in company.ledger.legs.filter(leg => leg.is_gap()) {
      expect evidence.lineup(other.diaries(), gap) == evidence.lineup(company.diaries(), gap)
    }
  }
}

test "in any order, a file is refused just if it has someone in two trucks" (
  world: World,
  seed: u32,
) {
  text = bare_file(shuffled(world.rows(has_clashes: true), seed))
  if world.moves(has_clashes: true) == world.moves() {
    expect read(text) succeeds
  } else {
    expect read(text) fails BadRecord { .. }
  }
}

// Spellings with the same number differ only in case or spacing.
table Spelling | text: Str      | number: Int {
  plain        | "Emile"        | 1
  shouted      | "EMILE"        | 1
  accented     | "Émile"        | 2
  small        | "émile"        | 2
  greek        | "Οδυσσεύς"     | 3
  greek_caps   | "ΟΔΥΣΣΕΎΣ"     | 3
  longer       | "Emile B"      | 4
  spaced       | "Emile  B"     | 4
  unbroken     | "EMILE\u{a0}B" | 4
  unspaced     | "EmileB"       | 5
}

fn twins_in(names: [Spelling]) -> List<(Spelling, Spelling)> {
  names.flat_map(a => names.filter(b => a != b and a.number == b.number).map(b => (a, b)))
}

test "in any order, a file is refused just if two trucks or two people have one name" (
  trucks: [Spelling; 3],
  first: Spelling,
  second: Spelling,
  seed: u32,
) {
  // A truck may share its name with a person, and places aren't compared.
  var rows: List<Text> = ["yard,Yard,,,,,,,,40,-77", "place,YARD,,,,,,,,41,-77"]
  rows.push("driver,{first.text},,,,,,,,,")
  if second != first { rows.push("Mechanic,{second.text},,,,,,,,,") }
  for i, truck in trucks {
    rows.push("move,,{truck.text},1970-01-01 0{i}:00,1970-01-01 0{i}:30,Yard,Yard,{i}0,{i}5,,")
  }

  twins = twins_in(trucks) + twins_in([first, second])
  _ = read(bare_file(shuffled(rows, seed))) catch bad {
    expect twins.any(((a, b)) => bad.message.contains("\"{a.text}\" and \"{b.text}\""))
    return
  }

  expect twins.is_empty()
}

// What's wrong with a file whose eighth line is this row.
fn complaint(row: Str) -> Text {
  _ = read(farm_file([morning, row])) catch bad { return "{bad.line}: {bad.message}" }
  "nothing"
}

test "a mistake is reported with its line" {
  later = "1970-01-01 03:00,1970-01-01 04:00"
  expect complaint("move,Cy,A,{later},Farm,Yard,171,180,,")
    == "8: Cy isn't listed as a driver or a mechanic"
  expect complaint("move,,A,{later},Farm,Moon,171,180,,")
    == "8: Moon isn't listed as a place or a yard"
  expect complaint("move,,,{later},Farm,Yard,171,180,,") == "8: truck is empty"
  expect complaint("move,,A,{later},Farm,Yard,180,171,,") == "8: end_odometer is less than odometer"
  expect complaint("move,,A,{later},Farm,Yard,170,180,,")
    == "8: truck A's odometer had already reached 170.5"
  expect complaint("move,,A,{later},Farm,Yard,171.25,180,,")
    == "8: odometer isn't a reading such as 48210.5"
  expect complaint("duty,Bo,,1970-01-01 03:00,1970-01-01 03:00,Yard,,,,,")
    == "8: end isn't after start"
  expect complaint("seen,Bo,,noon,,Yard,,,,,") == "8: start isn't a time such as 2027-01-05 14:30"
  expect complaint("place,Mill,,,,,,,,91,0") == "8: latitude isn't a number from -90 to 90"
  expect complaint("place,Mill,,,,,,,,NaN,0") == "8: latitude isn't a number from -90 to 90"
  expect complaint("driver,Bo,,,,,,,,,") == "8: Bo is listed twice"
  expect complaint("nap,Bo,,,,,,,,,") == "8: nap isn't a kind of record"
  expect complaint("driver,Cy").starts_with("8: ")
}

test "a move that's there twice, under two spellings of its truck, is reported as that" {
  expect complaint(morning.replace(",A,", ",a,"))
    == `8: trucks "A" and "a" differ only in upper and lower case`
}

test "a row that spaces a listed person's name differently is reported as that" {
  listed = "driver,Cy Lee,,,,,,,,,"
  seen = "seen,Cy  Lee,,1970-01-01 05:00,,Farm,,,,,"
  reason = `"Cy Lee" and "Cy  Lee" differ only in spacing`
  expect complaint("{listed}\n{seen}") == "9: {reason}"
  expect complaint_on_adding([seen], on_record: farm_file([morning, listed])) == "2: {reason}"
  expect complaint("{listed}\n{seen.replace("Cy", "CY")}")
    == `9: "Cy Lee" and "CY  Lee" differ only in spacing and in upper and lower case`
}

test "a file that has someone in two trucks at once is refused" {
  expect complaint("move,Ann,B,1970-01-01 02:00,1970-01-01 04:00,Farm,Yard,0,70,,")
    == "8: Ann is already signed in to truck A at that time"
}

expect read("") fails BadRecord { line: 1, .. }

expect read("date,amount\n1,2") fails BadRecord {
  line: 1,
  message: "there's no column named record",
}

expect read(farm_file([])) fails BadRecord { line: 1, message: "there are no move records" }

test "no row makes the reader panic" (cells: List<Text>) { _ = complaint(cells.join(",")) }

test "tabs and line breaks in a name aren't taken for the file's separator" {
  name = "\"\t\n\t\t\n\tx\""
  move = "move,{name},{name},1970-01-01 01:00,1970-01-01 02:00,{name},{name},0,1,,"
  company = read(farm_file(["yard,{name},,,,,,,,0,0", "driver,{name},,,,,,,,,", move]))
  expect company.ledger.odometers.keys() == ["x"]
}

test "an added file needs no move, no listing and no column that it doesn't use" {
  company = read(farm_file([morning]))
  batch = read_added("Place;start;name;record\nFarm;1970-01-01T5:00;Bo;seen\n", company)
  expect batch.stays == [Stay { person: "Bo", kind: :sighting, place: farm, span: span(300, 300) }]
  expect batch.moves.is_empty() and batch.people.is_empty() and batch.places.is_empty()
}

const no_header = BadRecord { line: 1, message: "there's no column named record" }

test "a file with no header is refused as that, opened or added, however short and whatever it has" (
  world: World,
  seed: u32,
  count: u8,
  noise: Text?,
) {
  rows = shuffled(world.rows(), seed)[..Int(count % 4)].list()
  text = (if noise is some(line) { [line][..] + rows } else { rows }).join("\n")
  if text.lower_ascii().contains("record") { return }
  expect read(text) fails no_header
  expect read_added(text, world.fleet([])) fails no_header
}

test "a header that can't be read is reported with its own mistake" {
  for (text, message) in [
    ("record,\"name", "a quote isn't closed"),
    ("name,Record,NAME", "two columns have the same name"),
    ("\"record\",name\rdriver,Ann\r", "a CR isn't followed by an LF"),
  ] {
    expect read(text) fails BadRecord { line: 1, message }
  }
}

test "a header is found past a byte order mark, a blank line, or a line break in another column" {
  for header in ["\u{feff}record,name", "\n\n Record ;name", "\"my\nnotes\",\"record\""] {
    expect read_added(header, read(farm_file([morning]))).period() is none
  }
}

// What's wrong with adding these rows, of which the first is on line 2.
fn complaint_on_adding(rows: [Text], on_record: Str = farm_file([morning])) -> Text {
  _ = read_added(bare_file(rows), read_saved(on_record)) catch bad {
    return "{bad.line}: {bad.message}"
  }

  "nothing"
}

test "an added file may list people and places again, but only as they are" {
  expect complaint_on_adding(["yard,Yard,,,,,,,,40.0,-77.00", "Mechanic,Bo,,,,,,,,,"]) == "nothing"
  expect complaint_on_adding(["place,Yard,,,,,,,,40,-77"])
    == "2: Yard is already on record as a yard"
  expect complaint_on_adding(["yard,Farm,,,,,,,,41,-77"])
    == "2: Farm is already on record as a place"
  for position in ["41.01,-77", "41,-77.01"] {
    expect complaint_on_adding(["place,Farm,,,,,,,,{position}"])
      == "2: Farm is already on record at 41, -77"
  }

  expect complaint_on_adding(["driver,Bo,,,,,,,,,"]) == "2: Bo is already on record as a mechanic"
  expect complaint_on_adding(["place,Zero,,,,,,,,-0.0,0"], on_record: farm_file([
    morning,
    "place,Zero,,,,,,,,0,-0",
  ])) == "nothing"
}

test "an added file's own mistakes count, even in rows that are on record" {
  expect complaint_on_adding(["driver,Ann,,,,,,,,,", "driver,Ann,,,,,,,,,"])
    == "3: Ann is listed twice"
  expect complaint_on_adding([morning, morning]) == "3: this move is listed twice"
  expect complaint_on_adding([morning, morning.replace("Ann", "")])
    == "3: this move is listed twice"
  expect complaint_on_adding([morning.replace("Ann", "Cy")])
    == "2: Cy isn't listed as a driver or a mechanic"
  expect complaint_on_adding(["driver,Cy,,,,,,,,,", "driver,CY,,,,,,,,,"])
    == `3: "Cy" and "CY" differ only in upper and lower case`
}

test "an added file brings no new spelling, but may use either of two that were saved" {
  expect complaint_on_adding(["driver,ANN,,,,,,,,,"])
    == `2: "Ann" and "ANN" differ only in upper and lower case`
  expect complaint_on_adding([morning.replace(",A,", ",a,")])
    == `2: trucks "A" and "a" differ only in upper and lower case`

  on_record = farm_file([morning, "driver,ANN,,,,,,,,,"])
  for name in ["Ann", "ANN"] {
    expect complaint_on_adding(["driver,{name},,,,,,,,,"], on_record: on_record) == "nothing"
  }

  expect complaint_on_adding(["driver,ann,,,,,,,,,"], on_record: on_record).starts_with("2: ")
}

test "an added file's own two spellings are reported before one that differs from the records'" {
  expect complaint_on_adding([
    morning.replace(",A,", ",a,"), "driver,Cy,,,,,,,,,", "driver,CY,,,,,,,,,",
  ]) == `4: "Cy" and "CY" differ only in upper and lower case`
}

test "no row makes the reader of added files panic" (cells: List<Text>) {
  _ = complaint_on_adding([cells.join(",")])
}
