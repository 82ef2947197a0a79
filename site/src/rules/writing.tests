import ./example_files { mill_file }
import ./helpers { is_same_fleet }
import ./records
import ./worlds { Decisions, World }

test "each record is one row, in its shortest form" {
  company = records.read(mill_file([
    "Seen,Bo,A,2027-01-05T7:00,,Shop,,,,,",
    "duty,Ed,,2027-01-05 06:00,2027-01-05 06:30,Yard,,,,,",
    "move, ,A,2027-01-05 09:00,2027-01-05 10:00,Mill,Yard,200.0,290.5,,",
    "move,Ann,A,2027-01-05 06:00,2027-01-05 08:00,Yard,Mill,100,190,,",
  ]))

  expect text_of(company).lines()[2..] == [
    "place,Mill,,,,,,,,40.49,-78.4",
    "place,Shop,,,,,,,,40.25,-77.15",
    "driver,Ann,,,,,,,,,",
    "driver,Bo,,,,,,,,,",
    "mechanic,Ed,,,,,,,,,",
    "move,Ann,A,2027-01-05 06:00,2027-01-05 08:00,Yard,Mill,100,190,,",
    "move,,A,2027-01-05 09:00,2027-01-05 10:00,Mill,Yard,200,290.5,,",
    "duty,Ed,,2027-01-05 06:00,2027-01-05 06:30,Yard,,,,,",
    "seen,Bo,,2027-01-05 07:00,,Shop,,,,,",
  ]
}

test "a fleet reads back as it was before any decision" (world: World, decisions: Decisions) {
  expect is_same_fleet(records.read(text_of(world.fleet(decisions))), world.fleet([]))
}

table Piece | text: Str {
  letter    | "é"
  comma     | ","
  semicolon | ";"
  bar       | "|"
  tab       | "\t"
  quote     | "\""
  newline   | "\n"
  carriage  | "\r"
  formula   | "="
}

type Pieces = List<Piece> where it.size <= 30

test "any name and any position read back as they were" (pieces: Pieces, north: i32) {
  name = "{pieces.map(it => it.text).join("")}x"
  cell = "\"{name.replace("\"", "\"\"")}\""
  company = records.read(mill_file([
    "yard,{cell},,,,,,,,{F64(north) / 3e7},-0.0000001",
    "driver,{cell},,,,,,,,,",
    "move,{cell},{cell},2027-01-05 06:00,2027-01-05 08:00,{cell},{cell},0,9999999.9,,",
  ]))

  expect is_same_fleet(records.read(text_of(company)), company)
}
