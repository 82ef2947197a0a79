import ./rules/example_files { bare_file }
import ./rules/journal
import ./rules/legs { Assignment, Miles }
import ./rules/records
import ./rules/spans { Span }
import ./rules/tally
import ./rules/worlds { Decisions, MoveRow, Truck, World }

// The report's rows, each by the names of its columns.
fn read_back(book: Ledger, entries: [Entry]) -> List<Map<Text, Text>> {
  all = csv.rows(every_mile(book, entries), ',')
  all[1..].map(row => {
    var named = Map<Text, Text>()
    for i, name in all[0] { named[name] = row[i] }
    named
  })
}

fn miles_of(row: Map<Text, Text>) -> Miles { Miles.read(row["miles"]) else panic("not miles") }

test "the report has each move of the file, and each mile between its readings once" (
  world: World,
  decisions: Decisions,
) {
  book = world.fleet(decisions).ledger
  sheet = read_back(book, [])
  expect sheet.all(row => Truck.from_name(row["truck"]) is not none)

  for truck in Truck.all {
    moves = world.moves().filter(move => move.truck == truck)
    found = sheet.filter(row => row["truck"] == truck.name)
    expect found.filter(row => row["times"] == "tracked").map(facts_of_row)
      == moves.map(facts_of_move)
    first = moves.first() else continue

    // Each row takes up where the one before left off.
    var reading = first.start
    for row in found {
      expect row["odometer"] == "{reading}"
      reading += miles_of(row)
      expect row["end_odometer"] == "{reading}"
      expect (row["standing"] == "unexplained") == row["person"].is_empty()
    }

    expect reading == moves.last()?.end
    totals = tally.for_truck(book, truck.name)
    for share in tally.Share.all {
      expect found.filter(row => row["standing"] == share.name).sum(miles_of) == totals.miles(share)
    }
  }
}

fn facts_of_row(row: Map<Text, Text>) -> Text {
  driver = if row["standing"] == "signed_in" { row["person"] } else { "" }
  "{driver} {row["start"]} {row["end"]} {row["place"]} {row["end_place"]} {row["odometer"]} {row["end_odometer"]}"
}

fn facts_of_move(move: MoveRow) -> Text {
  times = "{write_minute(move.span.from)} {write_minute(move.span.to)}"
  "{move.who?.name else ""} {times} {move.origin.name} {move.destination.name} {move.start} {move.end}"
}

test "a jump's row has its entered times and its own history, and odd names stay in their cells" {
  company = records.read(bare_file([
    `yard,"Yard, north",,,,,,,,40,-77`,
    `mechanic,"Bo ""B"" Lee",,,,,,,,,`,
    `move,,=1+1,1970-01-01 01:00,1970-01-01 02:00,"Yard, north","Yard, north",0,10,,`,
    `move,,=1+1,1970-01-01 05:00,1970-01-01 06:00,"Yard, north","Yard, north",12,20,,`,
  ]))

  (gap, at) = (company.ledger.legs[1].movement.id(), Clock.now())
  entries: List<Entry> = [
    Entry { gap, step: :enter_times(Span { from: 180, to: 190 }), at },
    Entry { gap, step: :propose(Assignment { person: `Bo "B" Lee`, use: :yard_move }), at },
  ]

  sheet = read_back(journal.replay(company, entries).company.ledger, entries)
  expect sheet[1].values()[..12].join("|")
    == `'=1+1|1970-01-01 03:00|1970-01-01 03:10|entered|Yard, north|Yard, north|10.0|12.0|2.0|proposed|Bo "B" Lee|yard_move`
  expect sheet.map(row => row["history"].lines().size) == [0, 2, 0]
}
