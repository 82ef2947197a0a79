// A spreadsheet with a row for every leg of every truck, so that an auditor can add up the miles.
import csv
import ./rules/journal { Entry }
import ./rules/ledger { Ledger }
import ./rules/legs { Leg }
import ./rules/spans { write_minute }
import ./rules/tally { share_of }
import ./sentences

const header: List<Text> = [
  "truck", "start", "end", "times", "place", "end_place", "odometer", "end_odometer", "miles",
  "standing", "person", "counted_as", "history",
]

pub fn every_mile(book: Ledger, entries: [Entry]) -> Text {
  var sheet = csv.Writer.for_people(',')
  sheet.write_row(header)
  for row in rows(book, entries) { sheet.write_row(row) }

  // Excel needs this mark to read the file as UTF-8.
  "\u{feff}{sheet.take_text()}"
}

fn rows(book: Ledger, entries: [Entry]) -> List<List<Text>> {
  claim result.size == book.legs.size
  claim every leg in book.legs { result.any(row => is_row_of(row, leg)) }
  claim every row in result { book.legs.any(leg => is_row_of(row, leg)) }

  book.legs.sorted_by(leg => leg.movement.truck[..]).map(leg => cells(leg, entries))
}

// A row has its leg's truck, readings and miles, and is unexplained just if it names nobody.
spec fn is_row_of(row: [Text], leg: Leg) -> Bool {
  (start, end) = (leg.movement.start_reading, leg.movement.end_reading)
  row.size == 13
    and row[0] == leg.movement.truck
    and row[6] == "{start}"
    and row[7] == "{end}"
    and row[8] == "{leg.movement.miles()}"
    and (row[9] == "unexplained") == (leg.assignment() is none)
    and row[10] == (leg.assignment()?.person else "")
}

fn cells(leg: Leg, entries: [Entry]) -> List<Text> {
  claim is_row_of(result, leg)

  movement = leg.movement
  id = movement.id()
  history =
    entries.filter(entry => entry.gap == id).map(entry => "{entry.at} {sentences.step(entry.step)}")
  [
    movement.truck,
    write_minute(leg.span.from),
    write_minute(leg.span.to),
    leg.timing.name,
    movement.origin.name,
    movement.destination.name,
    "{movement.start_reading}",
    "{movement.end_reading}",
    "{movement.miles()}",
    share_of(leg.status).name,
    leg.assignment()?.person else "",
    leg.assignment()?.use.name else "",
    history.join("\n"),
  ]
}
