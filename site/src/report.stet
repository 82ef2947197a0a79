// A spreadsheet with a row for every leg of every truck, so that an auditor can add up the miles.
import csv
import ./rules/journal { Entry }
import ./rules/ledger { Ledger }
import ./rules/legs { Leg }
import ./rules/spans { write_minute }
import ./rules/tally { share_of }
import ./sentences

const header: List<Text> = [
  "truck", "start", "end", "times", "place", "end_place", "odometer", "end_odometer", "miles",
  "standing", "person", "counted_as", "history",
]

pub fn every_mile(book: Ledger, entries: [Entry]) -> Text {
  var sheet = csv.Writer.for_people(',')
  sheet.write_row(header)
  for leg in book.legs.sorted_by(leg => leg.movement.truck[..]) {
    sheet.write_row(cells(leg, entries))
  }

  // Excel needs this mark to read the file as UTF-8.
  "\u{feff}{sheet.take_text()}"
}

fn cells(leg: Leg, entries: [Entry]) -> List<Text> {
  movement = leg.movement
  id = movement.id()
  history =
    entries.filter(entry => entry.gap == id).map(entry => "{entry.at} {sentences.step(entry.step)}")
  [
    movement.truck,
    write_minute(leg.span.from),
    write_minute(leg.span.to),
    leg.timing.name,
    movement.origin.name,
    movement.destination.name,
    "{movement.start_reading}",
    "{movement.end_reading}",
    "{movement.miles()}",
    share_of(leg.status).name,
    leg.assignment()?.person else "",
    leg.assignment()?.use.name else "",
    history.join("\n"),
  ]
}
