// Writes a fleet's records as one file, which records.stet reads back as the same fleet.
import csv
import ./fleet { Fleet, Stay }
import ./legs { Leg, Reading }
import ./places { Place }
import ./spans { write_minute }

const header: List<Text> = [
  "record", "name", "truck", "start", "end", "place", "end_place", "odometer", "end_odometer",
  "latitude", "longitude",
]

// Decisions aren't records, and neither are jumps, which follow from the moves.
pub fn text_of(company: Fleet) -> Text {
  var sheet = csv.Writer.for_programs(',', line_ending: :lf)
  sheet.write_row(header)
  for place in company.places { sheet.write_row(place_row(place)) }
  for person in company.people {
    sheet.write_row([person.role.name, person.name, "", "", "", "", "", "", "", "", ""])
  }

  for leg in company.ledger.legs {
    if leg.timing == :tracked { sheet.write_row(move_row(leg)) }
  }

  for stay in company.stays { sheet.write_row(stay_row(stay)) }
  sheet.take_text()
}

fn place_row(place: Place) -> List<Text> {
  kind = if place.is_yard { "yard" } else { "place" }
  [kind, place.name, "", "", "", "", "", "", "", "{place.latitude}", "{place.longitude}"]
}

fn move_row(leg: Leg) -> List<Text> {
  movement = leg.movement
  [
    "move",
    leg.signed_in() else "",
    movement.truck,
    write_minute(movement.span.from),
    write_minute(movement.span.to),
    movement.origin.name,
    movement.destination.name,
    shortest(movement.start_reading),
    shortest(movement.end_reading),
    "",
    "",
  ]
}

fn stay_row(stay: Stay) -> List<Text> {
  (kind, end): (Text, Text) = match stay.kind {
    :duty => ("duty", write_minute(stay.span.to))
    :sighting => ("seen", "")
  }

  [kind, stay.person, "", write_minute(stay.span.from), end, stay.place.name, "", "", "", "", ""]
}

// A file of whole miles would otherwise grow towards its limit just by being written again.
fn shortest(reading: Reading) -> Text {
  if reading.units % 10 == 0 { "{reading.units / 10}" } else { "{reading}" }
}
