import ./helpers { is_same_fleet, mill_file }
import ./ledger { TwoTrucks }
import ./records { BadRecord }
import ./spans
import ./worlds { Worker, World, file_of }

const signed = "move,Ann,A,2027-01-10 12:00,2027-01-10 14:00,Yard,Mill,100,190,,"

fn renamed(company: Fleet, person: Str, typed: Str, most_bytes: Int = 2_000_000) -> (Fleet, Text) {
  plan(company.people, person, typed).rewrite(company, most_bytes)
}

// Who is listed afterwards.
fn people_after(person: Str, typed: Str, rows: [Text] = []) -> Text {
  company = records.read_saved(mill_file([signed] + rows))
  renamed(company, person, typed).0.people.map(it => "{it.role.name} {it.name}").join(", ")
}

test people_after {
  "Bo", " Zed\u{a0}" => "driver Ann, driver Zed, mechanic Ed"
  "Bo", "BO"         => "driver Ann, driver BO, mechanic Ed"
  "Bo", "eD "        => "driver Ann, mechanic Ed"
  "Ed", "ANN"        => "driver Ann, driver Bo"
}

test "an empty name, the very name that they have, and a stranger are refused" {
  expect people_after("Bo", each("", "  ", "\u{a0}\t", "\u{200b}")) fails Obstacle.empty_name
  expect people_after("Bo", each("Bo", " Bo ")) fails Obstacle.same_name
  expect people_after("bo", "Zed") fails Obstacle.stranger
}

test "case goes by Unicode's rules, as it does in a file" {
  expect people_after("Bo", "RENE\u{301} STRAUSS", rows: ["mechanic,René Strauß,,,,,,,,,"])
    == "driver Ann, mechanic Ed, mechanic René Strauß"
}

test "saved work with one name in two cases can be mended, or joined by either spelling" {
  twice: List<Text> = ["mechanic,BO,,,,,,,,,"]
  expect people_after("BO", each("Bo", "bo"), rows: twice) == "driver Ann, driver Bo, mechanic Ed"
  for (typed, taken) in [("BO", "BO"), ("Bo", "Bo"), ("bo", "Bo")] {
    expect plan(records.read_saved(mill_file([signed] + twice)).people, "Ann", typed).to == taken
  }
}

test "two people can be one if their moves only touch, but not if they overlap" {
  next = "move,Bo,B,2027-01-10 14:00,2027-01-10 15:00,Mill,Mill,0,5,,"
  expect people_after("Ann", "Bo", rows: [next]) == "driver Bo, mechanic Ed"
  expect people_after("Ann", "Bo", rows: [next.replace("14:00", "13:59")]) fails TwoTrucks { .. }
}

test "a rename may take the records to their limit, but no further" {
  company =
    records.read(mill_file([signed] + List.filled(500, "seen,Ann,,2027-01-10 15:00,,Mill,,,,,")))

  // Her name is on three rows, and an accented letter is two bytes.
  size = renamed(company, "Ann", "Eve").1.size + 3
  expect renamed(company, "Ann", "Zoë", most_bytes: size).1.size == size
  expect renamed(company, "Ann", "Zoë", most_bytes: size - 1) fails Obstacle.too_large
}

test "a name that would take gigabytes is refused before they're written" {
  sightings = List.filled_by(20_000, minute => "seen,Ann,,{spans.write_minute(minute)},,Mill,,,,,")
  expect renamed(
    records.read(mill_file([signed] + sightings)),
    "Ann",
    "x".repeat(1_900_000),
  ) fails Obstacle.too_large
}

// The rows of a file that had always had the new name, going by their text alone.
fn rows_with(rows: [Text], from: Str, to: Str) -> List<Text> {
  var found = List<Text>()
  for row in rows {
    changed = row.replace(",{from},", ",{to},")
    is_second_listing = row.starts_with("driver,{from},") and rows.has(changed)
    if not is_second_listing and not found.has(changed) { found.push(changed) }
  }

  found
}

test "the records are those of a file that always had the name, or are refused as it is" (
  world: World,
  who: Worker,
  other: Worker?,
) {
  to = if other == who { "Zed" } else { other?.name else "Al" }
  always = file_of(rows_with(world.rows(), who.name, to))
  (newer, text) = renamed(world.fleet([]), who.name, to) catch _ {
    expect records.read(always) fails BadRecord { .. }
    return
  }

  expect is_same_fleet(newer, records.read(always)) and is_same_fleet(newer, records.read(text))
}
