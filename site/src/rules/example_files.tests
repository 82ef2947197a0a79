// Files of records for the tests. They differ in what they list ahead of the given rows.

// This lists nothing, so the first row is on line 2.
pub fn bare_file(rows: [Text]) -> Text {
  "record,name,truck,start,end,place,end_place,odometer,end_odometer,latitude,longitude\n{rows.join("\n")}\n"
}

// This lists the three places of helpers.tests, and Ann and Bo, so the first row is on line 7.
pub fn farm_file(rows: [Text]) -> Text {
  listing: List<Text> = [
    "yard,Yard,,,,,,,,40,-77",
    "place,Farm,,,,,,,,41,-77",
    "place,Port,,,,,,,,42,-77",
    "driver,Ann,,,,,,,,,",
    "mechanic,Bo,,,,,,,,,",
  ]

  bare_file(listing + rows)
}

// This lists a yard, a mill that's 65 minutes from it, a shop that's 2, and Ann, Bo and Ed, so the
// first row is on line 8.
pub fn mill_file(rows: [Text]) -> Text {
  listing: List<Text> = [
    "yard,Yard,,,,,,,,40.23,-77.12",
    "place,Mill,,,,,,,,40.49,-78.40",
    "place,Shop,,,,,,,,40.25,-77.15",
    "driver,Ann,,,,,,,,,",
    "driver,Bo,,,,,,,,,",
    "mechanic,Ed,,,,,,,,,",
  ]

  bare_file(listing + rows)
}

// Zoe parks truck A at 07:50 and drives it off at 12:20, and it moves three times in between.
pub const three_stops = bare_file([
  "yard,Yard,,,,,,,,40.23,-77.12",
  "place,Shop,,,,,,,,40.25,-77.15",
  "place,Mill,,,,,,,,40.49,-78.40",
  "driver,Bo,,,,,,,,,",
  "mechanic,Ed,,,,,,,,,",
  "driver,Zoe,,,,,,,,,",
  "seen,Bo,,2027-01-05 01:00,,Shop,,,,,",
  "move,Zoe,A,2027-01-05 06:00,2027-01-05 07:50,Mill,Yard,1010,1100,,",
  "move,,A,2027-01-05 08:00,2027-01-05 08:10,Yard,Shop,1100,1103,,",
  "move,,A,2027-01-05 08:20,2027-01-05 10:00,Shop,Mill,1103,1190,,",
  "move,,A,2027-01-05 10:30,2027-01-05 12:10,Mill,Yard,1190,1280,,",
  "move,Zoe,A,2027-01-05 12:20,2027-01-05 14:00,Yard,Mill,1280,1370,,",
])
