// A small world for the rules' tests. Its times are minutes from the start of 1970.
import ./fleet { Fleet }
import ./legs { Movement, Reading }
import ./places { Place }
import ./spans { Minute, Span }

// The farm is 64 minutes from the yard, and the port is 128.
pub const yard = Place { name: "Yard", latitude: 40.0, longitude: -77.0, is_yard: true }
pub const farm = Place { name: "Farm", latitude: 41.0, longitude: -77.0 }
pub const harbor = Place { name: "Port", latitude: 42.0, longitude: -77.0 }

pub fn span(from: Minute, to: Minute) -> Span { Span { from, to } }

pub fn trip(
  truck: Str,
  when: Span,
  start_reading: Reading,
  end_reading: Reading,
  origin: Place = yard,
  destination: Place = yard,
) -> Movement {
  Movement { truck, span: when, origin, destination, start_reading, end_reading }
}

pub fn is_same_fleet(one: Fleet, other: Fleet) -> Bool {
  one.people == other.people
    and one.places == other.places
    and one.stays == other.stays
    and one.ledger.legs == other.ledger.legs
}

// The first six lines of a file of records, with the same places and two people.
pub const listing = """
  record,name,truck,start,end,place,end_place,odometer,end_odometer,latitude,longitude
  yard,Yard,,,,,,,,40,-77
  place,Farm,,,,,,,,41,-77
  place,Port,,,,,,,,42,-77
  driver,Ann,,,,,,,,,
  mechanic,Bo,,,,,,,,,
  """

pub fn file(rows: [Text]) -> Text { "{listing}\n{rows.join("\n")}\n" }

// The mill is 65 minutes from this yard, and the shop is 2.
const mill_listing = """
  record,name,truck,start,end,place,end_place,odometer,end_odometer,latitude,longitude
  yard,Yard,,,,,,,,40.23,-77.12
  place,Mill,,,,,,,,40.49,-78.40
  place,Shop,,,,,,,,40.25,-77.15
  driver,Ann,,,,,,,,,
  driver,Bo,,,,,,,,,
  mechanic,Ed,,,,,,,,,
  """

pub fn mill_file(rows: [Text]) -> Text { "{mill_listing}\n{rows.join("\n")}\n" }

// Zoe parks truck A at 07:50 and drives it off at 12:20, and it moves three times in between.
pub const three_stops = """
  record,name,truck,start,end,place,end_place,odometer,end_odometer,latitude,longitude
  yard,Yard,,,,,,,,40.23,-77.12
  place,Shop,,,,,,,,40.25,-77.15
  place,Mill,,,,,,,,40.49,-78.40
  driver,Bo,,,,,,,,,
  mechanic,Ed,,,,,,,,,
  driver,Zoe,,,,,,,,,
  seen,Bo,,2027-01-05 01:00,,Shop,,,,,
  move,Zoe,A,2027-01-05 06:00,2027-01-05 07:50,Mill,Yard,1010,1100,,
  move,,A,2027-01-05 08:00,2027-01-05 08:10,Yard,Shop,1100,1103,,
  move,,A,2027-01-05 08:20,2027-01-05 10:00,Shop,Mill,1103,1190,,
  move,,A,2027-01-05 10:30,2027-01-05 12:10,Mill,Yard,1190,1280,,
  move,Zoe,A,2027-01-05 12:20,2027-01-05 14:00,Yard,Mill,1280,1370,,
  """
