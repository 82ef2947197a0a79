// A small world for the rules' tests. Its times are minutes from the start of 1970.
import ./fleet { Fleet }
import ./legs { Movement, Reading }
import ./places { Place }
import ./spans { Minute, Span, hour }

// The farm is 64 minutes from the yard, and the port is 128.
pub const yard = Place { name: "Yard", latitude: 40.0, longitude: -77.0, is_yard: true }
pub const farm = Place { name: "Farm", latitude: 41.0, longitude: -77.0 }
pub const harbor = Place { name: "Port", latitude: 42.0, longitude: -77.0 }

pub fn span(from: Minute, to: Minute) -> Span { Span { from, to } }

pub fn hour_span(from: Int, to: Int) -> Span { span(from * hour, to * hour) }

pub fn trip(
  truck: Str,
  when: Span,
  start_reading: Reading,
  end_reading: Reading,
  origin: Place = yard,
  destination: Place = yard,
) -> Movement {
  Movement { truck, span: when, origin, destination, start_reading, end_reading }
}

pub fn is_same_fleet(one: Fleet, other: Fleet) -> Bool {
  one.people == other.people
    and one.places == other.places
    and one.stays == other.stays
    and one.ledger.legs == other.ledger.legs
}
