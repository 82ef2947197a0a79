// The places that trucks and people are recorded at, and how far apart they are.

// This speed is generous on purpose. It's along a straight line, so that the estimate seldom rules
// out someone who really made the journey.
pub const travel_mph = 65

// No place on earth is this many minutes from another.
pub const longest_journey = 8 * 24 * 60

const earth_radius_miles = 3958.8

pub data Place { name: Text, latitude: F64, longitude: F64, is_yard: Bool = false }

// The distance along the surface of the earth, by the haversine formula.
pub fn Place.miles_to(self, other: Place) -> F64 {
  north = ((other.latitude - @latitude).to_radians() / 2.0).sin()
  east = ((other.longitude - @longitude).to_radians() / 2.0).sin()
  narrowing = @latitude.to_radians().cos() * other.latitude.to_radians().cos()
  half_chord = (north * north + narrowing * east * east).clamp(0.0, 1.0).sqrt()
  2.0 * earth_radius_miles * half_chord.asin()
}

// This is rounded down, since a place is larger than the point that stands for it.
pub fn Place.whole_miles_to(self, other: Place) -> Int {
  @miles_to(other).floor().to_int_clamped(0, 100_000)
}

// The least time that it takes to get from one place to another.
pub fn Place.minutes_to(self, other: Place) -> Int {
  claim result >= 0 and if @name == other.name { result == 0 }

  if @name == other.name { return 0 }
  (@miles_to(other) * 60.0 / F64(travel_mph)).ceil().to_int_clamped(0, 100_000)
}

test "distances agree with published ones" {
  new_york = Place { name: "JFK", latitude: 40.6413, longitude: -73.7781 }
  los_angeles = Place { name: "LAX", latitude: 33.9416, longitude: -118.4085 }
  expect 2465.0 < new_york.miles_to(los_angeles) < 2475.0
  expect new_york.minutes_to(los_angeles) == 2280
  expect new_york.minutes_to(new_york) == 0
}

test "no journey is longer than the one to the far side of the earth" {
  pole = Place { name: "North", latitude: 90.0, longitude: 0.0 }
  expect pole.minutes_to(Place { name: "South", latitude: -90.0, longitude: 0.0 }) < longest_journey
}
