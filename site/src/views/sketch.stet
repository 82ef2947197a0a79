// The geometry of a small map: where places fall on it, and where their names fit.
import ../rules/places { Place }

pub const width = 400.0
pub const height = 190.0

const miles_per_degree = 69.1
const least_miles_across = 14.0
const side_margin = 80.0
const top_margin = 36.0
const letter_width = 6.2
const widest_letter = 11.0

pub data Point { x: F64, y: F64 }

// A flat projection is close enough over a day's drive.
pub data Frame { latitude: F64, longitude: F64, pixels_per_mile: F64 }

// The closest view that shows all of these places, of which there has to be at least one. It's
// also tall enough for a ring that's `ring_miles` across.
pub fn frame_for(places: [Place], ring_miles: F64 = 0.0) -> Frame {
  (south, north) = extent(places.map(place => place.latitude))
  (west, east) = extent(places.map(place => place.longitude))
  latitude = (south + north) / 2.0
  wide = max(least_miles_across, (east - west) * miles_per_degree * latitude.to_radians().cos())
  tall = max(max(least_miles_across / 2.0, ring_miles), (north - south) * miles_per_degree)
  Frame {
    latitude,
    longitude: (west + east) / 2.0,
    pixels_per_mile: min((width - 2.0 * side_margin) / wide, (height - 2.0 * top_margin) / tall),
  }
}

fn extent(values: [F64]) -> (F64, F64) {
  var low = values[0], high = values[0]
  for value in values { (low, high) = (min(low, value), max(high, value)) }
  (low, high)
}

pub fn Frame.point(self, place: Place) -> Point {
  scale = miles_per_degree * @pixels_per_mile
  Point {
    x: (
      width / 2.0 + (place.longitude - @longitude) * scale * @latitude.to_radians().cos()
    ).round(),
    y: (height / 2.0 - (place.latitude - @latitude) * scale).round(),
  }
}

// The longest round distance whose bar takes up no more than a quarter of the map.
pub fn Frame.scale_miles(self) -> Int {
  [1, 2, 5, 10, 20, 50, 100, 200, 500, 1000].last_where(
    it => F64(it) * @pixels_per_mile <= width / 4.0
  ) else 1
}

// The left end of the scale's bar, whose distance is written above it.
pub const scale_start = Point { x: 10.0, y: height - 9.0 }

pub fn Frame.scale_pixels(self) -> F64 { (F64(@scale_miles()) * @pixels_per_mile).round() }

// The scale's text has to stay readable even beside a name that's all wide letters.
fn Frame.covers_scale(self, name: Str, spot: Point) -> Bool {
  at_widest = F64(name.char_count()) * widest_letter / 2.0
  spot.y > scale_start.y - 19.0
    and (spot.x - half_width(name) <= scale_start.x + @scale_pixels() + 1.0
      or spot.x - at_widest <= scale_start.x + 40.0)
}

pub data Pin { key name: Text, at: Point, label: Point? }

// Earlier places get the first choice of where their names go. A name goes on the side of its pin
// that's away from the middle, where the route is, or else on the other side, or else is left off.
pub fn Frame.pins(self, places: [Place]) -> List<Pin> {
  var pins = List<Pin>()
  for place in places {
    at = @point(place)
    is_inside = 12.0 < at.x < width - 12.0 and 12.0 < at.y < height - 24.0
    if not is_inside or pins.any(pin => pin.name == place.name) { continue }

    half = half_width(place.name)
    x = min(max(at.x, half), width - half)
    (above, below) = (Point { x, y: at.y - 13.0 }, Point { x, y: at.y + 21.0 })
    choices = if at.y < height / 2.0 { [above, below] } else { [below, above] }
    label = choices.first_where(spot => {
      spot.y > 10.0
        and not @covers_scale(place.name, spot)
        and not pins.any(pin => pin.crowds(spot, half))
    })

    pins.push(Pin { name: place.name, at, label })
  }

  pins
}

fn half_width(name: Str) -> F64 { F64(name.char_count()) * letter_width / 2.0 }

fn Pin.crowds(self, spot: Point, half: F64) -> Bool {
  if (@at.x - spot.x).abs() < half + 6.0 and (@at.y - spot.y + 4.0).abs() < 12.0 { return true }
  label = @label else return false
  (label.x - spot.x).abs() < half + half_width(@name) and (label.y - spot.y).abs() < 13.0
}

test "north is up, east is right, and a mile is as long either way" {
  home = Place { name: "Home", latitude: 60.0, longitude: 0.0 }
  away = Place { name: "Away", latitude: 61.0, longitude: 2.0 }
  frame = frame_for([home, away])
  expect frame.point(home) == Point { x: 142.0, y: 154.0 }
  expect frame.point(away) == Point { x: 258.0, y: 36.0 }
  expect frame.scale_miles() == 50
}

test "places on the same spot get a name above and below, and then none" {
  places = ["A", "B", "C", "A"].map(name => Place { name, latitude: 40.0, longitude: -77.0 })
  expect frame_for(places).pins(places).map(pin => pin.label?.y) == [116.0, 82.0, none]
}

type Hundredths = Int where -300 <= it <= 300
type Letters = Int where 1 <= it <= 30

// The scale's bar starts at (10, 181), with up to 40 pixels of text above it. A letter is about 6
// pixels wide, and at most 11.
test "wherever places are, their names keep clear of the scale" (
  spots: List<(Hundredths, Hundredths, Letters)>,
) {
  places = spots.map(((north, east, letters)) => Place {
    name: "x".repeat(letters),
    latitude: 40.0 + F64(north) / 100.0,
    longitude: -77.0 + F64(east) / 100.0,
  })

  if places.size < 2 { return }
  frame = frame_for(places[..2])
  bar = F64(frame.scale_miles()) * frame.pixels_per_mile
  for pin in frame.pins(places) {
    spot = pin.label else continue
    letters = F64(pin.name.size)
    expect spot.y < 163.0 or (spot.x - letters * 3.0 > 10.0 + bar and spot.x - letters * 5.5 > 50.0)
  }
}
