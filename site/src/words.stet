// How the page writes lengths of time, dates and miles.
import time
import ./rules/legs { Leg, Miles, Movement }
import ./rules/spans { Minute, Span, clock, date_of, day, hour }

const weekdays: [Str] = ["Mon", "Tue", "Wed", "Thu", "Fri", "Sat", "Sun"]

pub fn length(minutes: Int) -> Text {
  if minutes < hour { return "{minutes}m" }
  if minutes % hour == 0 { return "{minutes / hour}h" }
  "{minutes / hour}h {(minutes % hour).zero_pad(2)}m"
}

pub fn weekday(minute: Minute) -> Text { weekdays[date_of(minute).weekday() - 1] }

pub fn date(minute: Minute) -> Text {
  found = date_of(minute)
  "{weekday(minute)}, {time.month_names[found.month - 1].first_bytes(3)} {found.day}"
}

pub fn moment(minute: Minute) -> Text { "{date(minute)}, {clock(minute)}" }

pub fn period(span: Span) -> Text {
  if span.from / day == span.to / day { return "{moment(span.from)}–{clock(span.to)}" }
  "{moment(span.from)} to {moment(span.to)}"
}

pub fn miles(distance: Miles) -> Text {
  "{(distance.units / 10).with_commas()}.{distance.units % 10}"
}

pub fn route(movement: Movement) -> Text {
  if movement.stays_in_yard() { return "Inside {movement.origin.name}" }
  if movement.origin.name == movement.destination.name { return "{movement.origin.name} and back" }
  "{movement.origin.name} → {movement.destination.name}"
}

// A gap as the queue has it.
pub fn gap(leg: Leg) -> Text { "Truck {leg.movement.truck}, {moment(leg.span.from)}" }

pub fn when(leg: Leg) -> Text {
  if leg.timing == :unknown { "Sometime from {period(leg.span)}" } else { period(leg.span) }
}

expect [0, 59, 60, 546].map(length) == ["0m", "59m", "1h", "9h 06m"]
expect period(Span { from: 65, to: 130 }) == "Thu, Jan 1, 01:05–02:10"
expect period(Span { from: 65, to: day }) == "Thu, Jan 1, 01:05 to Fri, Jan 2, 00:00"
expect miles(12345.6) == "12,345.6" and miles(0.4) == "0.4"
