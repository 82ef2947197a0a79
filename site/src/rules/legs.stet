// A leg is one stretch of a truck's odometer, together with who answers for it.
import json { Json }
import ./places { Place }
import ./spans { Span }

pub type Miles = Decimal(1)
pub type Reading = Miles where 0 <= it <= 9_999_999.9

// Anything longer is driving, even if it comes back to the yard that it left.
pub const longest_yard_move: Miles = 3.0

// What a truck's records say, which no decision ever changes.
pub data Movement {
  truck: Text,
  span: Span,
  origin: Place,
  destination: Place,
  start_reading: Reading,
  end_reading: Reading,
} where start_reading <= end_reading

pub fn Movement.miles(self) -> Miles { @end_reading - @start_reading }

// This stays the same when a newer file has the same movement, and changes if its facts do.
pub fn Movement.id(self) -> Text {
  "{@truck} {@span.from}-{@span.to} {@start_reading}-{@end_reading} {@origin.name}-{@destination.name}"
}

// Two rows are of one move just if they agree in all of this.
pub data MoveKey {
  truck: Text,
  span: Span,
  origin: Text,
  destination: Text,
  start_reading: Reading,
  end_reading: Reading,
}

pub fn Movement.key(self) -> MoveKey {
  MoveKey {
    truck: @truck,
    span: @span,
    origin: @origin.name,
    destination: @destination.name,
    start_reading: @start_reading,
    end_reading: @end_reading,
  }
}

pub fn Movement.is_same(self, other: Movement) -> Bool {
  @span == other.span and @truck == other.truck
}

pub fn Movement.stays_in_yard(self) -> Bool {
  @origin.is_yard and @origin.name == @destination.name and @miles() <= longest_yard_move
}

// A yard move counts as time on duty, but not as driving.
pub type Use = driving | yard_move
pub data Assignment { person: Text, use: Use }
pub Assignment is Json

// A question that was put to a person, or the answer that they gave.
pub data Message { person: Text, text: Text }
pub Message is Json

pub type Status =
  | signed_in(Text)
  | open
  | asked(Message)
  | proposed(Assignment)
  | confirmed(Assignment)

// When an odometer jumps between two movements, all that's known is that the truck moved at some
// time between them. Such a leg is `unknown` until the clerk enters its times.
pub type Timing = tracked | unknown | entered

pub data Leg { movement: Movement, span: Span, timing: Timing, status: Status }

// Whom the leg puts at the wheel, whether or not they have confirmed it.
pub fn Leg.assignment(self) -> Assignment? {
  match @status {
    :signed_in(person) => Assignment { person, use: :driving }
    :proposed(assignment) | :confirmed(assignment) => assignment
    :open | :asked(_) => none
  }
}

// Whom the records themselves put at the wheel.
pub fn Leg.signed_in(self) -> Text? {
  if @status is :signed_in(person) { person } else { none }
}

pub fn Leg.is_driven_by(self, person: Str) -> Bool {
  claim result == (@assignment()?.person == person)

  match @status {
    :signed_in(driver) => driver == person
    :proposed(assignment) | :confirmed(assignment) => assignment.person == person
    :open | :asked(_) => false
  }
}

// Whether its driver is too busy to have that truck for `span`. A jump can take no time, and so
// overlap nothing, but it still can't share its minute with another truck's leg.
pub fn Leg.clashes_with(self, truck: Str, span: Span) -> Bool {
  @span.overlaps(span) or (@span.from == span.from and @movement.truck != truck)
}

// A gap is a leg that nobody was signed in for, whatever has been decided about it since.
pub fn Leg.is_gap(self) -> Bool { @status is not :signed_in(_) }

pub fn Leg.is_unexplained(self) -> Bool { @status is :open | :asked(_) }
