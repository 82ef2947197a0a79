// Every mile of every truck, and who answers for it. Other files can read a Ledger but can't write
// it, so its claims hold for whatever the page does.
import ./legs { Leg, Miles, Movement, Reading, Status }
import ./places { Place }
import ./spans { Minute, Span }
import ./steps { Step, is_believable }

// A truck's first and last readings, and when and where the last one was taken.
pub data Odometer { first: Reading, last: Reading, read_at: Minute, place: Place }

pub type Ledger {
  pub readonly legs: List<Leg> = [],
  pub readonly odometers: Map<Text, Odometer> = Map(),
}
  // Nobody is ever placed in two trucks at once.
  claim every i in 0..@legs.size {
    every j in 0..@legs.size { i == j or not is_clash(@legs[i], @legs[j]) }
  }
  // A truck's legs add up to its odometer's change, and every leg has a truck.
  claim every truck, odometer in @odometers {
    @legs.sum(leg => miles_in(leg, truck)) == odometer.last - odometer.first
  }
  claim every leg in @legs { @odometers.has(leg.movement.truck) }
  // A truck's legs follow one another in time and on its odometer, so no mile is in two of them.
  claim every j in 0..@legs.size {
    every i in 0..j {
      if @legs[i].movement.truck == @legs[j].movement.truck {
        comes_before(@legs[i].movement, @legs[j].movement)
      }
    }
  }
  claim every leg in @legs {
    if @odometers.get(leg.movement.truck) is some(odometer) { is_within(leg.movement, odometer) }
  }
  claim every leg in @legs {
    leg.timing == :tracked or leg.movement.start_reading < leg.movement.end_reading
  }
  claim every leg in @legs {
    leg.timing != :tracked or leg.movement.span.from < leg.movement.span.to
  }
  // A truck's first and last readings are those of movements that were recorded.
  claim every truck, odometer in @odometers {
    @legs.any(
      leg => leg.timing == :tracked
        and leg.movement.truck == truck
        and leg.movement.start_reading == odometer.first
    )
      and @legs.any(
        leg => leg.timing == :tracked
          and leg.movement.truck == truck
          and leg.movement.end_reading == odometer.last
      )
  }
  // A leg has its movement's times, unless it's a jump that the clerk has given believable ones.
  claim every leg in @legs {
    if leg.timing == :entered {
      is_believable(leg.span, leg.movement)
    } else {
      leg.span == leg.movement.span
    }
  }
  // Miles on the road can't be passed off as a yard move.
  claim every leg in @legs {
    if leg.assignment()?.use == :yard_move {
      leg.movement.origin.is_yard
        and leg.movement.origin.name == leg.movement.destination.name
        and leg.movement.end_reading - leg.movement.start_reading <= 3.0
    }
  }
  // Nobody answers for a leg until it's known when the truck moved.
  claim every leg in @legs { leg.timing != :unknown or leg.assignment() is none }

spec fn is_clash(a: Leg, b: Leg) -> Bool {
  first = a.assignment() else return false
  second = b.assignment() else return false
  first.person == second.person and is_at_once(a, b.movement.truck, b.span)
}

// Whether a leg's driver would be in two trucks, if they also had this one for `span`. Even a jump
// that takes no time keeps them from every other truck in its minute.
pub spec fn is_at_once(leg: Leg, truck: Str, span: Span) -> Bool {
  if leg.movement.truck == truck { return leg.span.from < span.to and span.from < leg.span.to }
  max(leg.span.from, span.from) <= min(last_minute(leg.span), last_minute(span))
}

spec fn last_minute(span: Span) -> Int { max(span.from, span.to - 1) }

// A jump can take no time at all, but two legs in a row never do.
pub spec fn comes_before(first: Movement, second: Movement) -> Bool {
  first.span.to <= second.span.from
    and first.span.from < second.span.to
    and first.end_reading <= second.start_reading
}

spec fn is_within(movement: Movement, odometer: Odometer) -> Bool {
  movement.span.from < odometer.read_at
    and movement.span.to <= odometer.read_at
    and odometer.first <= movement.start_reading
    and movement.end_reading <= odometer.last
}

pub spec fn miles_in(leg: Leg, truck: Str) -> Miles {
  if leg.movement.truck == truck {
    leg.movement.end_reading - leg.movement.start_reading
  } else {
    0
  }
}

pub type Refusal =
  | in_another_truck(person: Text, truck: Text)
  | truck_still_moving
  | odometer_went_back(last: Reading)

pub fn Ledger.new() -> Ledger { Ledger {} }

// The movements that were recorded, each with whoever was signed in for it.
pub spec fn Ledger.tracked(self) -> [(Movement, Text?)] {
  @legs.filter(leg => leg.timing == :tracked).map(leg => {
    (leg.movement, if leg.status is :signed_in(person) { some(person) } else { none })
  })
}

// The leg that stops this person having that truck for `span`, if there is one.
pub fn Ledger.clash(self, person: Str, truck: Str, span: Span) -> Leg? {
  @legs.first_where(leg => leg.clashes_with(truck, span) and leg.is_driven_by(person))
}

// Adds a truck's next movement. If the odometer has gone up since the last one, the miles in
// between become a gap of their own.
pub fn Ledger.record(edit self, movement: Movement, driver: Text?) {
  proved require movement.span.from < movement.span.to
  claim if fails { identical(self, old self) }
  claim if succeeds { @odometers.get(movement.truck)?.last == movement.end_reading }
  claim if succeeds {
    @odometers.get(movement.truck)?.first
      == ((old @odometers).get(movement.truck)?.first else movement.start_reading)
  }

  // The movement is kept as it was given, and nobody is named for any other miles.
  claim if succeeds {
    identical(@tracked(), (old self).tracked() + [(movement, driver)])
  }

  claim every leg in @legs {
    leg.status == :open
      or (old @legs).any(it => identical(it, leg))
      or (driver is some(person) and leg.status == :signed_in(person))
  }

  // Only a contradiction is refused.
  spec is_busy = driver is some(person)
    and (old @legs).any(
      leg => leg.is_driven_by(person) and is_at_once(leg, movement.truck, movement.span)
    )
  spec goes_back = (old @odometers).get(movement.truck) is some(odometer)
    and (movement.span.from < odometer.read_at or movement.start_reading < odometer.last)
  claim fails == (is_busy or goes_back)

  if driver is some(person) and @clash(person, movement.truck, movement.span) is some(other) {
    fail Refusal.in_another_truck(person, other.movement.truck)
  }

  var first = movement.start_reading
  if @odometers.get(movement.truck) is some(odometer) {
    if movement.span.from < odometer.read_at { fail Refusal.truck_still_moving }
    if movement.start_reading < odometer.last { fail Refusal.odometer_went_back(odometer.last) }
    if movement.start_reading > odometer.last { @legs.push(jump(odometer, movement)) }
    first = odometer.first
  }

  status: Status = if driver is some(person) { :signed_in(person) } else { :open }
  @legs.push(Leg { movement, span: movement.span, timing: :tracked, status })
  @odometers[movement.truck] = Odometer {
    first,
    last: movement.end_reading,
    read_at: movement.span.to,
    place: movement.destination,
  }
}

// The miles that went by between a truck's last reading and its next movement.
fn jump(odometer: Odometer, next: Movement) -> Leg {
  span = Span { from: odometer.read_at, to: next.span.from }
  movement = Movement {
    truck: next.truck,
    span,
    origin: odometer.place,
    destination: next.origin,
    start_reading: odometer.last,
    end_reading: next.start_reading,
  }

  Leg { movement, span, timing: :unknown, status: :open }
}

// Takes a step on the leg at `index`.
pub fn Ledger.apply(edit self, index: Size, step: Step) {
  require index < @legs.size
  claim if fails { identical(self, old self) }
  claim identical(@odometers, old @odometers) and @legs.size == old @legs.size
  claim every i in 0..@legs.size { i == index or identical(@legs[i], old @legs[i]) }
  claim if succeeds and step is :propose(assignment) {
    @legs[index].status == :proposed(assignment)
  }

  // No step rewrites the records, or confirms anything but what was proposed.
  spec gap = old @legs[index]
  claim identical(@legs[index].movement, gap.movement)
  claim identical(@tracked(), (old self).tracked())
  claim if gap.status is :signed_in(_) { fails }
  claim if succeeds and @legs[index].status is :confirmed(made) { gap.status == :proposed(made) }

  // Nobody is left named for miles by a dispute, or by any step but their proposal or confirmation.
  claim if succeeds and @legs[index].assignment() is some(made) {
    step == :propose(made) or (step == :confirm(made) and @legs[index].status == :confirmed(made))
  }

  // A jump takes any believable times until someone is named for it, and no other leg takes any.
  claim if step is :enter_times(span) {
    succeeds
      == (gap.timing != :tracked and gap.is_unexplained() and is_believable(span, gap.movement))
  }

  claim if succeeds {
    @legs[index].span == if step is :enter_times(span) { span } else { gap.span }
  }

  // Being in another truck is the only thing that stops someone being proposed as a driver, or
  // for a short move in one yard.
  spec fits_yard = gap.movement.origin.is_yard
    and gap.movement.origin.name == gap.movement.destination.name
    and gap.movement.end_reading - gap.movement.start_reading <= 3.0
  claim if step is :propose(assignment) {
    succeeds
      == (gap.is_unexplained()
        and gap.timing != :unknown
        and (assignment.use == :driving or fits_yard)
        and not (old @legs).any(
          leg => leg.is_driven_by(assignment.person)
            and is_at_once(leg, gap.movement.truck, gap.span)
        ))
  }

  changed = steps.after_step(@legs[index], step)
  if step is :propose(assignment)
      and @clash(assignment.person, changed.movement.truck, changed.span) is some(other) {
    fail Refusal.in_another_truck(assignment.person, other.movement.truck)
  }

  @legs[index] = changed
}

// Two legs that one person can't both have driven.
pub data TwoTrucks { one: Leg, other: Leg }

// Signs `to` in for every move that `from` was signed in for.
pub fn Ledger.rename(edit self, from: Str, to: Str) {
  require from != to
  claim if fails { identical(self, old self) }
  claim identical(@odometers, old @odometers) and @legs.size == old @legs.size

  // Nothing about a leg changes but that name.
  claim every i, leg in old @legs {
    if succeeds and leg.status == :signed_in(from) {
      identical(@legs[i], Leg { ..leg, status: :signed_in(to) })
    } else {
      identical(@legs[i], leg)
    }
  }

  // It's refused just if it would put `to` in two trucks.
  claim fails == (old @legs).any(
    one => one.status == :signed_in(from)
      and (old @legs).any(
        other => other.is_driven_by(to) and is_at_once(other, one.movement.truck, one.span)
      )
  )

  for leg in @legs {
    if leg.signed_in() == from and @clash(to, leg.movement.truck, leg.span) is some(other) {
      fail TwoTrucks { one: leg, other }
    }
  }

  @legs = @legs.map(leg => if leg.signed_in() == from {
    Leg { ..leg, status: :signed_in(to) }
  } else {
    leg
  })
}
