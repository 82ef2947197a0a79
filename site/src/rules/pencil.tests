// The README's rules, worked out slowly for a generated world. This shares nothing with the code
// that it checks, and tries every pair of minutes for a jump.
import ./fleet { Fleet }
import ./ledger { Ledger }
import ./legs { Leg, Miles }
import ./places { Place }
import ./worlds { Site }

data Mark { at: Int, place: Place }

fn distance(from: Place, to: Place) -> F64 {
  (a, b) = (Site.from_name(from.name), Site.from_name(to.name))
  ((a?.mile else panic("no such site")) - (b?.mile else panic("no such site"))).abs()
}

fn travel(from: Place, to: Place) -> Int {
  (distance(from, to) / 65.0 * 60.0).ceil().to_int_clamped(0, 99)
}

// Whether they were seen during a move, somewhere that the truck had the miles to pass.
pub fn was_seen_on_the_way(company: Fleet, name: Str, gap: Leg) -> Bool {
  (origin, destination) = (gap.movement.origin, gap.movement.destination)
  company.stays.any(stay => {
    is_end = stay.place == origin or stay.place == destination
    way = distance(origin, stay.place).floor() + distance(stay.place, destination).floor()
    stay.person == name
      and stay.kind == :sighting
      and gap.span.from < stay.span.from < gap.span.to
      and (is_end or (gap.timing != :unknown and way * 10.0 <= F64(gap.movement.miles().units)))
  })
}

fn other_legs(company: Fleet, name: Str, gap: Leg) -> List<Leg> {
  company.ledger.legs.filter(leg => leg != gap and leg.assignment()?.person == name)
}

fn marks(company: Fleet, name: Str, legs: [Leg]) -> List<Mark> {
  var found = List<Mark>()
  for leg in legs {
    found.push(Mark { at: leg.span.from, place: leg.movement.origin })
    found.push(Mark { at: leg.span.to, place: leg.movement.destination })
  }

  for stay in company.stays.filter(stay => stay.person == name) {
    found.push(Mark { at: stay.span.from, place: stay.place })
    found.push(Mark { at: stay.span.to, place: stay.place })
  }

  found
}

// The records of the latest minute up to `at`, and of the soonest one from it.
fn latest(all: [Mark], at: Int) -> List<Mark> {
  all.filter(mark => mark.at <= at and not all.any(it => mark.at < it.at <= at))
}

fn soonest(all: [Mark], at: Int) -> List<Mark> {
  all.filter(mark => mark.at >= at and not all.any(it => at <= it.at < mark.at))
}

fn is_enterable(gap: Leg, from: Int, to: Int) -> Bool {
  gap.movement.miles().units * 6 <= 80 * (to - from) or to - from == gap.span.to - gap.span.from
}

pub fn could_drive(company: Fleet, name: Str, gap: Leg) -> Bool {
  legs = other_legs(company, name, gap)
  all = marks(company, name, legs)
  (origin, destination) = (gap.movement.origin, gap.movement.destination)
  elsewhere = company.stays.filter(
    stay => stay.person == name
      and stay.kind == :duty
      and stay.place != origin
      and stay.place != destination
  )
  busy = legs.map(leg => leg.span) + elsewhere.map(stay => stay.span)
  other_trucks = legs.filter(leg => leg.movement.truck != gap.movement.truck)

  for from in gap.span.from..=gap.span.to {
    for to in from..=gap.span.to {
      is_whole = from == gap.span.from and to == gap.span.to
      if not (is_whole or (gap.timing == :unknown and is_enterable(gap, from, to))) { continue }
      if busy.any(span => span.from < to and from < span.to) { continue }
      if other_trucks.any(leg => leg.span.from == from) { continue }

      (last, next) = (latest(all, from), soonest(all, to))
      arrives = last.is_empty() or last.any(it => travel(it.place, origin) <= from - it.at)
      goes_on = next.is_empty() or next.any(it => travel(destination, it.place) <= it.at - to)
      passes = all.filter(it => from < it.at < to).all(it => {
        travel(origin, it.place) <= it.at - from and travel(it.place, destination) <= to - it.at
      })

      if arrives and passes and goes_on { return true }
    }
  }

  false
}

// The minute of the record that's out of reach, looking a minute further each way at a time.
pub fn disagreement_at(company: Fleet, name: Str, gap: Leg) -> Int? {
  if gap.timing == :unknown { return none }
  all = marks(
    company,
    name,
    other_legs(company, name, gap).filter(it => it.status is not :proposed(_)),
  )
  for off in 0..99 {
    (before, after) = (gap.span.from - off, gap.span.to + off)
    if all.any(it => it.at == before and travel(it.place, gap.movement.origin) > off) {
      return before
    }

    if all.any(it => it.at == after and travel(gap.movement.destination, it.place) > off) {
      return after
    }
  }

  none
}

// The gaps that someone is named for, or would be, with over three miles more than 80 mph covers.
pub fn impossible_legs(company: Fleet, name: Str, with_gap: Leg? = none) -> List<Leg> {
  company.ledger.legs.filter(leg => {
    is_theirs = leg == with_gap or (leg.is_gap() and leg.assignment()?.person == name)
    minutes = leg.movement.span.to - leg.movement.span.from
    is_theirs and leg.movement.miles().units > 30 + 800 * minutes / 60
  })
}

// A generated truck's readings are all from 500 to 700 miles.
pub fn left_behind(older: Ledger, newer: Ledger, truck: Str) -> Miles {
  was = older.legs.filter(leg => leg.movement.truck == truck)
  now = newer.legs.filter(leg => leg.movement.truck == truck)

  var tenths = 0
  for tenth in 5000..7000 {
    is_open = was.any(leg => has_tenth(leg, tenth) and leg.assignment() is none)
    is_between = not was.is_empty()
      and not now.is_empty()
      and was.all(leg => leg.movement.end_reading.units <= tenth)
      and now.all(leg => tenth < leg.movement.start_reading.units)
    if is_between or (is_open and not now.any(leg => has_tenth(leg, tenth))) { tenths += 1 }
  }

  Miles.units(tenths)
}

fn has_tenth(leg: Leg, tenth: Int) -> Bool {
  leg.movement.start_reading.units <= tenth < leg.movement.end_reading.units
}
