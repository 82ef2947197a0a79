// Adds up the ledger's miles by who answers for them.
import ./ledger { Ledger, Odometer, miles_in }
import ./legs { Leg, Miles, Movement, Status }

pub table Share | label: Str {
  signed_in     | "Signed in"
  confirmed     | "Confirmed"
  proposed      | "Proposed"
  unexplained   | "Unexplained"
}

// Asking about miles doesn't explain them.
pub table share_of(status: Status) -> Share {
  :signed_in(_)      => :signed_in
  :confirmed(_)      => :confirmed
  :proposed(_)       => :proposed
  :open or :asked(_) => :unexplained
}

pub data Tally {
  signed_in: Miles = 0,
  confirmed: Miles = 0,
  proposed: Miles = 0,
  unexplained: Miles = 0,
}

pub fn Tally.assigned(self) -> Miles { @signed_in + @confirmed + @proposed }

pub fn Tally.miles(self, share: Share) -> Miles {
  match share {
    :signed_in => @signed_in
    :confirmed => @confirmed
    :proposed => @proposed
    :unexplained => @unexplained
  }
}

pub fn for_truck(book: Ledger, truck: Str) -> Tally {
  // Assigned and unexplained miles add up to the odometer's change.
  claim if book.odometers.get(truck) is some(odometer) {
    result.assigned() + result.unexplained == odometer.last - odometer.first
  }

  // A mile is never counted as assigned unless someone is named for it.
  claim result.unexplained
    == book.legs.sum(leg => if leg.assignment() is none { miles_in(leg, truck) } else { 0 })

  // Nor is a mile counted as confirmed, or as signed in for, on the clerk's word alone.
  claim result.proposed
    == book.legs.sum(leg => if leg.status is :proposed(_) { miles_in(leg, truck) } else { 0 })

  var tally = Tally {}
  for at, leg in book.legs {
    invariant tally.assigned() + tally.unexplained == book.legs[..at].sum(it => miles_in(it, truck))

    if leg.movement.truck != truck { continue }
    miles = leg.movement.miles()
    match share_of(leg.status) {
      :signed_in => tally.signed_in += miles
      :confirmed => tally.confirmed += miles
      :proposed => tally.proposed += miles
      :unexplained => tally.unexplained += miles
    }
  }

  tally
}

pub fn for_fleet(book: Ledger) -> Tally {
  claim result.assigned() + result.unexplained == odometer_change(book)

  var total = Tally {}
  spec odometers = book.odometers.values()
  for at, truck in book.odometers.keys() {
    invariant total.assigned() + total.unexplained == odometers[..at].sum(it => it.last - it.first)

    tally = for_truck(book, truck)
    total.signed_in += tally.signed_in
    total.confirmed += tally.confirmed
    total.proposed += tally.proposed
    total.unexplained += tally.unexplained
  }

  total
}

// This goes by the readings alone, so the page can set it beside the tally as a check.
pub fn odometer_change(book: Ledger) -> Miles {
  book.odometers.values().sum(odometer => odometer.last - odometer.first)
}

pub data TruckMiles { truck: Text, miles: Miles }

// Each truck that has miles which nobody would account for, if a newer file replaced the older.
pub fn left_behind(older: Ledger, newer: Ledger) -> List<TruckMiles> {
  claim every truck, _ in older.odometers {
    result.any(it => it.truck == truck) == leaves_a_mile(older, newer, truck)
  }

  older.odometers.keys()
    .map(truck => TruckMiles { truck, miles: miles_left(older, newer, truck) })
    .filter(it => it.miles > 0)
    .sorted_by(it => it.truck[..])
}

fn miles_left(older: Ledger, newer: Ledger, truck: Str) -> Miles {
  require older.odometers.has(truck)
  claim (result > 0) == leaves_a_mile(older, newer, truck)

  open = older.legs.filter(leg => leg.is_unexplained() and leg.movement.truck == truck)
  next = newer.odometers.get(truck) else return open.sum(leg => leg.movement.miles())
  between = max(0, next.first - older.odometers[truck].last)
  between + open.sum(leg => miles_outside(leg.movement, next))
}

fn miles_outside(movement: Movement, odometer: Odometer) -> Miles {
  shared = min(movement.end_reading, odometer.last) - max(movement.start_reading, odometer.first)
  movement.miles() - max(0, shared)
}

// Whether a newer file lacks some of a truck's unexplained miles, or starts above its last reading.
pub spec fn leaves_a_mile(older: Ledger, newer: Ledger, truck: Str) -> Bool {
  open = older.legs.filter(leg => leg.assignment() is none and miles_in(leg, truck) > 0)
  next = newer.odometers.get(truck) else return not open.is_empty()
  (older.odometers.get(truck) is some(odometer) and odometer.last < next.first)
    or open.any(
      leg => leg.movement.start_reading < next.first or next.last < leg.movement.end_reading
    )
}
