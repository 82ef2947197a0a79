import ./helpers { farm, span, trip, yard }
import ./legs { Assignment, Message }
import ./steps { Dispute, Objection }

test "an odometer that jumps between two movements leaves a gap with no times" {
  var ledger = Ledger()
  ledger.record(trip("A", span(0, 70), 100, 170, destination: farm), "Ann")
  ledger.record(trip("A", span(300, 310), 241.5, 243), "Ann")
  expect ledger.legs.size == 3
  expect ledger.legs[1].movement == trip("A", span(70, 300), 170, 241.5, farm, yard)
  expect ledger.legs[1].timing == :unknown and ledger.legs[1].status == :open
}

test "records that contradict each other are refused" {
  var ledger = Ledger()
  ledger.record(trip("A", span(0, 60), 100, 150), "Ann")
  expect ledger.record(trip("B", span(59, 90), 0, 9), "Ann") fails :in_another_truck("Ann", "A")
  expect ledger.record(trip("A", span(59, 90), 150, 159), none) fails :truck_still_moving
  expect ledger.record(trip("A", span(60, 90), 149.9, 159), none) fails :odometer_went_back(150)

  // Ann can take another truck in the minute that she leaves the first.
  ledger.record(trip("B", span(60, 90), 0, 9), "Ann")
  expect ledger.legs.size == 2
}

const ann_driving = Assignment { person: "Ann", use: :driving }

// Two trucks move at the same time with nobody signed in.
fn two_gaps() -> Ledger {
  var ledger = Ledger()
  ledger.record(trip("A", span(0, 60), 100, 103), none)
  ledger.record(trip("B", span(30, 90), 200, 203.1), none)
  ledger
}

test "a proposal holds its driver until it's disputed or reopened" (undoing: Bool) {
  var ledger = two_gaps()
  ledger.apply(0, :propose(ann_driving))
  expect ledger.apply(1, :propose(ann_driving)) fails Refusal.in_another_truck("Ann", "A")
  ledger.apply(0, if undoing { :reopen } else { :dispute(Dispute { person: "Ann", reason: "No" }) })
  ledger.apply(1, :propose(ann_driving))
  expect ledger.legs.map(leg => leg.status) == [:open, :proposed(ann_driving)]
}

test "only the person who was named can confirm, dispute or answer, and only once" {
  var ledger = two_gaps()
  expect ledger.apply(0, :confirm(ann_driving)) fails Objection.out_of_turn
  ledger.apply(0, :propose(ann_driving))
  expect ledger.apply(0, :confirm(Assignment {
    person: "Bo",
    use: :driving,
  })) fails Objection.out_of_turn

  expect ledger.apply(0, :dispute(Dispute {
    person: "Bo",
    reason: "No",
  })) fails Objection.out_of_turn

  ledger.apply(0, :confirm(ann_driving))
  expect ledger.apply(0, :confirm(ann_driving)) fails Objection.out_of_turn

  ledger.apply(1, :ask(Message { person: "Bo", text: "Who?" }))
  expect ledger.apply(1, :answer(Message { person: "Ann", text: "Me" })) fails Objection.out_of_turn

  ledger.apply(1, :answer(Message { person: "Bo", text: "Me" }))
  expect ledger.legs.map(leg => leg.status) == [:confirmed(ann_driving), :open]
}

test "a yard move is at most three miles" {
  var ledger = two_gaps()
  in_yard = Assignment { person: "Bo", use: :yard_move }
  expect ledger.apply(1, :propose(in_yard)) fails Objection.not_a_yard_move
  ledger.apply(0, :propose(in_yard))
}

test "a jump can be assigned once it has believable times" {
  var ledger = Ledger()
  ledger.record(trip("A", span(0, 60), 100, 150), "Bo")
  ledger.record(trip("A", span(300, 360), 190, 200), "Bo")
  expect ledger.apply(1, :propose(ann_driving)) fails Objection.needs_times
  expect ledger.apply(1, :enter_times(span(59, 200))) fails Objection.outside_readings
  expect ledger.apply(1, :enter_times(span(200, 301))) fails Objection.outside_readings
  expect ledger.apply(1, :enter_times(span(100, 129))) fails Objection.too_fast
  ledger.apply(1, :enter_times(span(100, 130)))
  ledger.apply(1, :propose(ann_driving))
  expect ledger.legs[1].span == span(100, 130)
  expect ledger.apply(1, :enter_times(span(100, 200))) fails Objection.out_of_turn
}

test "a jump that's too fast for any times can still have the whole interval" {
  var ledger = Ledger()
  ledger.record(trip("A", span(0, 60), 100, 150), "Bo")
  ledger.record(trip("A", span(60, 90), 150.2, 160), "Bo")
  ledger.apply(1, :enter_times(span(60, 60)))
  ledger.apply(1, :propose(Assignment { person: "Bo", use: :driving }))
}

test "nobody can have two trucks' jumps in the same minute" {
  var ledger = Ledger()
  for truck in ["A", "B"] {
    ledger.record(trip(truck, span(0, 60), 100, 150), none)
    ledger.record(trip(truck, span(60, 90), 150.2, 160), none)
  }

  for index in [1, 4] { ledger.apply(index, :enter_times(span(60, 60))) }
  ledger.apply(1, :propose(ann_driving))
  expect ledger.apply(4, :propose(ann_driving)) fails Refusal.in_another_truck("Ann", "A")
}

test "a short move isn't a yard move unless it starts and ends in the same yard" {
  var ledger = Ledger()
  ledger.record(trip("A", span(0, 5), 0, 1, yard, farm), none)
  ledger.record(trip("A", span(5, 9), 1, 2, farm, farm), none)
  for index in 0..2 {
    expect ledger.apply(index, :propose(Assignment {
      person: "Bo",
      use: :yard_move,
    })) fails Objection.not_a_yard_move
  }
}
