import ./helpers { farm, span, trip, yard }

test "an odometer that jumps between two movements leaves a gap with no times" {
  var ledger = Ledger()
  ledger.record(trip("A", span(0, 70), 100, 170, destination: farm), "Ann")
  ledger.record(trip("A", span(300, 310), 241.5, 243), "Ann")
  expect ledger.legs.size == 3
  expect ledger.legs[1].movement == trip("A", span(70, 300), 170, 241.5, farm, yard)
  expect ledger.legs[1].timing == :unknown and ledger.legs[1].status == :open
}

test "records that contradict each other are refused" {
  var ledger = Ledger()
  ledger.record(trip("A", span(0, 60), 100, 150), "Ann")
  expect ledger.record(trip("B", span(59, 90), 0, 9), "Ann") fails :in_another_truck("Ann", "A")
  expect ledger.record(trip("A", span(59, 90), 150, 159), none) fails :truck_still_moving
  expect ledger.record(trip("A", span(60, 90), 149.9, 159), none) fails :odometer_went_back(150)

  // Ann can take another truck in the minute that she leaves the first.
  ledger.record(trip("B", span(60, 90), 0, 9), "Ann")
  expect ledger.legs.size == 2
}
