import ./helpers { span, trip }
import ./legs { Assignment, Message }

test "each leg's miles go to its own truck and share" {
  var book = Ledger()
  book.record(trip("A", span(0, 10), 100, 101), "Ann")
  book.record(trip("A", span(10, 20), 101, 103), none)
  book.record(trip("A", span(20, 30), 103, 107), none)
  book.record(trip("A", span(50, 60), 115, 131), none)
  book.record(trip("B", span(0, 60), 500, 532), none)

  bo = Assignment { person: "Bo", use: :driving }
  book.apply(1, :propose(bo))
  book.apply(1, :confirm(bo))
  book.apply(2, :propose(bo))
  book.apply(4, :ask(Message { person: "Bo", text: "Who?" }))

  expect for_truck(book, "A") == Tally { signed_in: 1, confirmed: 2, proposed: 4, unexplained: 24 }
  expect for_fleet(book) == Tally { signed_in: 1, confirmed: 2, proposed: 4, unexplained: 56 }
  expect odometer_change(book) == 63
}

expect for_fleet(Ledger()) == Tally {}
