part of evidence

// A truck's legs follow one another, so the nearest in the ledger is also the nearest in time.
proof fn last_is_nearest(book: Ledger, all_legs: [Leg], at: Size, suspect: Suspect) {
  require at < book.legs.size, are_driven_legs(all_legs, book)

  spec gap = book.legs[at]

  require has_due_clue(suspect, :earlier, all_legs, gap)

  claim has_clue_for(
    suspect,
    :drove_it_before,
    book.legs[..at].last_where(leg => is_on_record(leg, gap)),
  )

  if book.legs[..at].last_where(leg => is_on_record(leg, gap)) is some(last) {
    prove is_nearest(last, :earlier, all_legs, gap)
    prove all_legs.any(leg => identical(leg, last))
  } else {
    prove not all_legs.any(leg => is_known(leg, :earlier, gap))
  }
}

proof fn next_is_nearest(book: Ledger, all_legs: [Leg], at: Size, suspect: Suspect) {
  require at < book.legs.size, are_driven_legs(all_legs, book)

  spec gap = book.legs[at]

  require has_due_clue(suspect, :later, all_legs, gap)

  claim has_clue_for(
    suspect,
    :drove_it_next,
    book.legs[at + 1..].first_where(leg => is_on_record(leg, gap)),
  )

  if book.legs[at + 1..].first_where(leg => is_on_record(leg, gap)) is some(next) {
    prove is_nearest(next, :later, all_legs, gap)
    prove all_legs.any(leg => identical(leg, next))
  } else {
    prove not all_legs.any(leg => is_known(leg, :later, gap))
  }
}
