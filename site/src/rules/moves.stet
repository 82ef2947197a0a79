// Builds a ledger from moves, or says which line is to blame if they contradict each other.
import ./ledger { Ledger, Refusal }
import ./legs { Movement }
import ./rows { BadRecord }

// A move that's on record already has no line, so no message can give one of an earlier file.
pub type Move {
  pub readonly line: Int?,
  pub readonly movement: Movement,
  pub readonly driver: Text?,
}
  claim @movement.span.from < @movement.span.to

pub fn Move.new(line: Int, take movement: Movement, take driver: Text?) -> Move {
  proved require movement.span.from < movement.span.to

  Move { line, movement, driver }
}

pub fn Move.problem(self, message: Str) -> BadRecord {
  BadRecord { line: @line else panic("the moves on record contradict each other"), message }
}

pub fn moves_of(book: Ledger) -> List<Move> {
  claim identical(result.map(it => (it.movement, it.driver)), book.tracked())
  claim every move in result { move.line is none }

  book.legs
    .filter(leg => leg.timing == :tracked)
    .map(leg => Move { line: none, movement: leg.movement, driver: leg.signed_in() })
}

pub fn ledger_of(moves: [Move]) -> Ledger {
  claim if succeeds {
    every leg in result.legs {
      leg.status == :open
        or (leg.status is :signed_in(person) and moves.any(move => move.driver == person))
    }
  }

  claim if succeeds {
    is_permutation(result.tracked(), moves.map(it => (it.movement, it.driver)))
  }

  var book = Ledger()
  sorted = moves.sorted_by(it => (it.movement.span.from, it.movement.truck[..]))
  for at, move in sorted {
    invariant identical(book.tracked(), sorted[..at].map(it => (it.movement, it.driver)))

    book.record(move.movement, move.driver) catch refusal {
      if move.line is none { fail blame_earlier(refusal, move, sorted[..at]) }
      fail move.problem(explain(refusal, move.movement.truck))
    }
  }

  book
}

fn explain(refusal: Refusal, truck: Str) -> Text {
  match refusal {
    :in_another_truck(person, other) =>
      "{person} is already signed in to truck {other} at that time"
    :truck_still_moving => "truck {truck} hasn't finished its previous move"
    :odometer_went_back(last) => "truck {truck}'s odometer had already reached {last}"
  }
}

// The moves on record agree with each other. So if one is refused, the fault is with the added
// move before it that it ran into.
fn blame_earlier(refusal: Refusal, refused: Move, earlier: [Move]) -> BadRecord {
  movement = refused.movement
  found = if refusal is :in_another_truck(person, _) {
    earlier.last_where(it => it.driver == person and it.movement.span.overlaps(movement.span))
  } else {
    earlier.last_where(it => it.movement.truck == movement.truck)
  }

  culprit = found else panic("a move was refused for nothing")
  culprit.problem(match refusal {
    :in_another_truck(person, _) =>
      explain(:in_another_truck(person, movement.truck), movement.truck)
    :truck_still_moving => "truck {movement.truck} starts its next move before this one ends"
    :odometer_went_back(_) =>
      "truck {movement.truck}'s odometer reads only {movement.start_reading} at its next move"
  })
}
