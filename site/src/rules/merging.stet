// Joins an added file to the records, as if one file had held them all.
import ./fleet { Fleet, Person, Stay, each_stay_once, has_stay, in_order }
import ./ledger { Ledger }
import ./legs { MoveKey, Movement }
import ./moves { Move, ledger_of, moves_of }
import ./places { Place }
import ./spans { Span }

// What a file that's being added says, including what's on record already.
pub data Batch { people: List<Person>, places: List<Place>, stays: List<Stay>, moves: List<Move> }
  where moves.all(move => move.line is not none)

pub fn Batch.period(self) -> Span? {
  spans.extent(@moves.map(move => move.movement.span) + @stays.map(stay => stay.span))
}

// `added` and `repeats` count the file's moves, duty and sightings. A person or a place is news
// too.
pub data Merged { company: Fleet, added: Int, repeats: Int, has_news: Bool }

// The result has no decisions, which are the journal's to replay. This fails if the file
// contradicts the records.
pub fn merge(older: Fleet, batch: Batch) -> Merged {
  // No move is lost, and neither is its name, whichever file had it.
  claim if succeeds {
    every (movement, driver) in older.ledger.tracked() {
      has_move(result.company.ledger, movement, driver)
    }
  }

  claim if succeeds {
    every move in batch.moves { has_move(result.company.ledger, move.movement, move.driver) }
  }

  // None is made up, or there twice.
  claim if succeeds {
    every it in result.company.ledger.tracked() {
      older.ledger.tracked().any(known => identical(known, it))
        or batch.moves.any(move => identical((move.movement, move.driver), it))
    }
  }

  claim if succeeds {
    result.company.ledger.legs.all_distinct(leg => leg.movement.key())
  }

  // The same goes for duty and sightings.
  claim if succeeds {
    every stay in older.stays + batch.stays { has_stay(result.company.stays, stay) }
  }

  claim if succeeds {
    every stay in result.company.stays { has_stay(older.stays + batch.stays, stay) }
  }

  claim if succeeds { result.company.stays.all_distinct(stay => stay.key()) }

  // A file is never passed over while it has a record, or a move's name, that's new.
  claim if succeeds and not result.has_news {
    batch.moves.all(move => has_move(older.ledger, move.movement, move.driver))
      and batch.stays.all(stay => has_stay(older.stays, stay))
  }

  moves = each_move_once(moves_of(older.ledger) + batch.moves)
  stays = each_stay_once(older.stays + batch.stays)
  people = Map.of(older.people + batch.people, person => (person.name, person)).values()
  places = Map.of(older.places + batch.places, place => (place.name, place)).values()

  added = moves.count(move => move.line is not none) + count_new(stays, older.stays)
  Merged {
    company: Fleet { people, places, stays: in_order(stays), ledger: ledger_of(moves) },
    added,
    repeats: batch.moves.size + batch.stays.size - added,
    has_news: added > 0 or people.size > older.people.size or places.size > older.places.size,
  }
}

// An add leaves no mile behind: each truck's readings take in those of both sets of records.
pub proof fn keeps_every_mile(older: Fleet, batch: Batch) {
  require merge(older, batch) succeeds

  spec book = merge(older, batch).company.ledger

  claim every truck, odometer in older.ledger.odometers {
    book.odometers.get(truck) is some(now)
      and now.first <= odometer.first
      and odometer.last <= now.last
  }

  claim every move in batch.moves { has_miles(book, move.movement) }

  prove every move in batch.moves { has_miles(book, move.movement) } by {
    move_has_miles(book, move.movement, move.driver)
  }

  prove every (movement, driver) in older.ledger.tracked() { has_miles(book, movement) } by {
    move_has_miles(book, movement, driver)
  }
}

proof fn move_has_miles(book: Ledger, movement: Movement, driver: Text?) {
  require has_move(book, movement, driver)
  claim has_miles(book, movement)
}

spec fn has_miles(book: Ledger, movement: Movement) -> Bool {
  book.odometers.get(movement.truck) is some(odometer)
    and odometer.first <= movement.start_reading
    and movement.end_reading <= odometer.last
}

// A move with no name is there if it has since been given one.
spec fn has_move(book: Ledger, movement: Movement, driver: Text?) -> Bool {
  book.tracked()
    .any(((it, name)) => it.key() == movement.key() and (driver is none or name == driver))
}

// The first row of each move stands, unless a later one brings its missing name.
fn each_move_once(moves: [Move]) -> List<Move> {
  claim if succeeds {
    every move in moves {
      result.any(
        it => it.movement.key() == move.movement.key()
          and (move.driver is none or it.driver == move.driver)
      )
    }
  }

  claim if succeeds {
    every it in result { moves.any(move => identical(move, it)) }
  }

  var found = Map<MoveKey, Move>()
  for at, move in moves {
    invariant every key, it in found {
      it.movement.key() == key and moves.any(other => identical(other, it))
    }

    invariant every done in moves[..at] {
      found.get(done.movement.key()) is some(it)
        and (done.driver is none or it.driver == done.driver)
    }

    if found.get(move.movement.key()) is some(known) {
      if move.driver is none or move.driver == known.driver { continue }
      if known.driver is some(name) {
        fail move.problem("this move is already on record as {name}'s")
      }
    }

    found[move.movement.key()] = move
  }

  found.values()
}

fn count_new(stays: [Stay], on_record: [Stay]) -> Size {
  claim (result == 0) == stays.all(stay => has_stay(on_record, stay))

  known = Set.of(on_record.map(stay => stay.key()))
  stays.count(stay => not known.has(stay.key()))
}
