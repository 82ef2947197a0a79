// Joins an added file to the records, as if one file had held them all.
import ./fleet { Fleet, Stay }
import ./ledger { Ledger }
import ./legs { MoveKey }
import ./records { Batch, Move }

// `added` and `repeats` count the file's moves, duty and sightings. A person or a place is news
// too.
pub data Merged { company: Fleet, added: Int, repeats: Int, has_news: Bool }

// The result has no decisions, which are the journal's to replay. This fails if the file
// contradicts the records.
pub fn merge(older: Fleet, batch: Batch) -> Merged {
  moves = each_move_once(moves_of(older.ledger) + batch.moves)
  stays = each_stay_once(older.stays + batch.stays)
  people = Map.of(older.people + batch.people, person => (person.name, person)).values()
  places = Map.of(older.places + batch.places, place => (place.name, place)).values()

  added = moves.count(move => move.line is not none) + stays.size - each_stay_once(older.stays).size
  Merged {
    company: Fleet {
      people,
      places,
      stays: records.in_order(stays),
      ledger: records.ledger_of(moves),
    },
    added,
    repeats: batch.moves.size + batch.stays.size - added,
    has_news: added > 0 or people.size > older.people.size or places.size > older.places.size,
  }
}

fn moves_of(book: Ledger) -> List<Move> {
  book.legs
    .filter(leg => leg.timing == :tracked)
    .map(leg => Move { line: none, movement: leg.movement, driver: leg.signed_in() })
}

// The first row of each move stands, unless a later one brings its missing name.
fn each_move_once(moves: [Move]) -> List<Move> {
  var found = Map<MoveKey, Move>()
  for move in moves {
    if found.get(move.movement.key()) is some(known) {
      if move.driver is none or move.driver == known.driver { continue }
      if known.driver is some(name) {
        fail move.problem("this move is already on record as {name}'s")
      }
    }

    found[move.movement.key()] = move
  }

  found.values()
}

fn each_stay_once(stays: [Stay]) -> List<Stay> {
  Map.of(stays, stay => (stay.key(), stay)).values()
}
