// Gives a person another name, or makes them one with the person who has it.
import unicode
import ./fleet { Fleet, Person, Stay }
import ./merging
import ./records
import ./writing

// `joins` is whether someone else is called `to` already.
pub data Renaming { from: Text, to: Text, joins: Bool } where from != to

pub type Obstacle = stranger | empty_name | same_name | too_large

// What the clerk means by typing this as a person's name.
pub fn plan(people: [Person], person: Str, typed: Str) -> Renaming {
  if not people.any(it => it.name == person) { fail Obstacle.stranger }
  name = unicode.trim(typed)
  if name.is_blank() { fail Obstacle.empty_name }
  if name == person { fail Obstacle.same_name }

  // Work that an earlier version saved may have two of these.
  key = unicode.name_key(name)
  namesakes = people.filter(it => it.name != person and unicode.name_key(it.name) == key)
  other = namesakes.first_where(it => it.name == name) else namesakes.first()
  Renaming { from: person, to: other?.name else name, joins: other is not none }
}

pub fn Renaming.name(self, person: Str) -> Text {
  if person == @from { @to } else { person }
}

// `older` has no decisions, which are the journal's to replay. This fails if the two people were
// in two trucks at once.
pub fn Renaming.fleet(self, older: Fleet) -> Fleet {
  people = older.people
    .filter(person => not @joins or person.name != @from)
    .map(person => Person { ..person, name: @name(person.name) })
  stays = older.stays.map(stay => Stay { ..stay, person: @name(stay.person) })
  var book = older.ledger
  book.rename(@from, @to)
  Fleet {
    people,
    places: older.places,
    stays: records.in_order(merging.each_stay_once(stays)),
    ledger: book,
  }
}

// The renamed records, and the file that holds them.
pub fn Renaming.rewrite(self, older: Fleet, most_bytes: Int) -> (Fleet, Text) {
  // A huge name on thousands of rows would fill the memory before its file could be measured.
  rows = older.ledger.legs.count(leg => leg.is_driven_by(@from))
    + Set.of(older.stays.filter(stay => stay.person == @from).map(stay => stay.key())).size
  if rows * @to.size > most_bytes { fail Obstacle.too_large }

  newer = @fleet(older)
  text = writing.text_of(newer)
  if text.size > most_bytes { fail Obstacle.too_large }
  (newer, text)
}
