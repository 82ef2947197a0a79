// A company's people and what's on record about each of them.
import ./ledger { Ledger }
import ./legs { Leg }
import ./places { Place }
import ./spans { Span }

pub type Role = driver | mechanic
pub data Person { key name: Text, role: Role }

// Time on the clock counts as work. A sighting, such as a gate badge, only says where someone was.
pub type StayKind = duty | sighting
pub data Stay { person: Text, kind: StayKind, place: Place, span: Span }

// Two rows are of one stay just if they agree in all of this.
pub fn Stay.key(self) -> (Text, StayKind, Text, Span) { (@person, @kind, @place.name, @span) }

pub spec fn has_stay(stays: [Stay], stay: Stay) -> Bool { stays.any(it => it.key() == stay.key()) }

pub fn each_stay_once(stays: [Stay]) -> List<Stay> {
  claim every stay in stays { has_stay(result, stay) }
  claim every stay in result { has_stay(stays, stay) }
  claim result.all_distinct(stay => stay.key())

  Map.of(stays, stay => (stay.key(), stay)).values()
}

// This order doesn't depend on that of the rows, or of the files.
pub fn in_order(stays: [Stay]) -> List<Stay> {
  stays.sorted_by(it => (it.span.from, it.span.to, it.person[..], it.place.name[..]))
}

pub data Fleet { people: List<Person>, places: List<Place>, stays: List<Stay>, ledger: Ledger }

pub spec fn Fleet.lists_every_driver(self) -> Bool {
  every leg in @ledger.legs {
    if leg.assignment() is some(made) { @people.any(person => person.name == made.person) }
  }
}

// One person's part of the records, including the gaps that they have been assigned.
pub data Diary { person: Person, legs: List<Leg>, stays: List<Stay> }

pub fn Fleet.diary(self, person: Person) -> Diary {
  claim every leg in @ledger.legs {
    if leg.is_driven_by(person.name) { result.legs.any(it => identical(it, leg)) }
  }

  // Nothing of theirs is left out, and nobody else's records get in.
  claim result.person == person
  claim every leg in result.legs { leg.assignment()?.person == person.name }
  claim identical(result.stays, @stays.filter(stay => stay.person == person.name))

  Diary {
    person,
    legs: @ledger.legs.filter(leg => leg.is_driven_by(person.name)),
    stays: @stays.filter(stay => stay.person == person.name),
  }
}

pub fn Fleet.diaries(self) -> List<Diary> {
  claim result.size == @people.size
  claim every i, person in @people { identical(result[i], @diary(person)) }
  claim if @lists_every_driver() {
    are_driven_legs(result.flat_map(diary => diary.legs), @ledger)
  }

  @people.map(person => @diary(person))
}

// Whether these are all from the ledger, and leave out none that someone is named for.
pub spec fn are_driven_legs(legs: [Leg], book: Ledger) -> Bool {
  legs.all(leg => book.legs.any(it => identical(it, leg)))
    and book.legs.all(leg => leg.assignment() is none or legs.any(it => identical(it, leg)))
}

// A gap is judged as if it hadn't been assigned yet, or it would be evidence for itself.
pub fn Diary.without(self, gap: Leg) -> Diary {
  claim result.person == @person and identical(result.stays, @stays)
  claim identical(
    result.legs,
    @legs.filter(
      leg => leg.movement.truck != gap.movement.truck or leg.movement.span != gap.movement.span
    ),
  )

  Diary { ..self, legs: @legs.filter(leg => not leg.movement.is_same(gap.movement)) }
}

// A proposal is only the clerk's guess, and not a record.
pub fn Diary.on_record(self) -> Diary {
  Diary { ..self, legs: @legs.filter(leg => leg.status is not :proposed(_)) }
}

// From the first minute on record to the last.
pub fn Fleet.period(self) -> Span? {
  spans.extent(@ledger.legs.map(leg => leg.span) + @stays.map(stay => stay.span))
}
