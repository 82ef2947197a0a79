// Ranks the people who could have driven a gap. Nothing here can see the company's limits or
// anyone's totals, so the likeliest driver comes first however far over a limit they would be.
import ./fleet { Diary, Fleet, Person, Stay, are_driven_legs }
import ./ledger { Ledger, is_at_once }
import ./legs { Leg }
import ./places { Place }
import ./spans { hour }
import ./steps
import ./whereabouts { Alibi, Fix, Trail, alibi, could_drive, fixes_of, is_an_end, is_trail, trail }

part proofs/evidence

pub type Recency = within_an_hour | within_four_hours | within_sixteen_hours

pub type Clue =
  | on_duty_there(Place)
  | on_duty_at_one_end(Place)
  | on_duty_meanwhile(Place)
  | seen_on_the_way(Fix)
  | there_before(Fix, Recency)
  | there_after(Fix, Recency)
  | drove_it_before
  | drove_it_next

pub fn Clue.points(self) -> Int {
  match self {
    :on_duty_there(_) => 40
    :on_duty_at_one_end(_) | :on_duty_meanwhile(_) => 20
    :seen_on_the_way(_) => 30
    :there_before(_, recency) | :there_after(_, recency) => points_for(recency)
    :drove_it_before | :drove_it_next => 10
  }
}

table points_for(recency: Recency) -> Int {
  :within_an_hour       => 30
  :within_four_hours    => 20
  :within_sixteen_hours => 10
}

// Someone who has an alibi isn't a candidate, whatever their clues.
pub data Suspect { person: Person, trail: Trail, clues: List<Clue>, alibi: Alibi? }

pub fn Suspect.points(self) -> Int { @clues.sum(clue => clue.points()) }

pub data Lineup { candidates: List<Suspect>, ruled_out: List<Suspect> }

pub fn lineup(diaries: [Diary], gap: Leg) -> Lineup {
  // The order goes by points, then by name, and by nothing else.
  claim every j in 0..result.candidates.size {
    every i in 0..j { may_lead(result.candidates[i], result.candidates[j]) }
  }

  // Only an alibi rules someone out, and nobody is listed twice.
  claim every it in result.candidates { it.alibi is none }
  claim every it in result.ruled_out { it.alibi is not none }
  claim result.candidates.size + result.ruled_out.size == diaries.size

  // Each person is judged by the rules of reach and evidence.
  claim every it in result.candidates {
    diaries.any(diary => is_judged(it, diary.without(gap), gap))
  }

  claim every it in result.ruled_out {
    diaries.any(diary => is_judged(it, diary.without(gap), gap))
  }

  // The truck's last and next drivers get their clues once each, and nobody else gets them.
  spec all_legs = diaries.flat_map(diary => diary.legs)
  claim every it in result.candidates {
    has_due_clue(it, :earlier, all_legs, gap) and has_due_clue(it, :later, all_legs, gap)
  }

  claim every diary in diaries {
    result.candidates.any(it => it.person == diary.person)
      or result.ruled_out.any(it => it.person == diary.person and it.alibi is not none)
  }

  by_name = diaries.sorted_by(diary => diary.person.name[..])
  drivers = drivers_around(diaries.flat_map(diary => diary.legs), gap)
  everyone = by_name.map(diary => examine(diary.without(gap), gap, drivers))
  prove every it in everyone { has_due_clue(it, :earlier, all_legs, gap) }
  prove every it in everyone { has_due_clue(it, :later, all_legs, gap) }
  prove every it in everyone { diaries.any(diary => is_judged(it, diary.without(gap), gap)) }
  rank(everyone)
}

spec fn may_lead(first: Suspect, second: Suspect) -> Bool {
  first.points() > second.points()
    or (first.points() == second.points() and first.person.name <= second.person.name)
}

// In a fleet's own ledger, a gap's last and next drivers are the first on record, walking each way.
pub proof fn drivers_are_found(company: Fleet, diaries: [Diary], at: Size, suspect: Suspect) {
  spec legs = company.ledger.legs

  require company.lists_every_driver(), at < legs.size, identical(diaries, company.diaries())

  spec gap = legs[at]

  require lineup(diaries, gap).candidates.any(it => identical(it, suspect))

  claim has_clue_for(
    suspect,
    :drove_it_before,
    legs[..at].last_where(leg => is_on_record(leg, gap)),
  )
  claim has_clue_for(
    suspect,
    :drove_it_next,
    legs[at + 1..].first_where(leg => is_on_record(leg, gap)),
  )

  spec all_legs = diaries.flat_map(diary => diary.legs)
  last_is_nearest(company.ledger, all_legs, at, suspect)
  next_is_nearest(company.ledger, all_legs, at, suspect)
}

spec fn has_clue_for(suspect: Suspect, clue: Clue, leg: Leg?) -> Bool {
  is_due = leg is some(driven) and driven.is_driven_by(suspect.person.name)
  suspect.clues.count(it => it == clue) == if is_due { 1 } else { 0 }
}

spec fn is_on_record(leg: Leg, gap: Leg) -> Bool {
  leg.status is :signed_in(_) | :confirmed(_) and leg.movement.truck == gap.movement.truck
}

type Side = earlier | later

// Whether a suspect has one side's clue just if they are that side's driver.
spec fn has_due_clue(suspect: Suspect, side: Side, all_legs: [Leg], gap: Leg) -> Bool {
  clue: Clue = if side == :earlier { :drove_it_before } else { :drove_it_next }
  times = suspect.clues.count(it => it == clue)
  if not all_legs.any(leg => is_known(leg, side, gap)) { return times == 0 }

  every leg in all_legs {
    if is_nearest(leg, side, all_legs, gap) {
      times == if leg.is_driven_by(suspect.person.name) { 1 } else { 0 }
    }
  }
}

spec fn is_nearest(leg: Leg, side: Side, all_legs: [Leg], gap: Leg) -> Bool {
  is_known(leg, side, gap) and every other in all_legs {
    if is_known(other, side, gap) { identical(other, leg) or is_beyond(other, leg, side) }
  }
}

// Whether a leg was signed in for or confirmed, and is on that side of the gap.
spec fn is_known(leg: Leg, side: Side, gap: Leg) -> Bool {
  leg.status is :signed_in(_) | :confirmed(_) and is_beyond(leg, gap, side)
}

// Whether `far` is another leg of the same truck, on that side of `near`.
spec fn is_beyond(far: Leg, near: Leg, side: Side) -> Bool {
  (first, second) = if side == :earlier { (far, near) } else { (near, far) }
  first.movement.truck == second.movement.truck
    and first.movement.span != second.movement.span
    and first.movement.span.to <= second.movement.span.from
}

fn rank(everyone: [Suspect]) -> Lineup {
  claim every j in 0..result.candidates.size {
    every i in 0..j { may_lead(result.candidates[i], result.candidates[j]) }
  }

  // Nobody is dropped, and only an alibi keeps someone from being a candidate.
  claim is_permutation(result.candidates, everyone.filter(it => it.alibi is none))
  claim identical(result.ruled_out, everyone.filter(it => it.alibi is not none))
  claim result.candidates.size + result.ruled_out.size == everyone.size

  free = everyone.filter(it => it.alibi is none)
  Lineup {
    candidates: free.sorted_by(it => (-it.points(), it.person.name[..])),
    ruled_out: everyone.filter(it => it.alibi is not none),
  }
}

// A proposal is only the clerk's guess. It can rule someone out of another gap, but it's no clue,
// and brings them no nearer, until they have confirmed it.
fn examine(diary: Diary, gap: Leg, drivers: Drivers) -> Suspect {
  claim is_judged(result, diary, gap)
  claim result.clues.count(it => it == :drove_it_before)
    == if drivers.last == diary.person.name { 1 } else { 0 }
  claim result.clues.count(it => it == :drove_it_next)
    == if drivers.next == diary.person.name { 1 } else { 0 }

  on_record = diary.on_record()
  near = trail(on_record, gap.movement, gap.span)
  placed = if gap.timing == :unknown {
    clues_of_jump(on_record, near, gap)
  } else {
    clues_of_place(on_record, near, gap)
  }

  // Without these steps, the proof takes a long search.
  spec for_place = placed.sum(clue => clue.points())
  of_truck = clues_of_truck(diary.person, drivers)
  spec for_truck = of_truck.sum(clue => clue.points())
  spec before = of_truck.count(it => it == :drove_it_before)
  spec next = of_truck.count(it => it == :drove_it_next)
  prove placed.count(it => it == :drove_it_before) == 0
  prove placed.count(it => it == :drove_it_next) == 0
  clues = placed + of_truck
  prove clues.sum(clue => clue.points()) == for_place + for_truck
  prove clues.count(it => it == :drove_it_before) == before
  prove clues.count(it => it == :drove_it_next) == next
  Suspect {
    person: diary.person,
    trail: near,
    clues,
    alibi: alibi(diary, gap) else alibi(on_record, gap),
  }
}

fn clues_of_place(diary: Diary, near: Trail, gap: Leg) -> List<Clue> {
  proved require is_trail(near, fixes_of(diary), gap.movement, gap.span)
  claim result.sum(clue => clue.points()) == due_for_move(diary, gap)
  claim not result.any(clue => clue is :drove_it_before | :drove_it_next)

  var clues = List<Clue>()
  if duty_nearby(diary, gap).first() is some(stay) {
    comes_back = gap.movement.origin.name == gap.movement.destination.name
    clues.push(
      if comes_back { :on_duty_there(stay.place) } else { :on_duty_at_one_end(stay.place) }
    )
  }

  prove clues.sum(clue => clue.points()) == due_for_duty(diary, gap)
  proof sightings_are_fixes(diary, gap, near)
  sighting = near.during.first_where(fix => fix.event == :seen and could_pass(gap, fix.place))
  if sighting is some(fix) { clues.push(:seen_on_the_way(fix)) }

  prove clues.sum(clue => clue.points()) == due_for_duty(diary, gap) + due_for_sighting(diary, gap)
  proof nearest_fixes_are_due(diary, gap, near)
  if near.before is some(fix) and fix.place.name == gap.movement.origin.name {
    if recency(gap.span.from - fix.at) is some(found) { clues.push(:there_before(fix, found)) }
  }

  if near.after is some(fix) and fix.place.name == gap.movement.destination.name {
    if recency(fix.at - gap.span.to) is some(found) { clues.push(:there_after(fix, found)) }
  }

  clues
}

// Having the time to go by a place isn't enough. The odometer has to show the miles too.
fn could_pass(gap: Leg, place: Place) -> Bool {
  movement = gap.movement
  way = movement.origin.whole_miles_to(place) + place.whole_miles_to(movement.destination)
  is_an_end(place, movement) or way * 10 <= movement.miles().units
}

// The ends of a jump are only when the odometer was read, so being there just then is no clue.
fn clues_of_jump(diary: Diary, near: Trail, gap: Leg) -> List<Clue> {
  proved require is_trail(near, fixes_of(diary), gap.movement, gap.span)
  claim result.sum(clue => clue.points()) == due_for_jump(diary, gap)
  claim not result.any(clue => clue is :drove_it_before | :drove_it_next)

  var clues = List<Clue>()
  least = steps.least_minutes(gap.movement)
  duty = duty_nearby(diary, gap).first_where(stay => stay.span.shared_minutes(gap.span) >= least)
  if duty is some(stay) { clues.push(:on_duty_meanwhile(stay.place)) }

  prove (duty is not none) == diary.stays.any(stay => is_long_duty(stay, gap))
  proof sightings_are_fixes(diary, gap, near)
  sighting =
    near.during.first_where(fix => fix.event == :seen and is_an_end(fix.place, gap.movement))
  if sighting is some(fix) { clues.push(:seen_on_the_way(fix)) }
  clues
}

fn duty_nearby(diary: Diary, gap: Leg) -> List<Stay> {
  diary.stays.filter(stay => {
    stay.kind == :duty and stay.span.overlaps(gap.span) and is_an_end(stay.place, gap.movement)
  })
}

fn recency(minutes: Int) -> Recency? {
  if minutes <= hour { return :within_an_hour }
  if minutes <= 4 * hour { return :within_four_hours }
  if minutes <= 16 * hour { return :within_sixteen_hours }
  none
}

// Who is on record in a truck most recently before a gap, and soonest after it.
data Drivers { last: Text?, next: Text? }

fn drivers_around(all_legs: [Leg], gap: Leg) -> Drivers {
  claim if not all_legs.any(leg => is_known(leg, :earlier, gap)) { result.last is none }
  claim if not all_legs.any(leg => is_known(leg, :later, gap)) { result.next is none }
  claim every leg in all_legs {
    if is_nearest(leg, :earlier, all_legs, gap) { result.last == leg.assignment()?.person }
  }

  claim every leg in all_legs {
    if is_nearest(leg, :later, all_legs, gap) { result.next == leg.assignment()?.person }
  }

  drives = all_legs.filter(leg => {
    leg.status is :signed_in(_) | :confirmed(_)
      and leg.movement.truck == gap.movement.truck
      and not leg.movement.is_same(gap.movement)
  })

  last = drives.filter(leg => leg.movement.span.to <= gap.movement.span.from).max_by(order_in_time)
  next = drives.filter(leg => leg.movement.span.from >= gap.movement.span.to).min_by(order_in_time)
  Drivers { last: last?.assignment()?.person, next: next?.assignment()?.person }
}

// A jump can take no time at all, and so start or end in the same minute as the leg beside it.
fn order_in_time(leg: Leg) -> (Int, Int) { (leg.movement.span.from, leg.movement.span.to) }

fn clues_of_truck(person: Person, drivers: Drivers) -> List<Clue> {
  claim result.sum(clue => clue.points())
    == 10 * result.count(it => it == :drove_it_before)
      + 10 * result.count(it => it == :drove_it_next)

  var clues = List<Clue>()
  if drivers.last == person.name { clues.push(:drove_it_before) }
  if drivers.next == person.name { clues.push(:drove_it_next) }
  clues
}

// The rule of evidence, as the claims above state it. Nobody's hours come into it.

spec fn is_judged(suspect: Suspect, diary: Diary, gap: Leg) -> Bool {
  on_record = Diary { ..diary, legs: diary.legs.filter(leg => leg.status is not :proposed(_)) }
  for_place = if gap.timing == :unknown {
    due_for_jump(on_record, gap)
  } else {
    due_for_move(on_record, gap)
  }

  for_truck = 10 * suspect.clues.count(it => it == :drove_it_before)
    + 10 * suspect.clues.count(it => it == :drove_it_next)
  is_in_a_truck =
    gap.timing != :unknown and diary.legs.any(leg => is_at_once(leg, gap.movement.truck, gap.span))
  suspect.person == diary.person
    and (suspect.alibi is some(:at_the_wheel(_))) == is_in_a_truck
    and suspect.points() == for_place + for_truck
    and if gap.timing != :unknown or gap.movement.miles() > 0 {
      (suspect.alibi is none) == (could_drive(on_record, gap) and could_drive(diary, gap))
    }
}

spec fn due_for_move(diary: Diary, gap: Leg) -> Int {
  due_for_duty(diary, gap)
    + due_for_sighting(diary, gap)
    + due_before(diary, gap)
    + due_after(diary, gap)
}

spec fn due_for_duty(diary: Diary, gap: Leg) -> Int {
  if not diary.stays.any(stay => is_duty_at_an_end(stay, gap)) { return 0 }
  if gap.movement.origin.name == gap.movement.destination.name { 40 } else { 20 }
}

spec fn due_for_sighting(diary: Diary, gap: Leg) -> Int {
  if diary.stays.any(stay => is_seen_during(stay, gap) and is_by_the_way(stay, gap)) {
    30
  } else {
    0
  }
}

spec fn due_before(diary: Diary, gap: Leg) -> Int {
  (known, from) = (fixes_of(diary), gap.span.from)
  last = known.first_where(fix => {
    fix.place.name == gap.movement.origin.name
      and fix.at <= from
      and not known.any(it => fix.at < it.at <= from)
  })

  if last is some(fix) { due_at_minutes(from - fix.at) } else { 0 }
}

spec fn due_after(diary: Diary, gap: Leg) -> Int {
  (known, to) = (fixes_of(diary), gap.span.to)
  next = known.first_where(fix => {
    fix.place.name == gap.movement.destination.name
      and fix.at >= to
      and not known.any(it => to <= it.at < fix.at)
  })

  if next is some(fix) { due_at_minutes(fix.at - to) } else { 0 }
}

spec fn due_at_minutes(minutes: Int) -> Int {
  if minutes > 960 { 0 } else if minutes > 240 { 10 } else if minutes > 60 { 20 } else { 30 }
}

spec fn due_for_jump(diary: Diary, gap: Leg) -> Int {
  is_on_duty = diary.stays.any(stay => is_long_duty(stay, gap))
  is_seen = diary.stays.any(stay => is_seen_during(stay, gap) and is_at_an_end(stay, gap))
  (if is_on_duty { 20 } else { 0 }) + (if is_seen { 30 } else { 0 })
}

spec fn is_long_duty(stay: Stay, gap: Leg) -> Bool {
  shared = min(gap.span.to, stay.span.to) - max(gap.span.from, stay.span.from)
  is_duty_at_an_end(stay, gap) and shared >= steps.least_minutes(gap.movement)
}

spec fn is_seen_during(stay: Stay, gap: Leg) -> Bool {
  stay.kind == :sighting and gap.span.from < stay.span.from < gap.span.to
}

spec fn is_duty_at_an_end(stay: Stay, gap: Leg) -> Bool {
  stay.kind == :duty
    and stay.span.from < gap.span.to
    and gap.span.from < stay.span.to
    and is_at_an_end(stay, gap)
}

spec fn is_at_an_end(stay: Stay, gap: Leg) -> Bool {
  stay.place.name == gap.movement.origin.name or stay.place.name == gap.movement.destination.name
}

spec fn is_by_the_way(stay: Stay, gap: Leg) -> Bool {
  there = gap.movement.origin.whole_miles_to(stay.place)
  onward = stay.place.whole_miles_to(gap.movement.destination)
  tenths = gap.movement.end_reading.units - gap.movement.start_reading.units
  is_at_an_end(stay, gap) or 10 * (there + onward) <= tenths
}
