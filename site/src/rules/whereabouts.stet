// Where the records put a person, and whether that lets them have driven a gap.
import ./fleet { Diary }
import ./ledger { is_at_once }
import ./legs { Leg, Movement }
import ./places { Place }
import ./spans { Minute, Span }
import ./steps { is_believable }

part proofs/whereabouts

pub type Event = started(truck: Text) | stopped(truck: Text) | clocked_in | clocked_out | seen

// A minute at which someone is known to have been at a place.
pub data Fix { at: Minute, place: Place, event: Event }

pub type Side = before | during | after

// Going by its time alone. That makes it :before in the minute of a jump of no minutes, though a
// trail may have it on either side.
pub fn Fix.side_of(self, span: Span) -> Side {
  if @at <= span.from { :before } else if @at < span.to { :during } else { :after }
}

// The fixes that bear on a span: the last one before it, any during it, and the first one after.
pub data Trail { before: Fix?, during: List<Fix>, after: Fix? }

// Records in the same minute may disagree. The one at the truck's place then counts, or else the
// nearest, so that nobody is ruled out by the order of a file's rows.
pub fn trail(diary: Diary, movement: Movement, span: Span) -> Trail {
  claim is_trail(result, fixes_of(diary), movement, span)

  all = fixes(diary)
  (origin, end) = (movement.origin, movement.destination)
  var near = Trail { before: none, during: [], after: none }
  for at, fix in all {
    invariant is_trail(near, all[..at], movement, span)

    if span.from < fix.at < span.to { near.during.push(fix) }
    if fix.at <= span.from and is_better_start(fix, near.before, origin, span) { near.before = fix }
    if fix.at >= span.to and is_better_end(fix, near.after, end, span) { near.after = fix }
  }

  near
}

fn is_better_start(fix: Fix, so_far: Fix?, origin: Place, span: Span) -> Bool {
  best = so_far else return true
  if fix.at != best.at { return fix.at > best.at }
  way = (fix.place.name != origin.name, fix.place.minutes_to(origin))
  best_way = (best.place.name != origin.name, best.place.minutes_to(origin))
  if way != best_way { way < best_way } else { is_sooner_in_jump(fix, best, span) }
}

fn is_better_end(fix: Fix, so_far: Fix?, end: Place, span: Span) -> Bool {
  best = so_far else return true
  if fix.at != best.at { return fix.at < best.at }
  way = (fix.place.name != end.name, end.minutes_to(fix.place))
  best_way = (best.place.name != end.name, end.minutes_to(best.place))
  if way != best_way { way < best_way } else { is_sooner_in_jump(best, fix, span) }
}

// A jump of no minutes comes after what ends in its minute, and before what begins. So of two fixes
// at one place in that minute, the sooner is the one before it, and the later the one after.
fn is_sooner_in_jump(first: Fix, second: Fix, span: Span) -> Bool {
  span.from == first.at
    and first.at == span.to
    and first.place.name == second.place.name
    and order_in_minute(first.event) < order_in_minute(second.event)
}

table order_in_minute(event: Event) -> Int {
  :stopped(_) or :clocked_out => 0
  :seen                       => 1
  :started(_) or :clocked_in  => 2
}

fn fixes(diary: Diary) -> List<Fix> {
  claim identical(result, fixes_of(diary))

  var found = List<Fix>()
  for leg in diary.legs {
    movement = leg.movement
    found.push(Fix { at: leg.span.from, place: movement.origin, event: :started(movement.truck) })
    found.push(Fix {
      at: leg.span.to,
      place: movement.destination,
      event: :stopped(movement.truck),
    })
  }

  for stay in diary.stays {
    if stay.kind == :sighting {
      found.push(Fix { at: stay.span.from, place: stay.place, event: :seen })
    } else {
      found.push(Fix { at: stay.span.from, place: stay.place, event: :clocked_in })
      found.push(Fix { at: stay.span.to, place: stay.place, event: :clocked_out })
    }
  }

  found
}

pub type Alibi = at_the_wheel(Leg) | on_duty_elsewhere(Place) | too_far(Fix) | never_free

// Why this person couldn't have driven the gap, or none if they could have.
pub fn alibi(diary: Diary, gap: Leg) -> Alibi? {
  // The ledger has no jump of no miles.
  claim if gap.timing != :unknown or gap.movement.miles() > 0 {
    (result is none) == could_drive(diary, gap)
  }

  // The clerk can overrule any alibi but this one.
  claim (result is some(:at_the_wheel(_)))
    == (gap.timing != :unknown
      and diary.legs.any(leg => is_at_once(leg, gap.movement.truck, gap.span)))

  if gap.timing != :unknown { return alibi_during(diary, gap.movement, gap.span) }
  starts = earliest_starts(diary, gap.movement)
  prove every span: Span {
    if is_drive(diary, gap.movement, span) {
      starts.any(
        from => from <= span.to and is_drive(diary, gap.movement, Span { from, to: span.to })
      )
    }
  } by {
    can_start_early(diary, gap.movement, span, starts)
  }

  if starts.any(from => can_drive_from(diary, gap.movement, from)) { none } else { :never_free }
}

fn alibi_during(diary: Diary, movement: Movement, span: Span) -> Alibi? {
  claim (result is none) == is_free(diary, movement, span)
  claim (result is some(:at_the_wheel(_)))
    == diary.legs.any(leg => is_at_once(leg, movement.truck, span))
  claim if result is some(found) {
    if found is :too_far(fix) {
      is_too_far(fix, fixes_of(diary), movement, span)
    } else {
      is_busy(diary, movement, span)
    }
  }

  if diary.legs.first_where(leg => leg.clashes_with(movement.truck, span)) is some(leg) {
    return :at_the_wheel(leg)
  }

  for stay in diary.stays {
    if stay.kind == :duty and stay.span.overlaps(span) and not is_an_end(stay.place, movement) {
      return :on_duty_elsewhere(stay.place)
    }
  }

  near = trail(diary, movement, span)
  if near.before is some(fix) and not can_reach_start(fix, movement, span) { return :too_far(fix) }
  if near.after is some(fix) and not can_follow_end(fix, movement, span) { return :too_far(fix) }
  :too_far(try near.during.first_where(fix => not is_on_the_way(fix, movement, span)))
}

pub fn is_an_end(place: Place, movement: Movement) -> Bool {
  place.name == movement.origin.name or place.name == movement.destination.name
}

fn can_reach_start(fix: Fix, movement: Movement, span: Span) -> Bool {
  fix.at + fix.place.minutes_to(movement.origin) <= span.from
}

fn can_follow_end(fix: Fix, movement: Movement, span: Span) -> Bool {
  span.to + movement.destination.minutes_to(fix.place) <= fix.at
}

fn is_on_the_way(fix: Fix, movement: Movement, span: Span) -> Bool {
  span.from + movement.origin.minutes_to(fix.place) <= fix.at
    and fix.at + fix.place.minutes_to(movement.destination) <= span.to
}

// An alibi goes by the nearest record on each side, which can hide one that's out of reach. This
// finds such a record for the page to show, and the ranking never sees it.
pub fn disagreement(diary: Diary, gap: Leg) -> Fix? {
  spec known = fixes_of(diary.without(gap).on_record())
  claim (result is none)
    == (gap.timing == :unknown or not known.any(it => is_out_of_reach(it, gap)))

  // It's the nearest in time of those, and the earlier in a tie.
  claim if result is some(found) {
    known.any(it => identical(it, found)) and is_out_of_reach(found, gap) and every it in known {
      if is_out_of_reach(it, gap) {
        minutes_off(found, gap.span) < minutes_off(it, gap.span)
          or (minutes_off(found, gap.span) == minutes_off(it, gap.span) and found.at <= it.at)
      }
    }
  }

  if gap.timing == :unknown { return none }
  (movement, span) = (gap.movement, gap.span)
  too_far = fixes(diary.without(gap).on_record()).filter(fix => {
    (fix.at <= span.from and not can_reach_start(fix, movement, span))
      or (fix.at >= span.to and not can_follow_end(fix, movement, span))
  })

  too_far.min_by(fix => (max(span.from - fix.at, fix.at - span.to), fix.at))
}

// When a jump's times are unknown, setting off early never hurts. So it's enough to try the minute
// that the truck was left, the first that someone could get to it from each of their fixes, and
// the one after each leg of theirs that takes no time.
fn earliest_starts(diary: Diary, movement: Movement) -> List<Int> {
  claim are_earliest_starts(result, diary, movement)

  arrivals = fixes(diary).map(fix => fix.at + fix.place.minutes_to(movement.origin))
  releases = diary.legs.filter(leg => leg.span.minutes() == 0).map(leg => leg.span.to + 1)
  (arrivals + releases + [movement.span.from]).filter(
    from => movement.span.from <= from <= movement.span.to
  )
}

// This tries the quickest drive first. If a fix is too far from its end, they may have been there
// on the way, so the drive is made long enough for that.
fn can_drive_from(diary: Diary, movement: Movement, from: Minute) -> Bool {
  require movement.span.from <= from
  claim if result {
    any span: Span { is_drive(diary, movement, span) }
  }

  claim if not result and movement.miles() > 0 {
    every span: Span { span.from != from or not is_drive(diary, movement, span) }
  }

  var to = from + steps.least_minutes(movement)
  while to <= movement.span.to {
    invariant to >= from + steps.least_minutes(movement)
    invariant if movement.miles() > 0 {
      every span: Span {
        span.from != from or span.to >= to or not is_drive(diary, movement, span)
      }
    }

    found = alibi_during(diary, movement, Span { from, to }) else return true
    :too_far(fix) = found else return false

    // No end that's skipped here, or given up on, would have done.
    proof stays_too_far(fix, diary, movement, Span { from, to })
    if fix.at <= from or fix.at < from + movement.origin.minutes_to(fix.place) { return false }
    to = max(to + 1, fix.at + fix.place.minutes_to(movement.destination))
  }

  false
}

// The rule of reach, as the claims above state it.

// A jump could have been made at any times that the clerk might enter.
pub spec fn could_drive(diary: Diary, gap: Leg) -> Bool {
  if gap.timing != :unknown { return is_free(diary, gap.movement, gap.span) }
  any span: Span { is_drive(diary, gap.movement, span) }
}

spec fn is_drive(diary: Diary, jump: Movement, span: Span) -> Bool {
  is_believable(span, jump) and is_free(diary, jump, span)
}

// Whether the records let someone have made a movement at just these times.
pub spec fn is_free(diary: Diary, movement: Movement, span: Span) -> Bool {
  known = fixes_of(diary)
  not is_busy(diary, movement, span)
    and can_arrive(known, movement, span.from)
    and can_go_on(known, movement, span.to)
    and can_pass(known, movement, span)
}

// In another truck, or on duty at a third place.
spec fn is_busy(diary: Diary, movement: Movement, span: Span) -> Bool {
  diary.legs.any(leg => is_at_once(leg, movement.truck, span)) or diary.stays.any(stay => {
    stay.kind == :duty
      and stay.span.from < span.to
      and span.from < stay.span.to
      and stay.place.name != movement.origin.name
      and stay.place.name != movement.destination.name
  })
}

// There's time to get to the truck from the last record before it moves, if there's one.
spec fn can_arrive(known: [Fix], movement: Movement, from: Int) -> Bool {
  known.all(it => it.at > from) or known.any(last => {
    last.at + last.place.minutes_to(movement.origin) <= from
      and not known.any(it => last.at < it.at <= from)
  })
}

// There's time to get from where it stops to the next record, if there's one.
spec fn can_go_on(known: [Fix], movement: Movement, to: Int) -> Bool {
  known.all(it => it.at < to) or known.any(next => {
    to + movement.destination.minutes_to(next.place) <= next.at
      and not known.any(it => to <= it.at < next.at)
  })
}

// The truck can have passed each record that falls during the move.
spec fn can_pass(known: [Fix], movement: Movement, span: Span) -> Bool {
  every it in known {
    if span.from < it.at < span.to {
      movement.origin.minutes_to(it.place) <= it.at - span.from
        and it.place.minutes_to(movement.destination) <= span.to - it.at
    }
  }
}

// There's less time between a record and the move than the journey between them takes.
spec fn is_out_of_reach(fix: Fix, gap: Leg) -> Bool {
  (0 <= gap.span.from - fix.at < fix.place.minutes_to(gap.movement.origin))
    or (0 <= fix.at - gap.span.to < gap.movement.destination.minutes_to(fix.place))
}

spec fn minutes_off(fix: Fix, span: Span) -> Int {
  if fix.at <= span.from { span.from - fix.at } else { fix.at - span.to }
}

// Both ends of each leg and each spell of duty, and each sighting.
pub spec fn fixes_of(diary: Diary) -> [Fix] {
  diary.legs.flat_map(leg => [
    Fix { at: leg.span.from, place: leg.movement.origin, event: :started(leg.movement.truck) },
    Fix { at: leg.span.to, place: leg.movement.destination, event: :stopped(leg.movement.truck) },
  ])
    + diary.stays.flat_map(stay => match stay.kind {
      :sighting => [Fix { at: stay.span.from, place: stay.place, event: :seen }]
      :duty => [
        Fix { at: stay.span.from, place: stay.place, event: :clocked_in },
        Fix { at: stay.span.to, place: stay.place, event: :clocked_out },
      ]
    })
}

pub spec fn is_trail(near: Trail, known: [Fix], movement: Movement, span: Span) -> Bool {
  starts_well = match near.before {
    some(last) => is_last(last, known, span.from, movement.origin)
    none => known.all(fix => fix.at > span.from)
  }

  ends_well = match near.after {
    some(next) => is_next(next, known, span.to, movement.destination)
    none => known.all(fix => fix.at < span.to)
  }

  starts_well
    and ends_well
    and identical(near.during, known.filter(fix => span.from < fix.at < span.to))
}

// Of the fixes in one minute, the nearest counts, and one at the very place comes before the rest.
spec fn is_last(last: Fix, known: [Fix], from: Int, origin: Place) -> Bool {
  known.any(it => identical(it, last)) and last.at <= from and every it in known {
    it.at < last.at
      or it.at > from
      or (it.at == last.at
        and last.place.minutes_to(origin) <= it.place.minutes_to(origin)
        and (it.place.name != origin.name or last.place.name == origin.name))
  }
}

spec fn is_next(next: Fix, known: [Fix], to: Int, end: Place) -> Bool {
  known.any(it => identical(it, next)) and next.at >= to and every it in known {
    it.at > next.at
      or it.at < to
      or (it.at == next.at
        and end.minutes_to(next.place) <= end.minutes_to(it.place)
        and (it.place.name != end.name or next.place.name == end.name))
  }
}
