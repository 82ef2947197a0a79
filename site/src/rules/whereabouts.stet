// Where the records put a person, and whether that lets them have driven a gap.
import ./fleet { Diary }
import ./legs { Leg, Movement }
import ./places { Place }
import ./spans { Minute, Span }
import ./steps

pub type Event = started(truck: Text) | stopped(truck: Text) | clocked_in | clocked_out | seen

// A minute at which someone is known to have been at a place.
pub data Fix { at: Minute, place: Place, event: Event }

// The fixes that bear on a span: the last one before it, any during it, and the first one after.
pub data Trail { before: Fix?, during: List<Fix>, after: Fix? }

// Records in the same minute may disagree. The one nearest the truck then counts, so that nobody is
// ruled out by the order of a file's rows.
pub fn trail(diary: Diary, movement: Movement, span: Span) -> Trail {
  all = fixes(diary)
  last = all.map(fix => fix.at).filter(at => at <= span.from).max()
  next = all.map(fix => fix.at).filter(at => at >= span.to).min()
  Trail {
    before: all
      .filter(fix => fix.at == last)
      .min_by(
        fix => (fix.place.minutes_to(movement.origin), fix.place.name != movement.origin.name)
      ),
    during: all.filter(fix => span.from < fix.at < span.to),
    after: all
      .filter(fix => fix.at == next)
      .min_by(
        fix => (
          movement.destination.minutes_to(fix.place),
          fix.place.name != movement.destination.name,
        )
      ),
  }
}

fn fixes(diary: Diary) -> List<Fix> {
  var found = List<Fix>()
  for leg in diary.legs {
    movement = leg.movement
    found.push(Fix { at: leg.span.from, place: movement.origin, event: :started(movement.truck) })
    found.push(Fix {
      at: leg.span.to,
      place: movement.destination,
      event: :stopped(movement.truck),
    })
  }

  for stay in diary.stays {
    if stay.kind == :sighting {
      found.push(Fix { at: stay.span.from, place: stay.place, event: :seen })
    } else {
      found.push(Fix { at: stay.span.from, place: stay.place, event: :clocked_in })
      found.push(Fix { at: stay.span.to, place: stay.place, event: :clocked_out })
    }
  }

  found
}

pub type Alibi = at_the_wheel(Leg) | on_duty_elsewhere(Place) | too_far(Fix) | never_free

// Why this person couldn't have driven the gap, or none if they could have.
pub fn alibi(diary: Diary, gap: Leg) -> Alibi? {
  claim if gap.timing != :unknown and diary.legs.any(leg => leg.span.overlaps(gap.span)) {
    result is some(:at_the_wheel(_))
  }

  if gap.timing != :unknown { return alibi_during(diary, gap.movement, gap.span) }
  if earliest_starts(diary, gap.movement).any(from => can_drive_from(diary, gap.movement, from)) {
    none
  } else {
    :never_free
  }
}

fn alibi_during(diary: Diary, movement: Movement, span: Span) -> Alibi? {
  if diary.legs.first_where(leg => leg.span.overlaps(span)) is some(leg) {
    return :at_the_wheel(leg)
  }

  for stay in diary.stays {
    if stay.kind == :duty and stay.span.overlaps(span) and not is_an_end(stay.place, movement) {
      return :on_duty_elsewhere(stay.place)
    }
  }

  near = trail(diary, movement, span)
  if near.before is some(fix) and not can_reach_start(fix, movement, span) { return :too_far(fix) }
  if near.after is some(fix) and not can_follow_end(fix, movement, span) { return :too_far(fix) }
  :too_far(try near.during.first_where(fix => not is_on_the_way(fix, movement, span)))
}

pub fn is_an_end(place: Place, movement: Movement) -> Bool {
  place.name == movement.origin.name or place.name == movement.destination.name
}

fn can_reach_start(fix: Fix, movement: Movement, span: Span) -> Bool {
  fix.at + fix.place.minutes_to(movement.origin) <= span.from
}

fn can_follow_end(fix: Fix, movement: Movement, span: Span) -> Bool {
  span.to + movement.destination.minutes_to(fix.place) <= fix.at
}

fn is_on_the_way(fix: Fix, movement: Movement, span: Span) -> Bool {
  span.from + movement.origin.minutes_to(fix.place) <= fix.at
    and fix.at + fix.place.minutes_to(movement.destination) <= span.to
}

// When a jump's times are unknown, setting off early never hurts. So it's enough to try the minute
// that the truck was left, and the first that someone could get to it from each of their fixes.
fn earliest_starts(diary: Diary, movement: Movement) -> List<Int> {
  arrivals = fixes(diary).map(fix => fix.at + fix.place.minutes_to(movement.origin))
  (arrivals + [movement.span.from]).filter(from => movement.span.from <= from <= movement.span.to)
}

// This tries the quickest drive first. If a fix is too far from its end, they may have been there
// on the way, so the drive is made long enough for that.
fn can_drive_from(diary: Diary, movement: Movement, from: Minute) -> Bool {
  var to = from + steps.least_minutes(movement)
  while to <= movement.span.to {
    found = alibi_during(diary, movement, Span { from, to }) else return true
    :too_far(fix) = found else return false
    if fix.at <= from or fix.at < from + movement.origin.minutes_to(fix.place) { return false }
    to = max(to + 1, fix.at + fix.place.minutes_to(movement.destination))
  }

  false
}
