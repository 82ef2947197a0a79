import ./helpers { hour_span, span }
import ./hours { timesheet_of }
import ./pencil
import ./spans { hour }
import ./worlds { Decisions, World }

fn in_hours(found: Effect) -> List<(Int, Int)> {
  found.changes.map(change => (change.before / hour, change.after / hour))
}

// Six hours of driving, twelve of rest, and five more of driving.
const two_days = Timesheet([hour_span(0, 6), hour_span(18, 23)], [])

test "a move in the middle of the night joins two shifts" {
  found = effect(two_days, hour_span(10, 11), :driving, Limits {})
  expect found.rest == :cut(12 * hour, 7 * hour) and found.loses_full_rest
  expect in_hours(found) == [(6, 12), (6, 23), (6, 6), (11, 12)]
  expect found.changes.map(change => change.is_over()) == [true, true, false, false]
}

test "a move that leaves exactly a full rest breaks nothing" {
  found = effect(two_days, hour_span(7, 8), :driving, Limits {})
  expect found.rest == :cut(12 * hour, 10 * hour) and not found.breaks_a_limit()
  expect in_hours(found) == [(6, 7), (6, 8), (6, 6), (11, 12)]
}

test "a yard move adds no driving, but it does interrupt a rest" {
  found = effect(two_days, hour_span(10, 11), :yard_move, Limits {})
  expect found.loses_full_rest and in_hours(found) == [(6, 11), (6, 23), (6, 6), (11, 12)]
}

test "a move takes no rest from someone on the clock" {
  found = effect(Timesheet([], [hour_span(0, 8)]), hour_span(2, 3), :driving, Limits {})
  expect found.rest == :already_on_duty and in_hours(found) == [(0, 1), (0, 3), (0, 1), (3, 3)]
}

test "a lunch hour was never a full rest, and the time after the last record has no length" {
  sheet = Timesheet([], [hour_span(0, 4), hour_span(5, 8)])
  lunch = effect(sheet, hour_span(4, 5), :driving, Limits {})
  expect lunch.rest == :cut(hour, 0) and not lunch.loses_full_rest
  expect effect(sheet, hour_span(9, 10), :driving, Limits {}).rest == :open_ended
}

test "a move can put a later day over the weekly limit" {
  sheet = Timesheet([hour_span(100, 105)], [hour_span(20, 30)])
  found = effect(sheet, hour_span(0, 1), :yard_move, Limits { week: 15 * hour })
  expect found.changes.filter(change => change.is_over()).map(change => change.measure) == [:week]
}

type Hour = Int where 0 <= it < 200
type Length = Int where 1 <= it <= 8
data Work { start: Hour, length: Length, use: Use }

fn Work.span(self) -> Span { hour_span(@start, @start + @length) }

test "a move never puts a clean record over a limit without a warning" (
  log: List<Work>,
  move: Work,
) {
  limits = Limits { week: 20 * hour }
  var sheet = Timesheet([], [])
  for work in log {
    longer = sheet.plus(work.span(), work.use)
    if longer.shifts(limits).all(shift => shift.breaches(limits).is_empty()) { sheet = longer }
  }

  found = effect(sheet, move.span(), move.use, limits)
  for change in found.changes {
    is_over = found.after.shifts(limits).any(shift => shift.breaches(limits).has(change.measure))
    expect change.is_over() == is_over
  }
}

test "a full rest is reported as lost even if the move also cuts into a longer one" {
  // Twelve hours off, an inspection, and ten more hours off.
  sheet = Timesheet([], [span(0, 60), span(780, 795), span(1395, 1455)])
  found = effect(sheet, span(770, 825), :driving, Limits {})
  expect found.rest == :cut(10 * hour, 9 * hour + 30) and found.loses_full_rest
}

// The stretches of time off between the first hour that was worked and the last.
fn hours_off(log: [Span]) -> List<Span> {
  var found = List<Span>(), since: Int? = none
  for at in 0..24 {
    if not log.any(work => work.covers(hour_span(at, at + 1))) { continue }
    if since is some(from) and from < at { found.push(hour_span(from, at)) }
    since = at + 1
  }

  found
}

test "the rest that's left agrees with counting the hours, for every move in a small day" {
  (first_off, second_off, full) = (each(1..=5), each(0..=5), each(2..=4))
  log: List<Span> = [1, 2 + first_off, 3 + first_off + second_off].map(at => hour_span(at, at + 1))
  (sheet, limits) = (Timesheet([], log), Limits { rest: full * hour })
  for from in 0..16 {
    for to in from + 1..=16 {
      move = hour_span(from, to)
      pieces = hours_off(log + [move])
      cuts = hours_off(log).filter(off => not pieces.has(off)).map(off => {
        (off.minutes(), pieces.filter(it => off.covers(it)).map(it => it.minutes()).max() else 0)
      })

      // A lost rest is the one to report, and failing that, the longest time off that's cut.
      lost = cuts.filter(((was, left)) => left < limits.rest <= was)
      worst = if lost.is_empty() { cuts } else { lost }
      found = effect(sheet, move, :yard_move, limits)
      expect found.loses_full_rest == not lost.is_empty()
      if worst.max_by(cut => cut.0) is some((was, left)) {
        expect found.rest == :cut(was, left)
      } else if every at in from..to { log.has(hour_span(at, at + 1)) } {
        expect found.rest == :already_on_duty
      } else {
        expect found.rest == :open_ended
      }
    }
  }
}

// A generated world lasts an hour or two, and under these limits it has several shifts.
const brief_limits = Limits { rest: 10, pause: 3, driving: 12 }

fn shares_an_instant(shift: Span, legs: [Leg]) -> Bool {
  legs.any(leg => any at in shift.from..=shift.to { leg.span.from <= at <= leg.span.to })
}

test "a shift or a candidate under every limit is in doubt just if it meets impossible miles" (
  world: World,
  decisions: Decisions,
) {
  company = world.fleet(decisions)
  for diary in company.diaries() {
    name = diary.person.name
    for shift in timesheet_of(diary).shifts(brief_limits) {
      if not shift.breaches(brief_limits).is_empty() { continue }
      is_in_doubt = shares_an_instant(shift.span, pencil.impossible_legs(company, name))
      expect shift.verdict(diary, brief_limits)
        == if is_in_doubt { :cant_tell } else { :within_limits }
    }

    for gap in company.ledger.legs.filter(leg => leg.is_gap() and leg.timing != :unknown) {
      found = effect(timesheet_of(diary.without(gap)), gap.span, :driving, brief_limits)
      if found.breaks_a_limit() { continue }
      impossible = pencil.impossible_legs(company, name, with_gap: gap)
      is_in_doubt = impossible.has(gap)
        or found.after.shifts(brief_limits).any(
          shift => shares_an_instant(shift.span, [gap])
            and shares_an_instant(shift.span, impossible)
        )

      expect found.verdict(gap, diary) == if is_in_doubt { :cant_tell } else { :within_limits }
    }
  }
}
