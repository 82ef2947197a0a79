import ./helpers { span }
import ./spans { hour }

fn hours(from: Int, to: Int) -> Span { span(from * hour, to * hour) }

fn in_hours(found: Effect) -> List<(Int, Int)> {
  found.changes.map(change => (change.before / hour, change.after / hour))
}

// Six hours of driving, twelve of rest, and five more of driving.
const two_days = Timesheet([hours(0, 6), hours(18, 23)], [])

test "a move in the middle of the night joins two shifts" {
  found = effect(two_days, hours(10, 11), :driving, Limits {})
  expect found.rest == :cut(12 * hour, 7 * hour) and found.loses_full_rest
  expect in_hours(found) == [(6, 12), (6, 23), (6, 6), (11, 12)]
  expect found.changes.map(change => change.is_over()) == [true, true, false, false]
}

test "a move that leaves exactly a full rest breaks nothing" {
  found = effect(two_days, hours(7, 8), :driving, Limits {})
  expect found.rest == :cut(12 * hour, 10 * hour) and not found.breaks_a_limit()
  expect in_hours(found) == [(6, 7), (6, 8), (6, 6), (11, 12)]
}

test "a yard move adds no driving, but it does interrupt a rest" {
  found = effect(two_days, hours(10, 11), :yard_move, Limits {})
  expect found.loses_full_rest and in_hours(found) == [(6, 11), (6, 23), (6, 6), (11, 12)]
}

test "a move takes no rest from someone on the clock" {
  found = effect(Timesheet([], [hours(0, 8)]), hours(2, 3), :driving, Limits {})
  expect found.rest == :already_on_duty and in_hours(found) == [(0, 1), (0, 3), (0, 1), (3, 3)]
}

test "a lunch hour was never a full rest, and the time after the last record has no length" {
  sheet = Timesheet([], [hours(0, 4), hours(5, 8)])
  lunch = effect(sheet, hours(4, 5), :driving, Limits {})
  expect lunch.rest == :cut(hour, 0) and not lunch.loses_full_rest
  expect effect(sheet, hours(9, 10), :driving, Limits {}).rest == :open_ended
}

test "a move can put a later day over the weekly limit" {
  sheet = Timesheet([hours(100, 105)], [hours(20, 30)])
  found = effect(sheet, hours(0, 1), :yard_move, Limits { week: 15 * hour })
  expect found.changes.filter(change => change.is_over()).map(change => change.measure) == [:week]
}

type Hour = Int where 0 <= it < 200
type Length = Int where 1 <= it <= 8
data Work { start: Hour, length: Length, use: Use }

fn Work.span(self) -> Span { hours(@start, @start + @length) }

test "a move never puts a clean record over a limit without a warning" (
  log: List<Work>,
  move: Work,
) {
  limits = Limits { week: 20 * hour }
  var sheet = Timesheet([], [])
  for work in log {
    longer = sheet.plus(work.span(), work.use)
    if longer.shifts(limits).all(shift => shift.breaches(limits).is_empty()) { sheet = longer }
  }

  found = effect(sheet, move.span(), move.use, limits)
  for change in found.changes {
    is_over = found.after.shifts(limits).any(shift => shift.breaches(limits).has(change.measure))
    expect change.is_over() == is_over
  }
}
