import ./helpers { hour_span, span }
import ./spans { hour }

test "a full rest starts a new shift, and a minute less doesn't" {
  rested = Timesheet([hour_span(0, 6), hour_span(16, 21)], []).shifts(Limits {})
  expect rested.map(shift => shift.driving) == [6 * hour, 5 * hour]

  tired = Timesheet([hour_span(0, 6), hour_span(16, 21)], [span(6 * hour, 6 * hour + 1)])
    .shifts(Limits {})
  expect tired.map(shift => (shift.driving, shift.window)) == [(11 * hour, 21 * hour)]
  expect tired[0].breaches(Limits {}) == [:driving, :window]
}

test "a total that's exactly at its limit isn't over it" {
  sheet = Timesheet([hour_span(0, 7), hour_span(10, 13)], [])
  expect sheet.shifts(Limits {})[0].breaches(Limits {}).is_empty()
  over = sheet.plus(span(7 * hour, 7 * hour + 1), :driving)
  expect over.shifts(Limits {})[0].breaches(Limits {}) == [:driving, :stint]
}

test "work from more than seven days ago drops out of the week" {
  sheet = Timesheet([hour_span(170, 172)], [hour_span(0, 10)])
  expect sheet.shifts(Limits {}).map(shift => shift.week) == [0, 8 * hour]
}

expect Timesheet([], []).shifts(Limits {}).is_empty()

// The model goes through a log one half hour at a time, as a clerk with a pencil would.
const slot = 30

type Slot = Int where 0 <= it < 400
type Length = Int where 0 <= it <= 40
data Work { start: Slot, length: Length, is_driving: Bool }

fn Work.has(self, at: Int) -> Bool { @start <= at < @start + @length }

fn pencil_shifts(log: [Work], limits: Limits) -> List<Shift> {
  var shifts = List<Shift>(), worked = List<Bool>(), off = 1_000_000, since_driving = 0, stint = 0
  for at in 0..440 {
    (from, to) = (at * slot, (at + 1) * slot)
    worked.push(log.any(work => work.has(at)))
    if not worked[at] {
      off += slot
      since_driving += slot
      continue
    }

    if off >= limits.rest {
      shifts.push(Shift { span: span(from, to), driving: 0, window: 0, stint: 0, week: 0 })
      stint = 0
    }

    off = 0
    edit shift = shifts[shifts.size - 1]
    shift.span = span(shift.span.from, to)
    if not log.any(work => work.is_driving and work.has(at)) {
      since_driving += slot
      continue
    }

    stint = if since_driving >= limits.pause { slot } else { stint + slot }
    since_driving = 0
    shift.driving += slot
    shift.window = to - shift.span.from
    shift.stint = max(shift.stint, stint)
    shift.week = max(shift.week, worked[max(0, at + 1 - 7 * 48)..].count(it => it) * slot)
  }

  shifts
}

test "shifts agree with a log that's added up by hand" (
  log: List<Work>,
  rest: Length,
  pause: Length,
) {
  limits = Limits { rest: max(1, rest * slot), pause: max(1, pause * 10) }
  var sheet = Timesheet([], [])
  for work in log {
    when = span(work.start * slot, (work.start + work.length) * slot)
    sheet = sheet.plus(when, if work.is_driving { :driving } else { :yard_move })
  }

  expect sheet.shifts(limits) == pencil_shifts(log, limits)
}
