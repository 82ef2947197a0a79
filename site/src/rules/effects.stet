// What an assignment does to a person's rest and totals.
import ./hours { Shift, Timesheet, week_minutes }
import ./legs { Use }
import ./limits { Limits, Measure }
import ./spans { Span }

// `cut` has the time off that the move falls in, and the longest piece of it that's left. With no
// work on record on one side of the move, nobody can say how long that time off was.
pub type Rest = already_on_duty | open_ended | cut(before: Int, after: Int)

pub data Change { key measure: Measure, before: Int, after: Int, limit: Int }

pub fn Change.is_over(self) -> Bool { @after > @limit }

pub data Effect {
  before: Timesheet,
  after: Timesheet,
  rest: Rest,
  loses_full_rest: Bool,
  changes: List<Change>,
}

pub fn Effect.breaks_a_limit(self) -> Bool {
  @loses_full_rest or @changes.any(change => change.is_over())
}

pub fn effect(before: Timesheet, span: Span, use: Use, limits: Limits) -> Effect {
  after = before.plus(span, use)
  rest = rest_around(before, after, span)

  // A move in the middle of a rest can join two shifts into one.
  new_shifts = after.shifts(limits).filter(shift => shift.span.covers(span))
  old_shifts = before.shifts(limits).filter(part => new_shifts.any(it => it.span.covers(part.span)))

  changes = Measure.all.map(measure => {
    (was, now) = match measure {
      :week => busiest_week(before, after, span)
      else => (highest(old_shifts, measure), highest(new_shifts, measure))
    }

    Change { measure, before: was, after: now, limit: limits.most(measure) }
  })

  loses_full_rest = rest is :cut(whole, left) and left < limits.rest <= whole
  Effect { before, after, rest, loses_full_rest, changes }
}

fn highest(shifts: [Shift], measure: Measure) -> Int {
  shifts.map(shift => shift.total(measure)).max() else 0
}

// The move stays in the seven-day total for a week, so it can put a later drive over the limit.
fn busiest_week(before: Timesheet, after: Timesheet, span: Span) -> (Int, Int) {
  affected = after.driving.filter(drive => span.from < drive.to < span.to + week_minutes)
  peak = affected.max_by(drive => after.week_before(drive)) else return (0, 0)
  (before.week_before(peak), after.week_before(peak))
}

fn rest_around(before: Timesheet, after: Timesheet, span: Span) -> Rest {
  if before.on_duty.any(work => work.covers(span)) { return :already_on_duty }
  broken = before.time_off().filter(off => off.overlaps(span)).max_by(off => off.minutes())
    else return :open_ended
  pieces = after.time_off().filter(off => broken.covers(off))
  :cut(broken.minutes(), pieces.map(off => off.minutes()).max() else 0)
}
