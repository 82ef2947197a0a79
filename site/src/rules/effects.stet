// What an assignment does to a person's rest and totals.
import ./fleet { Diary }
import ./hours { Shift, Timesheet, Verdict, meets_impossible_miles, week_minutes }
import ./legs { Leg, Use }
import ./limits { Limit, Limits, Measure }
import ./spans { Span, has_minute, is_run_of }
import ./steps { is_too_fast }

// `cut` has the time off that the move falls in, and the longest piece of it that's left. With no
// work on record on one side of the move, nobody can say how long that time off was.
pub type Rest = already_on_duty | open_ended | cut(before: Int, after: Int)

pub data Change { key measure: Measure, before: Int, after: Int, limit: Int }

pub fn Change.is_over(self) -> Bool { @after > @limit }

// `shifts` has the one that the move would be in. A move of no minutes may be in none.
pub data Effect {
  before: Timesheet,
  after: Timesheet,
  shifts: List<Shift>,
  rest: Rest,
  loses_full_rest: Bool,
  changes: List<Change>,
}

pub fn Effect.breaks_a_limit(self) -> Bool {
  @loses_full_rest or @changes.any(change => change.is_over())
}

// `gap` is the move whose effect this is, and `diary` is that of the person who would have made it.
pub fn Effect.verdict(self, gap: Leg, diary: Diary) -> Verdict {
  spec is_unsound = is_too_fast(gap) or @shifts.any(it => meets_impossible_miles(it.span, diary))
  claim (result == :within_limits) == (not @breaks_a_limit() and not is_unsound)

  // Doubt never hides a limit that's broken.
  claim (result == :cant_tell) == (not @breaks_a_limit() and is_unsound)
  claim (result == :over_a_limit) == @changes.any(change => change.after > change.limit)

  if @changes.any(change => change.is_over()) { return :over_a_limit }
  if @loses_full_rest { return :rest_cut_short }
  if @is_in_doubt(gap, diary) { :cant_tell } else { :within_limits }
}

pub fn Effect.is_in_doubt(self, gap: Leg, diary: Diary) -> Bool {
  is_too_fast(gap) or @shifts.any(shift => shift.is_in_doubt(diary))
}

pub fn effect(before: Timesheet, span: Span, use: Use, limits: Limits) -> Effect {
  // A full rest is reported as lost just if one is, whatever other time off the move cuts into.
  claim result.loses_full_rest == before.time_off().any(off => is_lost(off, span, limits.rest))

  // The figures are those of some time off that the move cuts into, and of a lost rest if there's
  // one.
  claim if result.rest is :cut(whole, left) {
    before.time_off().any(off => {
      off.overlaps(span)
        and whole == off.minutes()
        and left == longest_piece(off, span)
        and is_lost(off, span, limits.rest) == result.loses_full_rest
    })
  }

  claim identical(result.after, before.plus(span, use))
  claim identical(result.shifts, result.after.shifts(limits).filter(it => it.span.covers(span)))

  after = before.plus(span, use)
  rest = rest_around(before, span, limits.rest)

  // A move in the middle of a rest can join two shifts into one.
  new_shifts = after.shifts(limits).filter(shift => shift.span.covers(span))
  old_shifts = before.shifts(limits).filter(part => new_shifts.any(it => it.span.covers(part.span)))

  changes = Measure.all.map(measure => {
    (was, now) = match measure {
      :week => busiest_week(before, after, span)
      else => (highest(old_shifts, measure), highest(new_shifts, measure))
    }

    Change { measure, before: was, after: now, limit: limits.most(measure) }
  })

  loses_full_rest = rest is :cut(whole, left) and left < limits.rest <= whole
  Effect { before, after, shifts: new_shifts, rest, loses_full_rest, changes }
}

// Nobody's two shifts become one without a warning.
pub proof fn joined_shifts_are_reported(
  sheet: Timesheet,
  move: Span,
  use: Use,
  limits: Limits,
  off: Span,
) {
  require sheet.time_off().has(off), off.minutes() >= limits.rest

  spec found = effect(sheet, move, use, limits)

  require found.after.shifts(limits).any(shift => shift.span.covers(off))

  claim found.loses_full_rest and found.breaks_a_limit()

  // The joined shift has work in this rest's first full stretch and in its last, and the only new
  // work is the move.
  prove every minute in off.from..off.to { not has_minute(sheet.on_duty, minute) }
  if found.after.shifts(limits).first_where(shift => shift.span.covers(off)) is some(shift) {
    prove is_run_of(found.after.on_duty, shift.span, limits.rest)
    if found.after.on_duty.first_where(
      work => work.from < off.from + limits.rest and off.from < work.to
    ) is some(work) {
      prove has_minute(found.after.on_duty, max(work.from, off.from))
    }

    if found.after.on_duty.first_where(
      work => work.from < off.to and off.to - limits.rest < work.to
    ) is some(work) {
      prove has_minute(found.after.on_duty, min(work.to, off.to) - 1)
    }

    prove found.after.on_duty.any(work => work.from < off.from + limits.rest and off.from < work.to)
    prove found.after.on_duty.any(work => work.from < off.to and off.to - limits.rest < work.to)
  }
}

// Whether a move costs a full rest depends only on the work within that long of it.
pub proof fn loses_same_rest(one: Timesheet, other: Timesheet, move: Span, full: Limit) {
  require every minute in move.from - full..move.to + full {
    has_minute(one.on_duty, minute) == has_minute(other.on_duty, minute)
  }

  claim if one.time_off().any(off => is_lost(off, move, full)) {
    other.time_off().any(off => is_lost(off, move, full))
  }

  if one.time_off().first_where(off => is_lost(off, move, full)) is some(off) {
    is_time_off(other, off)
  }
}

proof fn is_time_off(sheet: Timesheet, off: Span) {
  require off.from < off.to
  require has_minute(sheet.on_duty, off.from - 1), has_minute(sheet.on_duty, off.to)
  require every minute in off.from..off.to { not has_minute(sheet.on_duty, minute) }
  claim sheet.time_off().has(off)

  // The work that ends as it begins is followed by the work that starts as it ends.
  if sheet.on_duty.find_where(work => work.from <= off.from - 1 < work.to) is some(at) {
    prove has_minute(sheet.on_duty, sheet.on_duty[at + 1].from)
  }
}

fn highest(shifts: [Shift], measure: Measure) -> Int {
  shifts.map(shift => shift.total(measure)).max() else 0
}

// The move stays in the seven-day total for a week, so it can put a later drive over the limit.
fn busiest_week(before: Timesheet, after: Timesheet, span: Span) -> (Int, Int) {
  affected = after.driving.filter(drive => span.from < drive.to < span.to + week_minutes)
  peak = affected.max_by(drive => after.week_before(drive)) else return (0, 0)
  (before.week_before(peak), after.week_before(peak))
}

// A move can run through a short spell of work, and so cut into the time off on both sides of it.
// A full rest that's lost then matters more than a longer one that isn't.
fn rest_around(sheet: Timesheet, span: Span, full: Limit) -> Rest {
  claim (result is :cut(whole, left) and left < full <= whole)
    == sheet.time_off().any(off => is_lost(off, span, full))

  if sheet.on_duty.any(work => work.covers(span)) { return :already_on_duty }
  cut = sheet.time_off().filter(off => off.overlaps(span))
  lost = cut.filter(off => longest_piece(off, span) < full <= off.minutes())
  broken =
    (if lost.is_empty() { cut } else { lost }).max_by(off => off.minutes()) else return :open_ended
  :cut(broken.minutes(), longest_piece(broken, span))
}

// What's left of some time off once a move has been made in it.
fn longest_piece(off: Span, move: Span) -> Int {
  claim if off.overlaps(move) {
    (every piece: Span {
      if is_left_of(off, piece, move) { piece.minutes() <= result }
    })
      and (is_left_of(off, Span { from: off.from, to: off.from + result }, move)
        or is_left_of(off, Span { from: off.to - result, to: off.to }, move))
  }

  if move.minutes() == 0 { return off.minutes() }
  max(0, max(move.from - off.from, off.to - move.to))
}

spec fn is_left_of(off: Span, piece: Span, move: Span) -> Bool {
  off.from <= piece.from
    and piece.to <= off.to
    and max(piece.from, move.from) >= min(piece.to, move.to)
}

// Whether some time off was a full rest, and no longer has room for one on either side of the move.
spec fn is_lost(off: Span, move: Span, full: Int) -> Bool {
  off.to - off.from >= full
    and move.from < move.to
    and move.from - off.from < full
    and off.to - move.to < full
}
