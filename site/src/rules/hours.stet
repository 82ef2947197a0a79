// Works out a person's shifts, and the totals that the company limits.
import json { Json }
import ./fleet { Diary }
import ./legs { Use }
import ./limits { Limits, Measure }
import ./spans { Span, day, has_minute, is_run_of, runs }
import ./steps { is_too_fast }

pub const week_minutes = 7 * day

// When someone drove, and when they were on duty, which includes driving. Each list is in order,
// and has no minute twice.
pub type Timesheet { pub readonly driving: List<Span>, pub readonly on_duty: List<Span> }
  claim is_in_order(@driving) and is_in_order(@on_duty)
  claim every minute: Int {
    if has_minute(@driving, minute) { has_minute(@on_duty, minute) }
  }

spec fn is_in_order(spans: [Span]) -> Bool {
  spans.all(span => span.from < span.to) and every j in 0..spans.size {
    every i in 0..j { spans[i].to < spans[j].from }
  }
}

pub fn Timesheet.new(driving: [Span], other_work: [Span]) -> Timesheet {
  // No work is ever left out, where it would pass for rest.
  claim every span in driving {
    span.minutes() == 0 or result.driving.any(it => it.covers(span))
  }

  claim every span in driving {
    span.minutes() == 0 or result.on_duty.any(it => it.covers(span))
  }

  claim every span in other_work {
    span.minutes() == 0 or result.on_duty.any(it => it.covers(span))
  }

  // Nor is any work made up.
  claim every minute: Int {
    has_minute(result.driving, minute) == has_minute(driving, minute)
  }

  claim every minute: Int {
    has_minute(result.on_duty, minute)
      == (has_minute(driving, minute) or has_minute(other_work, minute))
  }

  Timesheet { driving: joined(driving), on_duty: joined(driving + other_work) }
}

fn joined(spans: [Span]) -> List<Span> {
  claim is_in_order(result)
  claim every span in spans { span.minutes() == 0 or result.any(it => it.covers(span)) }
  claim every minute: Int { has_minute(result, minute) == has_minute(spans, minute) }

  runs(spans.filter(span => span.minutes() > 0), 1)
}

// A proposal counts from the moment that it's made, so that the next one is judged with it.
pub fn timesheet_of(diary: Diary) -> Timesheet {
  // Time at the wheel and time on the clock are work, and nothing else is. A yard move isn't
  // driving.
  claim every minute: Int {
    has_minute(result.on_duty, minute)
      == (diary.legs.any(leg => leg.span.from <= minute < leg.span.to)
        or diary.stays.any(stay => stay.kind == :duty and stay.span.from <= minute < stay.span.to))
  }

  claim every minute: Int {
    has_minute(result.driving, minute) == diary.legs.any(
      leg => leg.assignment()?.use == :driving and leg.span.from <= minute < leg.span.to
    )
  }

  driven = diary.legs.filter(leg => leg.assignment()?.use == :driving).map(leg => leg.span)
  at_the_wheel = diary.legs.map(leg => leg.span)
  on_the_clock = diary.stays.filter(stay => stay.kind == :duty).map(stay => stay.span)
  Timesheet(driven, at_the_wheel + on_the_clock)
}

pub fn Timesheet.plus(self, span: Span, use: Use) -> Timesheet {
  claim every minute: Int {
    has_minute(result.on_duty, minute)
      == (has_minute(@on_duty, minute) or span.from <= minute < span.to)
  }

  claim every minute: Int {
    has_minute(result.driving, minute)
      == (has_minute(@driving, minute) or (use == :driving and span.from <= minute < span.to))
  }

  match use {
    :driving => Timesheet(@driving + [span], @on_duty)
    :yard_move => Timesheet(@driving, @on_duty + [span])
  }
}

// The limits are all on driving, so every total is zero for a shift in which nobody drove.
pub data Shift { span: Span, driving: Int, window: Int, stint: Int, week: Int }

pub fn Shift.total(self, measure: Measure) -> Int {
  match measure {
    :driving => @driving
    :window => @window
    :stint => @stint
    :week => @week
  }
}

pub fn Shift.breaches(self, limits: Limits) -> List<Measure> {
  Measure.all.filter(measure => @total(measure) > limits.most(measure))
}

// The worst comes first. Only a move can cut a rest short, so no shift has that verdict.
pub table Verdict | label: Str {
  over_a_limit    | "Over a limit"
  rest_cut_short  | "Rest cut short"
  cant_tell       | "Can't tell"
  within_limits   | "Within limits"
}

pub Verdict is Json

// `diary` is that of the person whose shift it is.
pub fn Shift.verdict(self, diary: Diary, limits: Limits) -> Verdict {
  spec is_over = any measure: Measure { @total(measure) > limits.most(measure) }
  claim (result == :over_a_limit) == is_over
  claim (result == :cant_tell) == (not is_over and meets_impossible_miles(@span, diary))
  claim (result == :within_limits) == (not is_over and not meets_impossible_miles(@span, diary))

  if not @breaches(limits).is_empty() { return :over_a_limit }
  if @is_in_doubt(diary) { :cant_tell } else { :within_limits }
}

// Miles that are too fast may have taken far longer than the minutes that count for them. A jump
// can have no minutes at all, so touching one is enough.
pub fn Shift.is_in_doubt(self, diary: Diary) -> Bool {
  diary.legs.any(
    leg => leg.span.from <= @span.to and @span.from <= leg.span.to and is_too_fast(leg)
  )
}

// Whether a shift holds or touches a gap of this person's that's too fast.
pub spec fn meets_impossible_miles(shift: Span, diary: Diary) -> Bool {
  any leg in diary.legs {
    is_too_fast(leg) and max(leg.span.from, shift.from) <= min(leg.span.to, shift.to)
  }
}

// A shift goes on until a full rest. So two days' work with too little rest between them is one
// shift, and their driving adds up.
pub fn Timesheet.shifts(self, limits: Limits) -> List<Shift> {
  claim every work in @on_duty { result.any(shift => shift.span.covers(work)) }
  claim every i in 1..result.size { result[i].span.from - result[i - 1].span.to >= limits.rest }

  // No shift has a full rest in it.
  claim every shift in result { is_run_of(@on_duty, shift.span, limits.rest) }

  runs(@on_duty, limits.rest).map(span => @shift(span, limits))
}

fn Timesheet.shift(self, span: Span, limits: Limits) -> Shift {
  drives = overlapping(@driving, span)
  Shift {
    span,
    driving: minutes_during(drives, span),
    window: (drives.last()?.to else span.from) - span.from,
    stint: runs(drives, limits.pause).map(stint => minutes_during(drives, stint)).max() else 0,
    // The total for seven days can't fall while someone drives, so it peaks as a drive ends.
    week: drives.map(drive => @week_before(drive)).max() else 0,
  }
}

// The time on duty in the seven days up to the end of a drive.
pub fn Timesheet.week_before(self, drive: Span) -> Int {
  minutes_during(@on_duty, Span { from: max(0, drive.to - week_minutes), to: drive.to })
}

fn minutes_during(spans: [Span], period: Span) -> Int {
  overlapping(spans, period).sum(span => span.shared_minutes(period))
}

// The spans have to be in order, as a timesheet's are. It may hold years, so this doesn't look at
// them all.
fn overlapping(spans: [Span], period: Span) -> [Span] {
  later = spans[spans.partition_point(span => span.to <= period.from)..]
  later[..later.partition_point(span => span.from < period.to)]
}

// The time off between each stretch of work and the next.
pub fn Timesheet.time_off(self) -> List<Span> {
  claim result.size == max(0, @on_duty.size - 1)
  claim every i, off in result {
    off.from == @on_duty[i].to and off.to == @on_duty[i + 1].from
  }

  var found = List<Span>()
  for i in 1..@on_duty.size {
    found.push(Span { from: @on_duty[i - 1].to, to: @on_duty[i].from })
  }

  found
}
