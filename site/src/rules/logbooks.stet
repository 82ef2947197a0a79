// Cuts a person's records down to those that bear on one gap. They may go back years, and going
// through them all for each of hundreds of gaps takes minutes.
import ./effects { effect, loses_same_rest }
import ./fleet { Diary }
import ./hours { timesheet_of, week_minutes }
import ./legs { Leg, Use }
import ./limits { Limits }
import ./places { longest_journey }
import ./spans { Span, runs }

// Work that's further from a gap shares no seven days with it, and no record there is out of reach.
const margin = max(week_minutes, longest_journey)

// A diary, with the times of its shifts under some limits.
pub type Logbook { pub readonly diary: Diary, shifts: List<Span> }

pub fn Logbook.new(take diary: Diary, limits: Limits) -> Logbook {
  shifts = runs(timesheet_of(diary).on_duty, limits.rest)
  Logbook { diary, shifts }
}

// The records by which to judge this person for a gap, which is itself left out. They hold the
// whole of each shift that comes within the margin, and the work that ends the rest on either side.
pub fn Logbook.around(self, gap: Leg) -> Diary {
  // No work is made up, and none near the gap is left out, where it would pass for rest.
  claim every minute in gap.span.from - margin..gap.span.to + margin {
    is_at_work(result, minute) == is_at_work(@diary.without(gap), minute)
  }

  from = @shifts.last_where(shift => shift.to < gap.span.from - margin)?.to else 0
  to = @shifts.first_where(shift => shift.from > gap.span.to + margin)?.from else Int.max_value()
  Diary {
    person: @diary.person,
    legs: @diary.legs.filter(leg => from <= leg.span.to and leg.span.from <= to),
    stays: @diary.stays.filter(stay => from <= stay.span.to and stay.span.from <= to),
  }.without(gap)
}

spec fn is_at_work(diary: Diary, minute: Int) -> Bool {
  diary.legs.any(leg => leg.span.from <= minute < leg.span.to)
    or diary.stays.any(stay => stay.kind == :duty and stay.span.from <= minute < stay.span.to)
}

// The records that are left out never hide a rest that's lost, or make one up.
pub proof fn shows_lost_rest(logbook: Logbook, gap: Leg, use: Use, limits: Limits) {
  spec near = timesheet_of(logbook.around(gap))
  spec whole = timesheet_of(logbook.diary.without(gap))

  claim effect(near, gap.span, use, limits).loses_full_rest
    == effect(whole, gap.span, use, limits).loses_full_rest

  loses_same_rest(near, whole, gap.span, limits.rest)
  loses_same_rest(whole, near, gap.span, limits.rest)
}
