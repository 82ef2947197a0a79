import ./evidence
import ./fleet { Person, Stay, StayKind }
import ./helpers { span, trip, yard }
import ./legs { Assignment, Reading, Status }
import ./places { Place }
import ./spans { day, hour }

// This is almost eight days' travel from the yard.
const antipode = Place { name: "Antipode", latitude: -40.0, longitude: 103.0 }
const ann = Assignment { person: "Ann", use: :driving }

// These fall on both sides of a rest, a week and the margin.
const times: List<Int> = [
  0,
  1,
  2 * hour,
  9 * hour,
  10 * hour,
  day,
  3 * day,
  7 * day - 1,
  7 * day,
  11_470,
  8 * day,
  9 * day,
]

type Time = Int where 0 <= it < 12
type Kind = signed_in | proposed | too_fast | duty | sighting | open
data Record { pause: Time, length: Time, kind: Kind, is_far_off: Bool }
type Records = List<Record> where it.size <= 24

// Ann's diary, and every gap, whether or not it's hers.
fn diary_and_gaps(records: [Record]) -> (Diary, List<Leg>) {
  var found = List<Leg>(), stays = List<Stay>(), now = 0
  for record in records {
    from = now + times[record.pause]
    now = from + if record.kind == :sighting { 0 } else { times[record.length] }
    (when, place) = (span(from, now), if record.is_far_off { antipode } else { yard })
    status: Status = match record.kind {
      :duty | :sighting => {
        kind: StayKind = if record.kind == :duty { :duty } else { :sighting }
        stays.push(Stay { person: "Ann", kind, place, span: when })
        continue
      }
      :signed_in => :signed_in("Ann")
      :proposed => :proposed(ann)
      :too_fast => :confirmed(ann)
      :open => :open
    }

    miles: Reading = if record.kind == :too_fast { 99_999 } else { 0 }
    movement = trip("{found.size}", when, 0, miles, origin: place, destination: place)
    found.push(Leg { movement, span: when, timing: :entered, status })
  }

  person = Person { name: "Ann", role: :driver }
  hers = found.filter(leg => leg.is_driven_by("Ann"))
  (Diary { person, legs: hers, stays }, found.filter(leg => leg.is_gap()))
}

// The work and the time off that a strip of the gap's days would show.
fn strip(sheet: hours.Timesheet, gap: Leg) -> List<List<Span>> {
  frame = span(max(0, gap.span.from - day), gap.span.to + day)
  [sheet.driving, sheet.on_duty, sheet.time_off()].map(all => all.filter(it => it.overlaps(frame)))
}

test "the records around a gap give the totals, rest and verdict that all of them do" (
  records: Records,
  rest: Time,
  use: Use,
) {
  limits = Limits { rest: max(1, min(times[rest], 7 * day)), driving: 3 * day, window: 7 * day }
  (diary, gaps) = diary_and_gaps(records)
  for gap in gaps {
    (near, whole) = (Logbook(diary, limits).around(gap), diary.without(gap))
    found = effect(timesheet_of(near), gap.span, use, limits)
    due = effect(timesheet_of(whole), gap.span, use, limits)
    expect found.changes == due.changes and found.rest == due.rest
    expect found.shifts.map(it => it.span) == due.shifts.map(it => it.span)
    expect found.is_in_doubt(gap, near) == due.is_in_doubt(gap, whole)
    expect found.verdict(gap, near) == due.verdict(gap, whole)
    expect strip(found.before, gap) == strip(due.before, gap)
    expect strip(found.after, gap) == strip(due.after, gap)
    expect evidence.lineup([near], gap).ruled_out.size
      == evidence.lineup([whole], gap).ruled_out.size
  }
}

test "a sighting on the far side of the earth rules her out for almost eight days, past a proposal" {
  records = [
    Record { pause: 0, length: 0, kind: :sighting, is_far_off: true },
    Record { pause: 1, length: 1, kind: :proposed, is_far_off: false },
    Record { pause: 9, length: 2, kind: :open, is_far_off: false },
  ]

  (diary, gaps) = diary_and_gaps(records)
  expect evidence.lineup([Logbook(diary, Limits {}).around(gaps[1])], gaps[1]).ruled_out.size == 1
}

test "a gap in a year of daily work is judged by eight days of it on each side" {
  a_day = Record { pause: 5, length: 1, kind: :proposed, is_far_off: false }
  (diary, gaps) = diary_and_gaps(List.filled(365, a_day))
  expect Logbook(diary, Limits {}).around(gaps[180]).legs.size == 16
}
