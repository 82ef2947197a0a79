// Stretches of time, counted in whole minutes on the company's clock.
import json { Json }
import time

pub const hour = 60
pub const day = 24 * hour

// The minutes since 1970 began, up to the end of 9999.
pub type Minute = Int where 0 <= it < 2_932_897 * day

// A span includes its first minute and stops just before `to`.
pub data Span { from: Minute, to: Minute } where from <= to
pub Span is Json

pub fn Span.minutes(self) -> Int { @to - @from }

// Two spans that only touch don't overlap, so one trip can start in the minute that another ends.
pub fn Span.overlaps(self, other: Span) -> Bool {
  claim result == other.overlaps(self)
  claim if max(@from, other.from) < min(@to, other.to) { result }

  @from < other.to and other.from < @to
}

pub fn Span.covers(self, other: Span) -> Bool { @from <= other.from and other.to <= @to }

pub fn Span.shared_minutes(self, other: Span) -> Int {
  max(0, min(@to, other.to) - max(@from, other.from))
}

// From the first minute of any of these to the last.
pub fn extent(spans: [Span]) -> Span? {
  Span { from: try spans.map(span => span.from).min(), to: try spans.map(span => span.to).max() }
}

// Joins spans into runs. Only a pause of at least `pause` minutes ends a run.
pub fn runs(spans: [Span], pause: Int) -> List<Span> {
  require pause >= 1

  // No span is left out, so a pause between two runs never has any part of one in it.
  claim every span in spans { result.any(run => run.covers(span)) }
  claim every i in 1..result.size { result[i].from - result[i - 1].to >= pause }

  // Nothing is added: a run starts and ends as some span does, and has no whole pause in it.
  claim every run in result { is_run_of(spans, run, pause) }

  var found = List<Span>()
  sorted = spans.sorted_by(span => span.from)
  for at, span in sorted {
    invariant every done in sorted[..at] { found.any(run => run.covers(done)) }
    invariant found.is_empty() or (at > 0 and found[found.size - 1].from <= sorted[at - 1].from)

    if found.last() is some(last) and span.from - last.to < pause {
      found[found.size - 1] = Span { from: last.from, to: max(last.to, span.to) }
    } else {
      found.push(span)
    }
  }

  found
}

pub spec fn is_run_of(spans: [Span], run: Span, pause: Int) -> Bool {
  spans.any(span => span.from == run.from and span.to <= run.to)
    and spans.any(span => span.to == run.to)
    and every from in run.from..=run.to - pause {
      spans.any(span => span.from < from + pause and from < span.to)
    }
}

// Whether a minute is in any of these spans.
pub spec fn has_minute(spans: [Span], minute: Int) -> Bool {
  spans.any(span => span.from <= minute < span.to)
}

// Reads a time such as "2027-01-05 14:30". A T may stand in place of the space.
pub fn read_minute(text: Str) -> Minute? {
  written = text.replace("T", " ")
  (date_text, clock_text) = written.cut(' ')
  (hours_text, minutes_text) = (try clock_text).cut(':')
  date = try time.Date.parse(date_text)
  hours = try hours_text.parse_digits(10)
  minutes = try (try minutes_text).parse_digits(10)
  if hours >= 24 or minutes >= 60 { return none }
  Minute.of(date.day_number() * day + Int(hours) * hour + Int(minutes))
}

pub fn date_of(minute: Minute) -> time.Date { time.Date.from_day_number(minute / day) }

// The time of day, such as "04:05".
pub fn clock(minute: Minute) -> Text {
  "{(minute % day / hour).zero_pad(2)}:{(minute % hour).zero_pad(2)}"
}

pub fn write_minute(minute: Minute) -> Text { "{date_of(minute)} {clock(minute)}" }

expect read_minute("1970-01-02 01:05") == day + 65
expect read_minute("1970-01-02T01:05") == day + 65

test "a time that isn't one is refused" {
  for text in ["", "2027-01-05", "2027-02-30 10:00", "2027-01-05 24:00", "1969-12-31 23:59"] {
    expect read_minute(text) is none
  }
}

test "a time reads back as it was written" (minute: Minute) {
  expect read_minute(write_minute(minute)) == minute
}
