// A stretch of time drawn from left to right, with work as blocks along it.
import ../rules/hours { Timesheet }
import ../rules/spans { Minute, Span, clock, day, hour }
import ../words

// A span with some time on each side of it.
pub fn frame_around(span: Span, margin: Int) -> Span {
  Span { from: max(0, span.from - margin), to: Minute.of(span.to + margin) else span.to }
}

fn percent(minutes: Int, frame: Span) -> F64 {
  (100.0 * F64(minutes) / F64(max(1, frame.minutes()))).round_to(2)
}

pub view Strip(frame: Span, sheet: Timesheet, children: view()) {
  <span class="strip" aria-hidden="true">
    for span in sheet.on_duty key span.from { <Block frame={frame} span={span} kind="duty"/> }
    for span in sheet.driving key span.from { <Block frame={frame} span={span} kind="driving"/> }
    children()
  </span>
}

// The style sheet gives each kind its look.
pub view Block(frame: Span, span: Span, kind: Literal, label: Str = "") {
  if span.overlaps(frame) {
    <span
      class="block"
      data-kind={kind}
      style.left="{percent(max(0, span.from - frame.from), frame)}%"
      style.width="{percent(span.shared_minutes(frame), frame)}%"
    >
      {label}
    </span>
  }
}

pub view Ruler(frame: Span) {
  <span class="ruler" aria-hidden="true">
    for tick in ticks(frame) {
      <span style.left="{percent(tick - frame.from, frame)}%" class.midnight={tick % day == 0}>
        if tick % day == 0 { {words.weekday(tick)} } else { {clock(tick)} }
      </span>
    }
  </span>
}

// Round times inside the frame, few enough that their labels fit.
fn ticks(frame: Span) -> List<Minute> {
  least = frame.minutes().ceil_div(7)
  step = [2 * hour, 3 * hour, 6 * hour, 12 * hour].first_where(it => it >= least)
    else least.ceil_div(day) * day

  var found = List<Minute>()
  for count in frame.from.ceil_div(step)..frame.to.ceil_div(step) { found.push(count * step) }
  found
}

pub view StripKey(children: view()) {
  <ul class="strip-key" aria-hidden="true">
    <KeyItem kind="driving" label="Driving"/>
    <KeyItem kind="duty" label="On duty"/>
    children()
  </ul>
}

pub view KeyItem(kind: Literal, label: Str) { <li data-kind={kind}>{label}</li> }

expect ticks(Span { from: 50, to: 12 * hour }) == [120, 240, 360, 480, 600]
expect ticks(Span { from: 0, to: 9000 * day }).size == 7
