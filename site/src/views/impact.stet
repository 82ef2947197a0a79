// What an assignment does to someone's rest and totals.
import ../desk
import ../rules/effects { Change }
import ../rules/hours { Timesheet, Verdict, week_minutes }
import ../rules/legs { Assignment, Leg }
import ../rules/spans { Span, hour }
import ../rules/steps { is_too_fast }
import ../sentences
import ../words
import ./strip { Block, Ruler, Strip, frame_around }

pub view ImpactCard(gap: Leg, assignment: Assignment) {
  <section class="card impact">
    <h2>"What it does to {assignment.person}'s rest"</h2>
    <Impact gap={gap} assignment={assignment}/>
  </section>
}

pub view Impact(gap: Leg, assignment: Assignment) {
  live effect = desk.effect_of(gap, assignment)
  live is_in_doubt = @effect.is_in_doubt(gap, desk.diary_of(assignment.person))
  live frame = frame_around(gap.span, 15 * hour)

  <div class="logs">
    <span></span>
    <Ruler frame={@frame}/>
    <small>"Without"</small>
    <Strip frame={@frame} sheet={@effect.before}>
      <TimeOff frame={@frame} sheet={@effect.before}/>
    </Strip>
    <small>"With"</small>
    <Strip frame={@frame} sheet={@effect.after}>
      <TimeOff
        frame={@frame}
        sheet={@effect.after}
        broken_by={if @effect.loses_full_rest { gap.span } else { none }}
      />
      <Block frame={@frame} span={gap.span} kind="gap"/>
    </Strip>
  </div>
  <p class="rest" class.over={@effect.loses_full_rest}>
    {sentences.rest(@effect, desk.company_limits.rest)}
  </p>
  <dl class="totals">
    for change in @effect.changes if change.after > 0 { <Total change={change}/> }
  </dl>
  if @effect.changes.all(change => change.after == 0) and not @is_in_doubt {
    <p class="muted">"There's no driving in this shift, so no driving limit applies."</p>
  }
  if desk.period is some(period) and gap.span.from - period.from < week_minutes {
    <p class="muted">{sentences.records_begin(period.from)}</p>
  }
}

// Labels each stretch of time off that's wide enough to hold its label, and marks the pieces of
// a full rest that was broken.
view TimeOff(frame: Span, sheet: Timesheet, broken_by: Span? = none) {
  for off in sheet.time_off() if off.shared_minutes(frame) * 7 >= frame.minutes() key off.from {
    is_broken = broken_by is some(move) and (off.to == move.from or off.from == move.to)
    kind: Literal = if is_broken { "short-rest" } else { "rest" }
    <Block frame={frame} span={off} kind={kind} label={words.length(off.minutes())}/>
  }
}

// The limit is at the same place on every bar, which leaves room to show a total that's past it.
fn bar_percent(minutes: Int, limit: Int) -> Int { min(100, minutes * 75 / limit) }

view Total(change: Change) {
  <div class.over={change.is_over()}>
    <dt>{change.measure.label}</dt>
    <dd class="bar" aria-hidden="true">
      <span class="after" style.width="{bar_percent(change.after, change.limit)}%"></span>
      <span class="before" style.width="{bar_percent(change.before, change.limit)}%"></span>
    </dd>
    <dd>
      if change.before != change.after { "{words.length(change.before)} → " }
      <b>{words.length(change.after)}</b>
      <small>
        if change.is_over() { " exceeds " } else { " of " } {words.length(change.limit)}
      </small>
    </dd>
  </div>
}

pub view SpeedWarning(gap: Leg) {
  if is_too_fast(gap) {
    <p class="alert warning">
      "These miles can't have been driven in this time. Check the odometer."
    </p>
  }
}

pub view VerdictBadge(verdict: Verdict) {
  <span
    class="badge verdict"
    class.danger={verdict is :over_a_limit | :rest_cut_short}
    class.warning={verdict == :cant_tell}
  >
    {verdict.label}
  </span>
}
