// The screen with the company's limits, and everyone's hours under them.
import icons { Icon }
import ../desk
import ../rules/fleet { Diary }
import ../rules/hours { timesheet_of, week_minutes }
import ../rules/limits { Limit, Setting }
import ../rules/spans { Minute, Span, day }
import ../sentences
import ../words
import ../work/changes
import ./shifts { ShiftTable }
import ./strip { Block, KeyItem, Ruler, Strip, StripKey }

pub view Hours() {
  <main class="flow">
    <header>
      <hgroup>
        <h1>"Hours"</h1>
        <p>"Totals include what's proposed as well as what's confirmed."</p>
        if desk.period is some(period) { <p>{sentences.records_begin(period.from)}</p> }
      </hgroup>
    </header>
    <LimitsCard/>
    if desk.period is some(period) { <WeekCard key={period.from} period={period}/> }
    <ShiftTable/>
  </main>
}

view LimitsCard() {
  <div class="card stack">
    <h2>"The company's limits"</h2>
    <div class="limits">
      for setting in Setting.all {
        <label>
          {setting.label}
          <select
            value={Int(desk.company_limits.get(setting))}
            on.change={
              if Limit.of(value) is some(minutes) { await changes.set_limit(setting, minutes) }
            }
          >
            for minutes in setting.choices() {
              <option value={minutes}>{words.length(minutes)}</option>
            }
          </select>
        </label>
      }
    </div>
  </div>
}

// Up to seven whole days of the period, counting weeks from its first midnight.
fn week_of(period: Span, week: Int) -> Span {
  from = period.from / day * day + week * week_minutes
  last_midnight = Minute.of(period.to.ceil_div(day) * day) else period.to
  Span { from, to: min(from + week_minutes, last_midnight) }
}

view WeekCard(period: Span) {
  var wanted = 0

  live last_week = max(0, (period.to - 1 - period.from / day * day) / week_minutes)
  live week = min(@wanted, @last_week)
  live frame = week_of(period, @week)

  <div class="card stack week">
    <div class="row">
      <h2>"{words.date(@frame.from)} to {words.date(max(@frame.from, @frame.to - 1))}"</h2>
      if @last_week > 0 {
        <button
          class="ghost icon"
          aria-label="Earlier week"
          disabled={@week == 0}
          on.click={@wanted = @week - 1}
        >
          <Icon name={icons.chevron_left}/>
        </button>
        <button
          class="ghost icon"
          aria-label="Later week"
          disabled={@week == @last_week}
          on.click={@wanted = @week + 1}
        >
          <Icon name={icons.chevron_right}/>
        </button>
      }
      <div class="end">
        <StripKey>
          <KeyItem kind="gap" label="Assigned move"/>
          <KeyItem kind="breach" label="Shift over a limit"/>
        </StripKey>
      </div>
    </div>
    <div class="lanes">
      <span></span>
      <Ruler frame={@frame}/>
      for diary in desk.diaries key diary.person.name { <Lane diary={diary} frame={@frame}/> }
    </div>
  </div>
}

view Lane(diary: Diary, frame: Span) {
  live sheet = timesheet_of(diary)
  live over =
    @sheet.shifts(desk.company_limits).filter(it => not it.breaches(desk.company_limits).is_empty())

  <span>{diary.person.name}</span>
  <Strip frame={frame} sheet={@sheet}>
    for leg in diary.legs if leg.is_gap() key leg.movement.id() {
      <Block frame={frame} span={leg.span} kind="gap"/>
    }
    for shift in @over key shift.span.from {
      <Block frame={frame} span={shift.span} kind="breach"/>
    }
  </Strip>
}

expect week_of(Span { from: 90, to: 9 * day + 5 }, 0) == Span { from: 0, to: 7 * day }
expect week_of(Span { from: 90, to: 9 * day + 5 }, 1) == Span { from: 7 * day, to: 10 * day }
