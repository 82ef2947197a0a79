// A table of every shift that has driving in it, or miles that are too fast to count as any.
import fields
import extra/data_table { DataTable, FilterOption }
import ../desk
import ../rules/fleet { Diary }
import ../rules/hours { Verdict, timesheet_of }
import ../rules/limits { Limits, Measure }
import ../rules/spans { Minute }
import ../words

data ShiftRow {
  person: Text,
  start: Minute,
  rest: Int?,
  driving: Int,
  window: Int,
  stint: Int,
  week: Int,
  verdict: Verdict,
}

ShiftRow is fields.Fields

fn rows_for(diary: Diary, limits: Limits) -> List<ShiftRow> {
  shifts = timesheet_of(diary).shifts(limits)
  var rows = List<ShiftRow>()
  for i, shift in shifts {
    if shift.driving == 0 and not shift.is_in_doubt(diary) { continue }
    rows.push(ShiftRow {
      person: diary.person.name,
      start: shift.span.from,
      rest: if i == 0 { none } else { shift.span.from - shifts[i - 1].span.to },
      driving: shift.driving,
      window: shift.window,
      stint: shift.stint,
      week: shift.week,
      verdict: shift.verdict(diary, limits),
    })
  }

  rows
}

pub view ShiftTable() {
  live rows = desk.diaries.flat_map(diary => rows_for(diary, desk.company_limits))
  live verdicts = Verdict.all
    .filter(verdict => @rows.any(row => row.verdict == verdict))
    .map(verdict => FilterOption { value: verdict.name, label: verdict.label })

  live columns = [
    data_table.column("person", "Person", filter: true),
    data_table.column("start", "Shift began", searchable: false),
    length_column("rest", "Rest before"),
    length_column("driving", "Driving"),
    length_column("window", "To last drive"),
    length_column("stint", "Without a break"),
    length_column("week", "In 7 days"),
    data_table.column("verdict", "Standing", options: @verdicts),
  ]

  // Verdicts sort in the order of their cases, so the worst shifts come first.
  live table =
    data_table.table(@rows, row => "{row.start} {row.person}", @columns, default_sort: "verdict")

  <section class="shifts">
    <h2>"Shifts with driving"</h2>
    <DataTable table={@table} label="Shifts">
      view cell(row, field) {
        match field {
          "person" => "{row.person}"
          "start" => "{words.moment(row.start)}"
          "rest" => "{row.rest.map(minutes => words.length(minutes)) else "–"}"
          "driving" => <Total minutes={row.driving} measure={:driving}/>
          "window" => <Total minutes={row.window} measure={:window}/>
          "stint" => <Total minutes={row.stint} measure={:stint}/>
          "week" => <Total minutes={row.week} measure={:week}/>
          else => "{row.verdict.label}"
        }
      }
    </DataTable>
  </section>
}

fn length_column(field: Str, label: Str) -> data_table.Column {
  data_table.column(field, label, numeric: true, searchable: false)
}

view Total(minutes: Int, measure: Measure) {
  if minutes > desk.company_limits.most(measure) {
    <strong class="danger">{words.length(minutes)}</strong>
  } else {
    {words.length(minutes)}
  }
}
