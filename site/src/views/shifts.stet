// A table of every shift that has driving in it.
import fields
import extra/data_table { DataTable }
import ../desk
import ../rules/fleet { Diary }
import ../rules/hours { timesheet_of }
import ../rules/limits { Limits, Measure }
import ../rules/spans { Minute }
import ../words

data ShiftRow {
  person: Text,
  start: Minute,
  rest: Int?,
  driving: Int,
  window: Int,
  stint: Int,
  week: Int,
  verdict: Text,
}

ShiftRow is fields.Fields

fn rows_for(diary: Diary, limits: Limits) -> List<ShiftRow> {
  shifts = timesheet_of(diary).shifts(limits)
  var rows = List<ShiftRow>()
  for i, shift in shifts {
    if shift.driving == 0 { continue }
    rows.push(ShiftRow {
      person: diary.person.name,
      start: shift.span.from,
      rest: if i == 0 { none } else { shift.span.from - shifts[i - 1].span.to },
      driving: shift.driving,
      window: shift.window,
      stint: shift.stint,
      week: shift.week,
      verdict: if shift.breaches(limits).is_empty() { "Within limits" } else { "Over a limit" },
    })
  }

  rows
}

pub view ShiftTable() {
  live columns = [
    data_table.column("person", "Person", filter: true),
    data_table.column("start", "Shift began", searchable: false),
    length_column("rest", "Rest before"),
    length_column("driving", "Driving"),
    length_column("window", "To last drive"),
    length_column("stint", "Without a break"),
    length_column("week", "In 7 days"),
    data_table.column("verdict", "Standing", filter: true),
  ]

  live rows = desk.diaries.flat_map(diary => rows_for(diary, desk.company_limits))

  // "Over a limit" sorts before "Within limits", so those shifts come first.
  live table =
    data_table.table(@rows, row => "{row.start} {row.person}", @columns, default_sort: "verdict")

  <section class="shifts">
    <h2>"Shifts with driving"</h2>
    <DataTable table={@table} label="Shifts">
      view cell(row, field) {
        match field {
          "person" => "{row.person}"
          "start" => "{words.moment(row.start)}"
          "rest" => "{row.rest.map(minutes => words.length(minutes)) else "–"}"
          "driving" => <Total minutes={row.driving} measure={:driving}/>
          "window" => <Total minutes={row.window} measure={:window}/>
          "stint" => <Total minutes={row.stint} measure={:stint}/>
          "week" => <Total minutes={row.week} measure={:week}/>
          else => "{row.verdict}"
        }
      }
    </DataTable>
  </section>
}

fn length_column(field: Str, label: Str) -> data_table.Column {
  data_table.column(field, label, numeric: true, searchable: false)
}

view Total(minutes: Int, measure: Measure) {
  if minutes > desk.company_limits.most(measure) {
    <strong class="danger">{words.length(minutes)}</strong>
  } else {
    {words.length(minutes)}
  }
}
