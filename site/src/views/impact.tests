import test_tabs { BrowserTab, css, open_tab }
import ../rules/example_files { farm_file }
import ../rules/spans { write_minute }
import ./helpers {
  add_rows, candidates, confirm_morning, enter_times, go_to, open_file, open_gap, open_rows,
  open_two_anns, propose, scores, shifts, verdicts,
}

with test_tabs

const no_driving = "There's no driving in this shift, so no driving limit applies."

test "the likeliest driver stays first though she would be over a limit" {
  tab = open_gap(1)
  expect candidates(tab)[0] == "Dana Okafor"
  expect tab.texts(css(".verdict"))
    == ["Over a limit", "Within limits", "Within limits", "Within limits"]
}

test "a drive home at the end of the day costs Dana her rest" {
  // She stopped at 17:21 after 9h 06m of driving, and was back at 04:15 to drive 2h 28m by 07:58.
  tab = open_gap(1)
  expect tab.texts(css(".rest")) == [
    "Rest falls from 10h 54m to 9h 53m. That's under 10h, so the shifts on either side count as one.",
  ]
  expect tab.texts(css(".logs [data-kind=rest]")) == ["10h 54m"]
  expect tab.texts(css(".logs [data-kind=short-rest]")) == ["9h 53m"]
  expect tab.texts(css(".totals > div"))[..3] == [
    "Driving in the shift 9h 06m → 12h 26m exceeds 10h",
    "Shift start to last drive 11h 51m → 26h 28m exceeds 13h",
    "Driving without a break 2h 28m of 7h",
  ]
  expect tab.attribute(css(".totals > :first-child .before"), "style") == "width: 68%;"
  expect tab.attribute(css(".totals > :first-child .after"), "style") == "width: 93%;"
}

test "a mechanic on the clock loses no rest to a road test or a yard move" {
  // Ray has worked two days of 8h 30m, and came in at 06:00 for a road test that ended at 10:01.
  tab = open_gap(4)
  expect tab.texts(css(".rest")) == ["Already on duty at the time, so no rest is lost."]
  expect tab.texts(css(".totals > div")) == [
    "Driving in the shift 0m → 41m of 10h",
    "Shift start to last drive 0m → 4h 01m of 13h",
    "Driving without a break 0m → 41m of 7h",
    "On duty in 7 days 21h 01m of 60h",
  ]

  expect open_gap(3).is_visible(no_driving)
}

test "a broken rest is flagged even when no driving limit is passed" {
  tab = open_tab("/")
  open_file(tab, "shop.csv", farm_file([
    "duty,Bo,,2027-01-05 10:00,2027-01-05 18:00,Yard,,,,,",
    "move,,A,2027-01-05 23:55,2027-01-06 00:00,Yard,Yard,0,0.2,,",
    "duty,Bo,,2027-01-06 06:00,2027-01-06 14:00,Yard,,,,,",
  ]))
  go_to(tab, "queue")
  expect tab.texts(css(".verdict")) == ["Rest cut short", "Within limits"]
  expect tab.texts(css(".logs [data-kind=short-rest]")) == ["5h 55m", "6h"]
}

const too_fast = "These miles can't have been driven in this time. Check the odometer."

// Truck A's odometer jumps at 08:00, from 100 to the first of these readings.
fn jump_to(readings: Str) -> List<Text> {
  [
    "move,Ann,A,2027-01-05 06:00,2027-01-05 08:00,Mill,Yard,10,100,,",
    "move,Ann,A,2027-01-05 08:00,2027-01-05 11:00,Yard,Mill,{readings},,",
  ]
}

test "700 miles in no time have a warning, and nobody is within limits for them" {
  tab = open_rows(jump_to("800,890"))
  expect tab.is_visible(too_fast)
  enter_times(tab)
  expect tab.is_visible(too_fast) and scores(tab) == ["Ann 80", "Bo 0", "Ed 0"]
  expect verdicts(tab) == ["Can't tell", "Can't tell", "Can't tell"]

  tab.click("Propose Ann")
  go_to(tab, "corrections")
  expect tab.is_visible(too_fast)
  go_to(tab, "odometers")
  expect tab.texts(css(".trucks tbody tr")) == ["A 10.0 890.0 880.0 880.0 0.0"]
  expect shifts(tab) == ["Ann Tue, Jan 5, 06:00 – 5h 5h 5h 5h Can't tell"]

  tab.type("Driving in a shift", "4h")
  expect shifts(tab) == ["Ann Tue, Jan 5, 06:00 – 5h 5h 5h 5h Over a limit"]
  go_to(tab, "queue")
  expect verdicts(tab) == ["Over a limit", "Can't tell", "Can't tell"]

  go_to(tab, "hours")
  tab.type("Driving in a shift", "10h")
  go_to(tab, "queue")
  tab.click("Take back")
  expect shifts(tab) == ["Ann Tue, Jan 5, 06:00 – 5h 5h 5h 5h Within limits"]
}

test "a jump of no minutes may have three miles, and no more" {
  expect not open_rows(jump_to("103,193")).is_visible(too_fast)
  expect open_rows(jump_to("103.1,193"), browser: "other").is_visible(too_fast)
}

test "a move of half an hour may have 43 miles, and no more" {
  move = "move,,A,2027-01-05 10:00,2027-01-05 10:30,Yard,Shop,100,143,,"
  tab = open_rows([move])
  expect not tab.is_visible(too_fast)
  expect verdicts(tab) == ["Within limits", "Within limits", "Within limits"]
  tab.click("Propose Ann")
  go_to(tab, "corrections")
  expect not tab.is_visible(too_fast)

  faster = open_rows([move.replace("143", "143.1")], browser: "other")
  expect faster.is_visible(too_fast)
  expect verdicts(faster) == ["Can't tell", "Can't tell", "Can't tell"]
}

test "impossible miles put their shift in doubt in other gaps' rankings, and no other shift" {
  tab = open_rows(
    jump_to("800,890") + [
      "move,,A,2027-01-05 11:10,2027-01-05 12:40,Mill,Yard,890,980,,",
      "move,,A,2027-01-06 06:00,2027-01-06 07:30,Yard,Mill,980,1070,,",
    ]
  )

  enter_times(tab)
  tab.click("Propose Ann")
  tab.visit("/?gap=2")
  expect candidates(tab) == ["Ann", "Bo", "Ed"] and not tab.is_visible(too_fast)
  expect verdicts(tab) == ["Can't tell", "Within limits", "Within limits"]
  tab.visit("/?gap=3")
  expect verdicts(tab) == ["Within limits", "Within limits", "Within limits"]
}

test "a shift whose only driving is impossible is listed, after those that are over a limit" {
  tab = open_rows(
    jump_to("800,890") + [
      "duty,Ed,,2027-01-05 07:00,2027-01-05 08:00,Yard,,,,,",
      "move,Bo,B,2027-01-05 06:00,2027-01-05 14:00,Yard,Yard,0,400,,",
    ]
  )

  enter_times(tab)
  tab.click("Ed")
  expect not tab.is_visible(no_driving)
  tab.click("Propose Ed")
  expect shifts(tab) == [
    "Bo Tue, Jan 5, 06:00 – 8h 8h 8h 8h Over a limit",
    "Ed Tue, Jan 5, 07:00 – 0m 0m 0m 0m Can't tell",
    "Ann Tue, Jan 5, 06:00 – 5h 5h 5h 5h Within limits",
  ]

  tab.type(css(".shifts input[type=search]"), "Can't tell")
  expect tab.texts(css(".shifts tbody tr")) == ["Ed Tue, Jan 5, 07:00 – 0m 0m 0m 0m Can't tell"]
}

fn begin_notes(tab: BrowserTab) -> List<Text> {
  tab.texts(css("main p")).filter(text => text.starts_with("Records begin"))
}

test "totals say where the records begin, if that's less than a week before the gap" {
  note = "Records begin Mon, Jan 4, 06:00. Earlier work isn't counted."
  start = each("05:59", "06:00")
  tab = open_rows([
    "duty,Bo,,2027-01-04 06:00,2027-01-04 07:00,Yard,,,,,",
    "move,,A,2027-01-11 {start},2027-01-11 06:30,Yard,Shop,100,110,,",
  ])

  due: List<Text> = if start == "05:59" { [note] } else { [] }
  expect tab.is_checked("Ann") and verdicts(tab)[0] == "Within limits" and begin_notes(tab) == due
  tab.click("Propose Ann")
  go_to(tab, "corrections")
  expect begin_notes(tab) == due
  go_to(tab, "hours")
  expect begin_notes(tab) == [note]
}

test "work that's over eight days off still bounds the rest, and moves where the records begin" {
  tab = open_two_anns()
  propose(tab, "Ann Lee")
  expect begin_notes(tab).size == 1
  confirm_morning(tab)
  add_rows(tab, "far.csv", [
    "duty,Ann Lee,,2027-01-01 06:00,2027-01-01 08:00,Yard,,,,,",
    "duty,Ann Lee,,2027-01-30 06:00,2027-01-30 08:00,Yard,,,,,",
  ])

  tab.visit("/?gap=1")
  expect tab.texts(css(".rest")) == ["Rest falls from 219h to 217h, which is still a full rest."]
  expect tab.texts(css(".totals > div"))[3] == "On duty in 7 days 9h → 11h of 60h"
  expect begin_notes(tab) == []
}

// A row for each kind of record, which can be the first in a file.
const first_records = [
  "seen,Bo,,1970-01-01 01:00,,Yard,,,,,",
  "duty,Bo,,1970-01-01 01:00,1970-01-01 09:00,Yard,,,,,",
  "move,Bo,B,1970-01-01 01:00,1970-01-01 02:00,Yard,Yard,0,9,,",
  "move,,B,1970-01-01 01:00,1970-01-01 02:00,Yard,Yard,0,9,,",
]

test "whatever the first record is, every gap's totals have the note just in its first 168 hours" {
  set_time_limit(120s)
  note = "Records begin Thu, Jan 1, 01:00. Earlier work isn't counted."
  (first, early) = (first_records[each(0..4)], each(0, 1))
  start = (1 + 168) * 60 - early
  (from, to) = (write_minute(start), write_minute(start + 10))

  // Truck A has a move at those times, truck C a yard move, and truck D a jump that's given them.
  tab = open_rows([
    "move,,A,{from},{to},Yard,Shop,0,5,,",
    "move,,C,{from},{to},Yard,Yard,0,1,,",
    "move,Bo,D,1970-01-02 01:00,1970-01-02 02:00,Yard,Yard,0,9,,",
    "move,Bo,D,1970-01-09 01:00,1970-01-09 02:00,Yard,Yard,14,20,,",
    first,
  ])

  jump = if first.starts_with("move,,") { 2 } else { 1 }
  tab.visit("/?gap={jump}")
  enter_times(tab, from: from.replace(" ", "T"))
  for number in 1..=jump + 2 {
    tab.visit("/?gap={number}")
    expect begin_notes(tab) == if early == 1 or number < jump { [note] } else { [] }
  }
}

test "the sample has no doubts about any gap, except that its records are short" {
  set_time_limit(120s)
  note = "Records begin Mon, Jan 4, 05:30. Earlier work isn't counted."

  // The first letter of each candidate's verdict. The jump has no times, and so no verdicts.
  due = ["OWWWWWW", "OOOWWWW", "WWWWW", "WWWWW", "WWWWW", "", "WWO", "WWWW"]
  tab = open_tab("/")
  for index, letters in due {
    tab.visit("/?gap={index + 1}")
    tab.click(css(".lineup footer button"))
    expect verdicts(tab).map(it => it.first_bytes(1)).join("") == letters
    expect not tab.is_visible(too_fast) and not tab.screen().contains("Records disagree")
    expect begin_notes(tab) == if letters.is_empty() { [] } else { [note] }
  }
}
