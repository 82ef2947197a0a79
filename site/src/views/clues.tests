import test_tabs { BrowserTab, css, open_tab }
import ../rules/example_files { farm_file }
import ../rules/spans { write_minute }
import ./helpers {
  add_rows, candidates, enter_times, go_to, open_file, open_gap, open_rows, open_two_anns, scores,
  standings,
}

with test_tabs

test "the clues add up to the candidate's points" {
  tab = open_gap(1)
  expect tab.texts(css(".clues li")) == [
    "Stopped in truck 214 at York Cold Storage, 9m before +30",
    "Seen at Carlisle Yard, 6m after +30",
    "Was the last to drive truck 214 +10",
    "Was the next to drive truck 214 +10",
  ]

  tab.click("Ray Dombrowski")
  expect tab.texts(css(".clues li")) == [
    "Went on duty at Carlisle Yard, 11h 38m after +10",
    "Went off duty at Carlisle Yard, 3h before",
  ]
}

test "being seen 69 miles from a truck that went only four is no evidence of driving it" {
  tab = open_tab("/")
  open_file(tab, "errand.csv", farm_file([
    "move,,A,2027-01-05 10:00,2027-01-05 12:30,Yard,Yard,100,104,,",
    "seen,Ann,,2027-01-05 11:15,,Farm,,,,,",
    "seen,Bo,,2027-01-05 08:30,,Yard,,,,,",
  ]))

  tab.visit("/?gap=1")
  expect candidates(tab) == ["Bo", "Ann"]
  tab.click("Ann")
  expect tab.texts(css(".clues li"))[0] == "Seen at Farm, at 11:15"
}

test "for a jump of no minutes, she stopped just before it and set off just after" {
  tab = open_two_anns()
  add_rows(tab, "b.csv", ["move,Ann Lee,B,2027-01-10 20:00,2027-01-10 22:00,Mill,Yard,592,682,,"])
  tab.visit("/?gap=2")
  enter_times(tab)
  expect scores(tab)[0] == "Ann Lee 80"
  expect tab.texts(css(".clues li"))[..2] == [
    "Stopped in truck B at Mill, just before +30",
    "Set off in truck B from Mill, just after +30",
  ]
}

test "someone's only record in the minute of a jump of no minutes counts on both sides" {
  tab = open_two_anns()
  add_rows(tab, "b.csv", ["move,Bo,B,2027-01-10 20:00,2027-01-10 22:00,Mill,Yard,592,682,,"])
  tab.visit("/?gap=2")
  enter_times(tab)
  expect scores(tab) == ["Ann Lee 70", "Bo 70", "Ann 10", "Ed 0"]
  for (name, record) in [("Ann Lee", "Stopped in truck B at"), ("Bo", "Set off in truck B from")] {
    tab.click(name)
    expect tab.texts(css(".clues li"))[..2]
      == ["{record} Mill, just before +30", "{record} Mill, just after +30"]
  }
}

test "a record that's too far off in the minute of a jump of no minutes is just before it" {
  tab = open_rows([
    "move,Bo,B,2027-01-10 19:00,2027-01-10 20:00,Mill,Mill,0,9,,",
    "move,Bo,B,2027-01-10 20:00,2027-01-10 21:00,Yard,Yard,11,20,,",
    "seen,Ann,,2027-01-10 20:00,,Mill,,,,,",
  ])

  enter_times(tab)
  tab.click("Show 1 ruled out")
  expect tab.texts(css(".alibi")) == ["Too far away: Mill, just before"]
  tab.click("Bo")
  expect tab.texts(css(".clues li")).last()
    == "Stopped in truck B at Mill, just before Out of reach"
}

// Ann's records that end at the mill at 20:00, or begin there then.
table Meeting | row: Str                                | line: Str {
  stopped     | "move,Ann,B,2027-01-10 19:00,2027-01-10 20:00,Mill,Mill,0,9,," | "Stopped in truck B at"
  off_duty    | "duty,Ann,,2027-01-10 19:00,2027-01-10 20:00,Mill,,,,," | "Went off duty at"
  seen        | "seen,Ann,,2027-01-10 20:00,,Mill,,,,," | "Seen at"
  on_duty     | "duty,Ann,,2027-01-10 20:00,2027-01-10 21:00,Mill,,,,," | "Went on duty at"
  set_off     | "move,Ann,B,2027-01-10 20:00,2027-01-10 21:00,Mill,Mill,11,20,," | "Set off in truck B from"
}

test "whatever meets in a jump's one minute, what ends is before it and what begins is after" {
  set_time_limit(120s)
  (before, after) = (Meeting.all[each(0..3)], Meeting.all[each(2..5)])
  var file = List<Text>()
  for meeting in Meeting.all {
    if meeting == before or meeting == after {
      file.push(meeting.row)
    } else if meeting is :stopped | :set_off {
      file.push(meeting.row.replace("Ann", "Bo"))
    }
  }

  tab = open_rows(file)
  lines: List<Text> = ["{before.line} Mill, just before", "{after.line} Mill, just after"]
  tab.click("Ann")
  expect tab.texts(css(".clues .muted"))[..2] == lines
  enter_times(tab)
  expect tab.texts(css(".clues li"))[..2] == lines.map(line => "{line} +30")
}

// The candidates whose lanes have the mark.
fn marked(tab: BrowserTab) -> List<Text> {
  lanes = tab.texts(css(".candidate"))
  var names = List<Text>()
  for i, name in candidates(tab) {
    if lanes[i].contains("Records disagree") { names.push(name) }
  }

  names
}

fn open_with_stop_at(clock: Str) -> BrowserTab {
  open_rows([
    "move,Ann,B,2027-01-05 07:00,2027-01-05 {clock},Yard,Mill,500,590,,",
    "seen,Ann,,2027-01-05 09:59,,Yard,,,,,",
    "move,,A,2027-01-05 10:00,2027-01-05 10:30,Yard,Shop,100,110,,",
  ])
}

test "a badge at the yard doesn't hide that she stopped 70 miles off a minute before" {
  tab = open_with_stop_at("09:58")
  expect scores(tab) == ["Ann 30", "Bo 0", "Ed 0"] and marked(tab) == ["Ann"]
  expect tab.texts(css(".clues li"))
    == ["Seen at Yard, 1m before +30", "Stopped in truck B at Mill, 2m before Out of reach"]

  tab.click("Propose Ann")
  expect standings(tab) == ["Proposed: Ann"] and marked(tab) == ["Ann"]
}

test "records disagree only if there wasn't time to come from there" {
  expect marked(open_with_stop_at("08:56")) == ["Ann"]
  expect marked(open_with_stop_at("08:55")) == []
}

type Kind = sighting | duty | signed_in | confirmed | proposed

// A record at the mill, which is 65 minutes from the yard. It ends or starts `minutes` from a gap
// that lasts from 10:00 to 10:30.
fn mill_record(name: Str, kind: Kind, is_before: Bool, minutes: Int) -> Text {
  near = if is_before { 600 - minutes } else { 630 + minutes }
  times = if is_before { [near - 30, near] } else { [near, near + 30] }
  both = times.map(it => write_minute(it)).join(",")
  match kind {
    :sighting => "seen,{name},,{write_minute(near)},,Mill,,,,,"
    :duty => "duty,{name},,{both},Mill,,,,,"
    :signed_in => "move,{name},{name},{both},Mill,Mill,0,9,,"
    :confirmed | :proposed => "move,,{name},{both},Mill,Mill,0,9,,"
  }
}

test "any record but a proposal is marked just if it's out of reach, on either side of a gap" {
  set_time_limit(120s)
  (kind, is_before) = (Kind.all[each(0..5)], each(true, false))
  var file: List<Text> = ["move,,A,1970-01-01 10:00,1970-01-01 10:30,Yard,Yard,100,110,,"]
  for (name, minutes) in [("Ann", 65), ("Bo", 64)] {
    file.push(mill_record(name, kind, is_before, minutes))
    file.push("seen,{name},,1970-01-01 09:59,,Yard,,,,,")
    file.push("seen,{name},,1970-01-01 10:31,,Yard,,,,,")
  }

  tab = open_rows(file)
  if kind is :confirmed | :proposed {
    tab.click(css(".gaps a", showing: "Truck Bo"))
    if tab.is_visible(css(".lineup footer button")) { tab.click(css(".lineup footer button")) }
    tab.click("Bo")
    tab.click(css(".decision .primary"))
    if kind == :confirmed {
      go_to(tab, "corrections")
      tab.click(css(".slip .primary"))
    }

    tab.visit("/?gap={if is_before { 3 } else { 1 }}")
  }

  due: List<Text> = if kind == :proposed { [] } else { ["Bo"] }
  expect scores(tab) == ["Ann 60", "Bo 60", "Ed 0"] and marked(tab) == due
  tab.click("Bo")
  expect tab.texts(css(".clues li")).count(line => line.contains("Mill, 1h 04m")) == due.size
}

fn coordinate(tab: BrowserTab, line: Str, name: Str) -> F64 {
  tab.attribute(css(line), name)?.to_float() else panic("the line has no {name}")
}

test "the map runs northwest from York to Carlisle, and shows Ray's way to the truck" {
  tab = open_gap(1)
  expect coordinate(tab, ".route", "x2") < coordinate(tab, ".route", "x1")
  expect coordinate(tab, ".route", "y2") < coordinate(tab, ".route", "y1")
  expect tab.texts(css(".featured text")) == ["York Cold Storage", "Carlisle Yard"]
  expect tab.count(css(".to-truck")) == 0

  tab.click("Ray Dombrowski")
  expect coordinate(tab, ".to-truck", "x1") == coordinate(tab, ".route", "x2")
  expect coordinate(tab, ".to-truck", "x2") == coordinate(tab, ".route", "x1")
}

test "a round trip is a ring as wide as the trip was long" {
  // The ring fills the 118 pixels between the margins, so the 21.3 miles are 5.5 pixels each.
  tab = open_gap(4)
  expect coordinate(tab, ".reach", "r") == 59.0 and tab.count(css(".route")) == 0
  expect tab.texts(css(".scale")) == ["10 mi"]
  expect tab.attribute(css(".scale path"), "d") == "M0 -3 V0 H55 V-3"
}

test "no name is drawn over the map's scale" {
  tab = open_two_anns()
  add_rows(tab, "depot.csv", ["place,Depot,,,,,,,,40.12,-78.66"])
  tab.visit("/?gap=1")
  expect tab.is_checked("Ann Lee") and tab.texts(css(".scale")) == ["20 mi"]
  expect tab.texts(css(".pin text")) == ["Mill", "Yard", "Depot"]
  scale = tab.bounding_box(css(".scale"))
  expect not tab.bounding_boxes(css(".pin text")).any(name => name.overlaps(scale))
}
