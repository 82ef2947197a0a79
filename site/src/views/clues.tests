import test_tabs { BrowserTab, css, open_tab }
import ../rules/helpers as rows
import ./helpers { candidates, open_file, open_gap, open_rows, scores, standings }

with test_tabs

test "the clues add up to the candidate's points" {
  tab = open_gap(1)
  expect tab.texts(css(".clues li")) == [
    "Stopped in truck 214 at York Cold Storage, 9m before +30",
    "Seen at Carlisle Yard, 6m after +30",
    "Was the last to drive truck 214 +10",
    "Was the next to drive truck 214 +10",
  ]

  tab.click("Ray Dombrowski")
  expect tab.texts(css(".clues li")) == [
    "Went on duty at Carlisle Yard, 11h 38m after +10",
    "Went off duty at Carlisle Yard, 3h before",
  ]
}

test "being seen 69 miles from a truck that went only four is no evidence of driving it" {
  tab = open_tab("/")
  open_file(tab, "errand.csv", rows.file([
    "move,,A,2027-01-05 10:00,2027-01-05 12:30,Yard,Yard,100,104,,",
    "seen,Ann,,2027-01-05 11:15,,Farm,,,,,",
    "seen,Bo,,2027-01-05 08:30,,Yard,,,,,",
  ]))

  tab.visit("/?gap=1")
  expect candidates(tab) == ["Bo", "Ann"]
  tab.click("Ann")
  expect tab.texts(css(".clues li"))[0] == "Seen at Farm, at 11:15"
}

// The candidates whose lanes have the mark.
fn marked(tab: BrowserTab) -> List<Text> {
  lanes = tab.texts(css(".candidate"))
  var names = List<Text>()
  for i, name in candidates(tab) {
    if lanes[i].contains("Records disagree") { names.push(name) }
  }

  names
}

fn open_with_stop_at(clock: Str) -> BrowserTab {
  open_rows([
    "move,Ann,B,2027-01-05 07:00,2027-01-05 {clock},Yard,Mill,500,590,,",
    "seen,Ann,,2027-01-05 09:59,,Yard,,,,,",
    "move,,A,2027-01-05 10:00,2027-01-05 10:30,Yard,Shop,100,110,,",
  ])
}

test "a badge at the yard doesn't hide that she stopped 70 miles off a minute before" {
  tab = open_with_stop_at("09:58")
  expect scores(tab) == ["Ann 30", "Bo 0", "Ed 0"] and marked(tab) == ["Ann"]
  expect tab.texts(css(".clues li"))
    == ["Seen at Yard, 1m before +30", "Stopped in truck B at Mill, 2m before Out of reach"]

  tab.click("Propose Ann")
  expect standings(tab) == ["Proposed: Ann"] and marked(tab) == ["Ann"]
}

test "records disagree only if there wasn't time to come from there" {
  expect marked(open_with_stop_at("08:56")) == ["Ann"]
  expect marked(open_with_stop_at("08:55")) == []
}

fn coordinate(tab: BrowserTab, line: Str, name: Str) -> F64 {
  tab.attribute(css(line), name)?.to_float() else panic("the line has no {name}")
}

test "the map runs northwest from York to Carlisle, and shows Ray's way to the truck" {
  tab = open_gap(1)
  expect coordinate(tab, ".route", "x2") < coordinate(tab, ".route", "x1")
  expect coordinate(tab, ".route", "y2") < coordinate(tab, ".route", "y1")
  expect tab.texts(css(".featured text")) == ["York Cold Storage", "Carlisle Yard"]
  expect tab.count(css(".to-truck")) == 0

  tab.click("Ray Dombrowski")
  expect coordinate(tab, ".to-truck", "x1") == coordinate(tab, ".route", "x2")
  expect coordinate(tab, ".to-truck", "x2") == coordinate(tab, ".route", "x1")
}

test "a round trip is a ring as wide as the trip was long" {
  // The ring fills the 118 pixels between the margins, so the 21.3 miles are 5.5 pixels each.
  tab = open_gap(4)
  expect coordinate(tab, ".reach", "r") == 59.0 and tab.count(css(".route")) == 0
  expect tab.texts(css(".scale")) == ["10 mi"]
  expect tab.attribute(css(".scale path"), "d") == "M0 -3 V0 H55 V-3"
}
