import json
import test_tabs { css, open_tab }
import ../desk
import ../rules/evidence
import ../rules/example_files { farm_file }
import ../rules/limits { Limits, Setting }
import ../rules/records
import ./helpers { candidates, enter_times, open_file, open_gap, standings, store_work }

with test_tabs

test "candidates are listed by evidence, and the rest have their reasons" {
  tab = open_gap(1)
  expect tab.texts(css(".facts"))
    == ["Truck 214 Mon, Jan 4, 17:30–18:22 York Cold Storage → Carlisle Yard"]
  expect candidates(tab) == ["Dana Okafor", "Marcus Tate", "Tess Lindqvist", "Ray Dombrowski"]
  expect tab.texts(css(".points")) == ["Strong 80", "Some 30", "Some 30", "Weak 10"]
  expect tab.is_checked("Dana Okafor")

  tab.click("Show 3 more and 1 ruled out")
  expect candidates(tab)[4..] == ["Walt Brennan", "June Kowalski", "Priya Nair"]
  expect tab.texts(css(".alibi")) == ["On duty at Scranton Depot at the time"]
}

test "a jump keeps someone who was seen on the way, until its times leave them too far off" {
  tab = open_tab("/")
  open_file(tab, "jump.csv", farm_file([
    "move,Bo,A,2027-01-05 00:30,2027-01-05 01:00,Yard,Yard,90,100,,",
    "move,,A,2027-01-05 03:30,2027-01-05 04:00,Port,Port,240,241,,",
    "seen,Ann,,2027-01-05 02:15,,Farm,,,,,",
    "seen,Bo,,2027-01-05 02:15,,Yard,,,,,",
  ]))

  tab.visit("/?gap=1")
  tab.click("Show 1 ruled out")
  expect candidates(tab) == ["Ann"]
  expect tab.texts(css(".alibi")) == ["Never free and near enough for long enough"]

  enter_times(tab, to: "2027-01-05T03:00")
  expect candidates(tab).is_empty()
  expect tab.texts(css(".alibi"))
    == ["Too far away: Farm, at 02:15", "Too far away: Yard, at 02:15"]
}

test "someone who is chosen stays in view when the list is shortened" {
  tab = open_gap(1)
  tab.click("Show 3 more and 1 ruled out")
  tab.click("Priya Nair")
  tab.click("Show fewer")
  expect candidates(tab)[4..] == ["Priya Nair"] and tab.is_checked("Priya Nair")
}

test "the strips put each record at its time" {
  // The frame runs for 772 minutes from 11:30. The move starts after 360 of them and takes 52.
  tab = open_gap(1)
  expect tab.attribute(css(".truck [data-kind=gap]"), "style") == "left: 46.63%; width: 6.74%;"

  // Dana's badge was seen at 18:28, and she has four drives in the frame.
  dana = ".person:has(:checked)"
  expect tab.attribute(css("{dana} [data-kind=sighting]"), "style") == "left: 54.15%; width: 0%;"
  expect tab.count(css("{dana} [data-kind=driving]")) == 4
}

// The page ranks each of the sample's gaps just as the rules do, which are never given any limits.
// This returns the verdicts that it showed for each gap.
fn verdicts_when_ranked_under(limits: Limits) -> List<List<Text>> {
  company = records.read(desk.sample)
  gaps = company.ledger.legs.filter(leg => leg.is_gap()).sorted_by(leg => leg.movement.span.from)
  tab = open_tab("/")
  likeliest = standings(tab)
  store_work(tab, "\{\"limits\":{json.encode(limits)}}")

  var verdicts = List<List<Text>>()
  for index, gap in gaps {
    tab.visit("/?gap={index + 1}")
    if tab.count(css(".lineup footer button")) > 0 { tab.click(css(".lineup footer button")) }
    due = evidence.lineup(company.diaries(), gap).candidates
    expect candidates(tab) == due.map(it => it.person.name)
    expect tab.texts(css(".points b")) == due.map(it => "{it.points()}")
    expect tab.is_checked(due[0].person.name) and standings(tab) == likeliest
    verdicts.push(tab.texts(css(".verdict")))
  }

  verdicts
}

// The limits at their loosest, but for these at their strictest.
fn tightened(settings: [Setting]) -> Limits {
  var limits = Limits {}
  for it in Setting.all {
    is_time_off = it is :rest | :pause
    limits = limits.changed(it, if settings.has(it) == is_time_off { it.most } else { it.least })
  }

  limits
}

test "every gap is ranked alike under the strictest limits and the loosest" {
  set_time_limit(120s)
  strict = verdicts_when_ranked_under(tightened(Setting.all))
  loose = verdicts_when_ranked_under(tightened([]))

  // The limits did bite: someone who would be over one was still ahead of someone who wouldn't.
  expect strict.count(row => row.first() == "Over a limit" and row.has("Within limits")) >= 3
  expect loose.all(row => not row.has("Over a limit"))
}

test "every gap is ranked alike when just one limit is strict" {
  set_time_limit(120s)
  _ = verdicts_when_ranked_under(tightened([Setting.all[each(0..6)]]))
}
