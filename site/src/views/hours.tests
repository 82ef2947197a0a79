import test_tabs { BrowserTab, css, open_tab }
import ../rules/example_files { farm_file }
import ./helpers { candidates, go_to, open_file, open_gap }

with test_tabs

fn first_shift(tab: BrowserTab) -> Text { tab.texts(css(".shifts tbody tr"))[0] }

test "a proposal that joins two shifts shows in everyone's hours" {
  tab = open_tab("/?screen=hours")
  expect tab.texts(css(".week h2")) == ["Mon, Jan 4 to Thu, Jan 7"]
  expect tab.count(css(".lanes [data-kind=breach]")) == 0
  expect tab.texts(css(".shifts tbody tr"))[..2] == [
    "Dana Okafor Mon, Jan 4, 05:30 – 9h 06m 11h 51m 2h 28m 11h 51m Within limits",
    "Dana Okafor Tue, Jan 5, 04:15 10h 54m 2h 28m 3h 43m 1h 14m 15h 34m Within limits",
  ]

  go_to(tab, "queue")
  tab.click("Propose Dana Okafor")
  go_to(tab, "hours")
  expect first_shift(tab)
    == "Dana Okafor Mon, Jan 4, 05:30 – 12h 26m 26h 28m 2h 28m 16h 26m Over a limit"
  expect tab.texts(css(".shifts .danger")) == ["12h 26m", "26h 28m"]

  // The shift runs from 05:30 on Monday to 08:13 on Tuesday, out of four days.
  expect tab.attribute(css(".lanes [data-kind=breach]"), "style") == "left: 5.73%; width: 27.83%;"
}

test "shifts that are over a limit are listed first" {
  tab = open_gap(2)
  tab.click("Propose Luis Herrera")
  go_to(tab, "hours")
  expect first_shift(tab).starts_with("Luis Herrera Mon, Jan 4, 08:30")
}

test "shifts can be filtered by their standing" {
  tab = open_gap(2)
  tab.click("Propose Luis Herrera")
  go_to(tab, "hours")
  tab.click(css(".shifts button:not(th *)", showing: "Standing"))
  tab.click(css(".shifts label", showing: "Over a limit"))
  expect tab.count(css(".shifts tbody tr")) == 1 and first_shift(tab).ends_with("Over a limit")
}

test "the company's limits change the totals, and never the ranking" {
  tab = open_gap(1)
  ranking = candidates(tab)
  go_to(tab, "hours")
  tab.type("Rest between shifts", "9h 45m")
  tab.type("Driving in a shift", "9h 45m")
  tab.reload()
  go_to(tab, "queue")
  expect tab.texts(css(".rest"))
    == ["Rest falls from 10h 54m to 9h 53m, which is still a full rest."]
  expect tab.texts(css(".totals > div"))[..2] == [
    "Driving in the shift 9h 06m → 9h 58m exceeds 9h 45m",
    "Shift start to last drive 11h 51m → 12h 52m of 13h",
  ]
  expect candidates(tab) == ranking

  go_to(tab, "hours")
  tab.type("Driving in a shift", "10h")
  go_to(tab, "queue")
  expect tab.texts(css(".verdict"))[0] == "Within limits" and candidates(tab) == ranking
  tab.click("Undo")
  expect tab.texts(css(".verdict"))[0] == "Over a limit"
}

test "a yard move isn't counted as driving" {
  tab = open_gap(3)
  tab.click("Mark as Ray Dombrowski's yard move")
  go_to(tab, "hours")
  tab.type(css(".shifts input[type=search]"), "Ray")
  expect not tab.texts(css(".shifts tbody")).join("").contains("Ray Dombrowski")

  tab.visit("/?gap=4")
  tab.click("Propose Ray Dombrowski")
  go_to(tab, "hours")
  tab.type(css(".shifts input[type=search]"), "Ray")
  expect tab.texts(css(".shifts tbody tr"))
    == ["Ray Dombrowski Wed, Jan 6, 06:00 15h 30m 41m 4h 01m 41m 21h 01m Within limits"]
}

test "a longer period is shown a week at a time" {
  tab = open_tab("/")
  open_file(tab, "two-weeks.csv", farm_file([
    "move,Ann,A,2027-01-05 06:00,2027-01-05 12:00,Yard,Farm,0,75,,",
    "move,Ann,A,2027-01-13 12:00,2027-01-13 18:00,Farm,Yard,75,150,,",
  ]))
  go_to(tab, "hours")
  expect tab.texts(css(".week h2")) == ["Tue, Jan 5 to Mon, Jan 11"]
    and tab.is_disabled("Earlier week")
  tab.click("Later week")
  expect tab.texts(css(".week h2")) == ["Tue, Jan 12 to Wed, Jan 13"]
    and tab.is_disabled("Later week")
  expect tab.attribute(css(".lanes [data-kind=driving]"), "style") == "left: 75%; width: 12.5%;"
}
