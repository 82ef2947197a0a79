import csv
import test_tabs { css, open_tab }
import ../rules/example_files { farm_file, mill_file }
import ../rules/legs { Miles }
import ./helpers {
  alert, current_file, enter_times, go_to, open_file, open_gap, open_rows, progress, question,
  saved_work, standings, store_work, unreadable_records,
}

with test_tabs

const signed_in = "move,Ann,A,2027-01-05 06:00,2027-01-05 07:20,Yard,Farm,100,175,,"
const unsigned = "move,,A,2027-01-05 07:30,2027-01-05 08:50,Farm,Yard,175,250.5,,"

test "a file replaces the sample, and is still there after a reload" {
  tab = open_tab("/")
  open_file(tab, "week.csv", farm_file([signed_in, unsigned]))
  expect tab.texts(css(".current p")) == ["1 truck and 2 people, Tue, Jan 5, 06:00–08:50."]
  tab.reload()
  go_to(tab, "queue")
  expect progress(tab) == "75.5 miles unexplained, in 1 gap"
    and standings(tab) == ["Likeliest: Ann"]

  tab.click("Propose Ann")
  expect progress(tab) == "Every mile is assigned" and not tab.is_visible("Next gap")
}

test "a file with a mistake changes nothing, and the mistake is named" {
  tab = open_tab("/")
  open_file(tab, "bad.csv", farm_file([signed_in, unsigned.replace("Farm", "Fram")]))
  expect alert(tab) == "bad.csv wasn't opened. Line 8: Fram isn't listed as a place or a yard."
  expect tab.texts(css(".current h2")) == ["sample.csv"]

  open_file(tab, "good.csv", farm_file([signed_in]))
  expect tab.count(css("main .alert")) == 0
  go_to(tab, "queue")
  expect tab.is_visible("There are no gaps. Someone was signed in for every mile.")
}

test "a newer file keeps the decisions that still fit, and asks before dropping any" {
  tab = open_tab("/")
  open_file(tab, "monday.csv", farm_file([unsigned]))
  go_to(tab, "queue")
  expect standings(tab) == ["No evidence"]
  tab.click("Propose Ann")

  open_file(tab, "tuesday.csv", farm_file([signed_in, unsigned]))
  open_file(tab, "other.csv", farm_file([unsigned.replace("250.5", "251")]))
  expect tab.is_visible("Drop the decisions on 1 gap?")
  tab.click("Cancel")
  expect tab.texts(css(".current h2")) == ["tuesday.csv"]

  open_file(tab, "other.csv", farm_file([unsigned.replace("250.5", "251")]))
  tab.click("Drop and open")
  go_to(tab, "queue")
  expect standings(tab) == ["No evidence"]
  tab.click("Undo")
  expect standings(tab) == ["Proposed: Ann"]
}

test "a confirmed half hour doesn't become twelve when a newer file fills in its jump" {
  around: List<Text> = [
    "move,Ann,A,2027-01-05 05:00,2027-01-05 06:00,Yard,Yard,0,50,,",
    "move,Ann,A,2027-01-05 18:00,2027-01-05 19:00,Yard,Yard,70,100,,",
  ]

  tab = open_tab("/")
  open_file(tab, "jump.csv", farm_file(around))
  go_to(tab, "queue")
  enter_times(tab, to: "2027-01-05T06:30")
  tab.click("Propose Ann")
  go_to(tab, "corrections")
  tab.click("Confirm truck A on Tue, Jan 5, 06:00")
  expect tab.texts(css(".slip h3, .slip .status")) == ["Add 30m of driving", "Confirmed"]

  filling = "move,,A,2027-01-05 06:00,2027-01-05 18:00,Yard,Yard,50,70,,"
  open_file(tab, "filled.csv", farm_file(around + [filling]))
  tab.click("Drop and open")
  go_to(tab, "corrections")
  expect tab.texts(css(".slip h3, .slip .status")) == []
  go_to(tab, "queue")
  expect progress(tab) == "20.0 miles unexplained, in 1 gap"
}

test "a decision that another tab makes while the question is open is asked about too" {
  other_truck = "move,,B,2027-01-05 10:00,2027-01-05 10:30,Yard,Yard,0,20,,"
  tab = open_tab("/")
  open_file(tab, "monday.csv", farm_file([unsigned, other_truck]))
  go_to(tab, "queue")
  tab.click("Propose Ann")
  open_file(tab, "other.csv", farm_file([signed_in]))
  expect tab.is_visible("Drop the decisions on 1 gap?")

  other = open_gap(2)
  other.click("Propose Ann")
  tab.click("Drop and open")
  expect tab.is_visible("Drop the decisions on 2 gaps?")
  tab.click("Cancel")
  expect standings(other) == ["Proposed: Ann", "Proposed: Ann"]
}

const first_week: List<Text> = [
  "move,Ann,A,2027-01-04 06:00,2027-01-04 08:00,Yard,Mill,100,190,,",
  "move,,A,2027-01-04 09:00,2027-01-04 11:00,Mill,Yard,190,280,,",
]

const second_week = "move,Ann,A,2027-01-11 06:00,2027-01-11 08:00,Yard,Mill,400,490,,"

test "a file that would leave miles behind asks first, and cancelling changes nothing" {
  tab = open_rows(first_week)
  expect progress(tab) == "90.0 miles unexplained, in 1 gap"
  saved = saved_work(tab)

  open_file(tab, "next.csv", mill_file([second_week]))
  expect question(tab)
    == "Drop these unexplained miles? next.csv leaves these unexplained miles behind: Truck A: 210.0 miles To keep a copy, cancel and download the report first. Cancel Drop and open"
  tab.click("Cancel")
  expect current_file(tab) == "week.csv" and saved_work(tab) == saved

  open_file(tab, "next.csv", mill_file([second_week]))
  tab.click("Drop and open")
  expect current_file(tab) == "next.csv" and question(tab).is_empty()
}

test "one question covers the decisions and the miles" {
  tab = open_rows(first_week)
  tab.click("Propose Ann")
  open_file(tab, "next.csv", mill_file([second_week]))
  expect tab.is_visible("Drop the decisions on 1 gap?")
  expect question(tab).contains("behind: Truck A: 120.0 miles To keep")
  tab.click("Drop and open")
  expect current_file(tab) == "next.csv" and question(tab).is_empty()
}

test "unexplained miles are left behind by a file that follows on, or lacks their truck" {
  tab = open_rows(first_week)
  for row in [second_week.replace("400,490", "280,370"), second_week.replace(",A,", ",B,")] {
    open_file(tab, "next.csv", mill_file([row]))
    expect question(tab).contains("behind: Truck A: 90.0 miles To keep")
    tab.click("Cancel")
  }

  open_file(tab, "both.csv", mill_file(first_week + [second_week]))
  expect current_file(tab) == "both.csv" and question(tab).is_empty()
}

test "each truck that loses miles is listed, by name" {
  tab = open_rows(
    first_week + [
      "move,,C,2027-01-04 01:00,2027-01-04 02:00,Yard,Yard,0,1200.5,,",
      "move,Bo,B,2027-01-04 01:00,2027-01-04 02:00,Yard,Yard,0,10,,",
    ]
  )

  open_file(tab, "next.csv", mill_file([second_week]))
  expect question(tab).contains("behind: Truck A: 210.0 miles Truck C: 1,200.5 miles To keep")
}

test "miles that another tab brings in while the question is open are asked about too" {
  tab = open_rows(first_week)
  open_file(tab, "next.csv", mill_file([second_week]))
  expect question(tab).contains("Truck A: 210.0 miles")

  earlier = "move,,A,2027-01-03 06:00,2027-01-03 07:00,Yard,Yard,95,100,,"
  open_file(open_tab("/"), "longer.csv", mill_file(first_week + [earlier]))
  tab.click("Drop and open")
  expect question(tab).contains("Truck A: 215.0 miles")
  tab.click("Cancel")
  expect current_file(tab) == "longer.csv"
}

test "decisions outlast saved records that can't be read" {
  tab = open_tab("/")
  open_file(tab, "monday.csv", farm_file([unsigned]))
  go_to(tab, "queue")
  tab.click("Propose Ann")
  saved = saved_work(tab)
  store_work(tab, saved.replace("yard,Yard", "yurt,Yard"))
  expect tab.is_visible("The work that was saved in this browser couldn't be read.")

  open_file(tab, "other.csv", farm_file([signed_in]))
  expect tab.is_visible("Drop the decisions on 1 gap?")
  tab.click("Cancel")
  open_file(tab, "monday.csv", farm_file([unsigned]))
  go_to(tab, "queue")
  expect standings(tab) == ["Proposed: Ann"]
}

test "a saved step that the rules now refuse is shown, and outlasts the next step" {
  tab = open_gap(1)
  tab.click("Propose Dana Okafor")
  saved = saved_work(tab)
  store_work(tab, saved.replace("Dana Okafor", "Dana Obi"))
  tab.click("Marcus Tate")
  tab.click("Propose Marcus Tate")
  tab.reload()
  expect tab.texts(css(".story li span")) == [
    "No longer fits the records: Proposed as Dana Obi's driving.",
    "Proposed as Marcus Tate's driving.",
  ]
}

test "a file of 2 MB is opened, and one of a byte more isn't" {
  set_time_limit(120s)
  text = farm_file([unsigned]).replace("mechanic,Bo", "mechanic,Bo_")
  padding = " ".repeat(2_000_001 - text.size)
  tab = open_tab("/")
  open_file(tab, "over.csv", text.replace("Bo_", "Bo {padding}"))
  expect alert(tab) == "over.csv is over 2 MB. Split it into shorter periods."
  open_file(tab, "full.csv", text.replace("Bo_", "Bo{padding}"))
  expect tab.texts(css(".current h2")) == ["full.csv"]
}

test "the report accounts for every mile" {
  tab = open_gap(1)
  tab.click("Propose Dana Okafor")
  go_to(tab, "records")
  tab.click("Download the report")
  sheet = csv.rows(tab.downloads()[0].text(), ',')[1..]
  expect sheet.sum(row => Miles.read(row[8]) else panic("not miles")) == 3864.9
  expect sheet.count(row => row[9] == "unexplained") == 7

  proposed = sheet.filter(row => row[9] == "proposed")
  expect proposed.map(row => row[..12].join("|")) == [
    "214|2027-01-04 17:30|2027-01-04 18:22|tracked|York Cold Storage|Carlisle Yard|286906.2|286938.7|32.5|proposed|Dana Okafor|driving",
  ]
  expect proposed[0][12].ends_with(" Proposed as Dana Okafor's driving.")
}

test "starting over clears the decisions and keeps the limits" {
  tab = open_gap(1)
  tab.click("Propose Dana Okafor")
  go_to(tab, "hours")
  tab.type("Length of a break", "45m")
  go_to(tab, "records")
  tab.click("Start over")
  tab.click("Clear them")
  expect tab.texts(css("nav .badge")) == ["8"]
  go_to(tab, "hours")
  expect tab.value("Length of a break") == "45"
}

test "saved work that can't be read is reported" {
  for saved in ["not JSON", unreadable_records] {
    tab = open_tab("/")
    store_work(tab, saved)
    expect tab.is_visible("The work that was saved in this browser couldn't be read.")
  }
}

test "records that can't be read aren't taken for a fleet with nothing to explain" {
  tab = open_tab("/")
  store_work(tab, unreadable_records)
  expect not tab.screen().contains("Every mile is assigned")
  expect not tab.is_visible("There are no gaps. Someone was signed in for every mile.")
}

test "undo brings back the earlier records while a gap of the newer ones is open" {
  tab = open_tab("/")
  open_file(tab, "week.csv", farm_file([signed_in, unsigned]))
  go_to(tab, "queue")
  tab.click("Bo")
  tab.click("Undo")
  expect tab.is_visible("Undone: Replaced the records.") and tab.is_checked("Dana Okafor")
  tab.click("Redo")
  expect tab.is_checked("Ann")
}
