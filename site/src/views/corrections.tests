import test_tabs { BrowserTab, css, open_tab }
import ./helpers { candidates, go_to, open_gap, open_rows, progress, save_times, standings, status }

with test_tabs

const danas_drive = "truck 214 on Mon, Jan 4, 17:30"

fn with_dana_proposed() -> BrowserTab {
  tab = open_gap(1)
  tab.click("Propose Dana Okafor")
  tab.click("See the correction")
  tab
}

test "there's nothing to confirm at first" {
  tab = open_tab("/?screen=corrections")
  expect tab.is_visible("Go to the queue") and tab.texts(css("nav .badge")) == ["8"]
}

test "a driver sees her new totals, and confirms" {
  tab = with_dana_proposed()
  expect tab.texts(css("nav .badge")) == ["7", "1"]
  expect tab.texts(css(".slip h3")) == ["Add 52m of driving"]
  expect tab.texts(css(".totals > div"))[0] == "Driving in the shift 9h 06m → 12h 26m exceeds 10h"
  go_to(tab, "odometers")
  expect tab.texts(css(".mile-key dd")) == ["3,728.3", "0.0", "32.5", "104.1"]

  go_to(tab, "corrections")
  tab.click("Confirm {danas_drive}")
  expect tab.texts(css(".slip .status")) == ["Confirmed"] and tab.texts(css("nav .badge")) == ["7"]
  go_to(tab, "odometers")
  expect tab.texts(css(".mile-key dd")) == ["3,728.3", "32.5", "0.0", "104.1"]
  expect tab.texts(css(".trucks tbody tr"))[1] == "214 286,441.9 287,442.6 1,000.7 1,000.7 0.0"

  tab.visit("/?gap=1")
  expect status(tab) == "Confirmed as Dana Okafor's driving."
  tab.click("Reopen")
  expect progress(tab) == "136.6 miles unexplained, in 8 gaps"
}

test "a correction is for the times that were last entered" {
  tab = open_rows([
    "move,Ann,A,2027-01-05 06:00,2027-01-05 08:00,Mill,Yard,10,100,,",
    "move,Ann,A,2027-01-05 12:00,2027-01-05 14:00,Yard,Mill,110,200,,",
  ])

  for (button, from, to) in [("Enter", "09:00", "09:30"), ("Change", "10:00", "10:45")] {
    tab.click("{button} the times")
    save_times(tab, from: "2027-01-05T{from}", to: "2027-01-05T{to}")
  }

  tab.click("Propose Ann")
  go_to(tab, "corrections")
  expect tab.texts(css(".slip h3")) == ["Add 45m of driving"]
  tab.click("Confirm truck A on Tue, Jan 5, 10:00")
  tab.reload()
  expect tab.texts(css(".slip h3, .slip .status")) == ["Add 45m of driving", "Confirmed"]
}

test "a dispute puts the miles back in the queue, and doesn't change the ranking" {
  tab = with_dana_proposed()
  tab.click("Dispute {danas_drive}")
  tab.click("Save the dispute")
  expect tab.is_visible("Give a reason.")
  tab.type("Reason", "Marcus drove, and I rode along.")
  tab.click("Save the dispute")
  expect tab.count(css(".slip")) == 0

  go_to(tab, "queue")
  expect progress(tab) == "136.6 miles unexplained, in 8 gaps"
  expect standings(tab)[0] == "Disputed by Dana Okafor"
  expect status(tab) == "Dana Okafor disputed it: “Marcus drove, and I rode along.”"
  expect candidates(tab)[0] == "Dana Okafor" and tab.texts(css(".who .warning")).size == 1
}

test "each person's slip has only their own corrections and questions" {
  tab = with_dana_proposed()
  tab.visit("/?gap=2")
  tab.click("Ask for an explanation")
  tab.click("Save the question")
  tab.visit("/?gap=8")
  tab.click("Mark as Luis Herrera's yard move")
  go_to(tab, "corrections")
  expect tab.texts(css(".slip h3"))
    == ["Add 52m of driving", "Please explain", "Add a 4m yard move"]

  tab.type("Whose slip", "Luis Herrera")
  expect tab.texts(css(".slip h3")) == ["Please explain", "Add a 4m yard move"]
  tab.click("Answer about truck 221 on Tue, Jan 5, 00:40")
  tab.type("What they said", "It was me.")
  tab.click("Save the answer")
  expect tab.texts(css(".slip h3")) == ["Add a 4m yard move"]
}
