// Renaming a person, from the Records screen.
import csv
import test_tabs { BrowserTab, css, open_tab }
import ../rules/example_files { bare_file }
import ../rules/spans { write_minute }
import ./helpers {
  add_rows, alert, ask_to_rename, confirm_morning, downloaded, files, go_to, join, look_again,
  open_file, open_two_anns, propose, question, queue, refusal, saved_work, scores, shifts,
  standings, store_work, texts_on, two_anns, unreadable_records, verdicts,
}

with test_tabs

fn ranking(tab: BrowserTab) -> List<Text> {
  go_to(tab, "queue")
  scores(tab)
}

test "a new name needs no question, and outlasts a reload, unless it's undone" {
  tab = open_two_anns()
  before = saved_work(tab)
  expect ranking(tab) == ["Ann Lee 60", "Ann 40", "Bo 0", "Ed 0"]
  expect verdicts(tab) == List.filled(4, "Within limits")
  expect shifts(tab).map(row => row.ends_with("Within limits")) == [true, true]

  ask_to_rename(tab, "Bo", " Zed ")
  expect question(tab).is_empty() and tab.is_visible("Renamed Bo to Zed.")
  expect ranking(tab) == ["Ann Lee 60", "Ann 40", "Ed 0", "Zed 0"]
  tab.click("Undo")
  expect tab.is_visible("Undone: Renamed Bo to Zed.") and saved_work(tab) == before
  expect ranking(tab) == ["Ann Lee 60", "Ann 40", "Bo 0", "Ed 0"]
  tab.click("Redo")
  tab.reload()
  expect ranking(tab) == ["Ann Lee 60", "Ann 40", "Ed 0", "Zed 0"]
}

test "a gap's history follows the person, but not the words that were typed" {
  tab = open_two_anns()
  propose(tab, "Ann")
  go_to(tab, "corrections")
  tab.click("Dispute truck A on Sun, Jan 10, 09:00")
  tab.type("Reason", "Ann was at lunch")
  tab.click("Save the dispute")
  propose(tab, "Ann")
  confirm_morning(tab)
  ask_to_rename(tab, "Ann", "Annie")
  expect look_again(tab) == []
  expect queue(tab) == ["Truck A 90.0 mi Sun, Jan 10, 09:00 Confirmed by Annie"]

  history: List<Text> = [
    "Proposed as Annie's driving.",
    "Annie disputed it: “Ann was at lunch”",
    "Proposed as Annie's driving.",
    "Annie confirmed it.",
  ]

  expect tab.texts(css(".story li span")) == history
  sheet = csv.rows(downloaded(tab, "Download the report"), ',')[1..]
  expect sheet.map(row => row[10]) == ["Annie", "Annie", "Ann Lee"]
  expect sheet[1][12].lines().map(line => Text(line.cut(' ').1 else "")) == history
}

test "two people become one after a yes, as if the file had always had the one name" {
  tab = open_two_anns()
  before = saved_work(tab)
  ask_to_rename(tab, "Ann", "ann lee")
  expect question(tab).starts_with("Make Ann and Ann Lee one person?")
  tab.click("Cancel")
  expect question(tab).is_empty() and saved_work(tab) == before

  join(tab, "Ann", "ann lee")
  expect tab.is_visible("Renamed Ann to Ann Lee.")
  expect tab.texts(css(".current h2, .current p"))
    == ["week.csv", "2 trucks and 3 people, Sun, Jan 10, 06:00–20:00."]
  expect files(tab) == ["week.csv Sun, Jan 10, 06:00–20:00"]
  expect ranking(tab) == ["Ann Lee 70", "Bo 0", "Ed 0"] and verdicts(tab)[0] == "Over a limit"
  expect shifts(tab) == ["Ann Lee Sun, Jan 10, 06:00 – 4h 14h 2h 11h Over a limit"]
  expect downloaded(tab, "Download the records").lines().filter(row => row.starts_with("seen"))
    == ["seen,Ann Lee,,2027-01-10 08:30,,Mill,,,,,"]
}

fn line_for(person: Str) -> Text {
  "Truck A, Sun, Jan 10, 09:00: {person}, from Within limits to Over a limit"
}

test "a correction that a join spoils is to be looked at again, whichever name stays" {
  (from, to) = each(("Ann", "Ann Lee"), ("Ann Lee", "Ann"))
  tab = open_two_anns()
  propose(tab, "Ann")
  confirm_morning(tab)
  before = saved_work(tab)
  join(tab, from, to)
  expect look_again(tab) == [line_for(to)]
  expect queue(tab) == ["Truck A 90.0 mi Sun, Jan 10, 09:00 Confirmed by {to}"]
  expect shifts(tab) == ["{to} Sun, Jan 10, 06:00 – 6h 14h 2h 13h Over a limit"]

  tab.click("Undo")
  expect saved_work(tab) == before and look_again(tab) == []
  expect ranking(tab) == ["Ann Lee 60", "Ann 40", "Bo 0", "Ed 0"]
  expect queue(tab) == ["Truck A 90.0 mi Sun, Jan 10, 09:00 Confirmed by Ann"]
}

test "a line follows its person, and the downloaded records open to the same report" {
  tab = open_two_anns()
  propose(tab, "Ann")
  confirm_morning(tab)
  join(tab, "Ann", "Ann Lee")
  ask_to_rename(tab, "Ann Lee", "Lee, Ann")
  expect look_again(tab) == [line_for("Lee, Ann")]

  report = downloaded(tab, "Download the report")
  open_file(tab, "again.csv", downloaded(tab, "Download the records"))
  expect question(tab).is_empty() and tab.is_visible("Opened again.csv, which has 1 gap.")
  expect downloaded(tab, "Download the report") == report
}

test "a refusal says why, keeps what was typed, and changes nothing" {
  sightings = List.filled_by(1000, minute => "seen,Bo,,{write_minute(minute)},,Yard,,,,,")
  tab = open_two_anns(
    more: sightings + ["move,Bo,C,2027-01-10 07:30,2027-01-10 08:30,Yard,Yard,0,5,,"]
  )
  before = saved_work(tab)
  tab.click("Rename a person")
  tab.click("Rename")
  expect refusal(tab) == "Choose a person."
  tab.type("Person", "Bo")
  for (typed, reason) in [
    ("", "Type the new name."),
    ("  ", "Type the new name."),
    ("Bo", "Bo already has that name."),
    (
      "ann",
      "Bo and Ann can't be one person. On Sun, Jan 10, 07:30, Bo was in truck C and Ann was in truck A.",
    ),
    ("x".repeat(2000), "That name would take the records over 2 MB."),
  ] {
    tab.type("New name", "")
    tab.paste("New name", typed)
    tab.click("Rename")
    expect refusal(tab) == reason and tab.value("New name") == typed and saved_work(tab) == before
    expect tab.is_focused("Rename")
  }
}

test "another case needs no question, and a join takes the other person's role" {
  tab = open_two_anns()
  ask_to_rename(tab, "Bo", "BO")
  expect question(tab).is_empty() and tab.is_visible("Renamed Bo to BO.")
  tab.click("Undo")
  join(tab, "Bo", "Ed")
  expect texts_on(tab, "queue", ".candidate .who strong, .candidate .who small")
    == ["Ann Lee", "driver", "Ann", "driver", "Ed", "mechanic"]
}

test "nobody can be renamed in the sample, or in work that can't be read" {
  tab = open_tab("/?screen=records")
  expect not tab.is_visible("Rename a person")
  open_file(tab, "week.csv", bare_file(two_anns))
  expect tab.is_visible("Rename a person")
  store_work(tab, unreadable_records)
  expect not tab.is_visible("Rename a person")
}

test "a later file is read as it's written" {
  tab = open_two_anns()
  join(tab, "Ann", "ann lee")
  add_rows(tab, "old.csv", ["seen,Ann,,2027-01-10 20:10,,Mill,,,,,"])
  expect alert(tab) == "old.csv wasn't added. Line 2: Ann isn't listed as a driver or a mechanic."
  add_rows(tab, "new.csv", ["seen,Ann Lee,,2027-01-10 20:10,,Mill,,,,,"])
  listed: List<Text> = ["week.csv Sun, Jan 10, 06:00–20:00", "new.csv Sun, Jan 10, 20:10"]
  expect files(tab) == listed
  ask_to_rename(tab, "Bo", "Zed")
  expect tab.is_visible("Renamed Bo to Zed.") and files(tab) == listed
}

const ann_lee_elsewhere = "move,Ann Lee,C,2027-01-10 10:00,2027-01-10 10:30,Yard,Yard,0,5,,"

// Ann can reach the gap, which falls during a move of Ann Lee's.
test "the one question lists the decisions that a join would drop" {
  tab = open_two_anns(more: [ann_lee_elsewhere])
  propose(tab, "Ann")
  confirm_morning(tab)
  before = saved_work(tab)
  ask_to_rename(tab, "Ann", "Ann Lee")
  expect question(tab)
    == "Make Ann and Ann Lee one person? Their records and hours are put together, under Ann Lee's name and role. These decisions would no longer fit, and would be dropped: Truck A, Sun, Jan 10, 09:00: Proposed as Ann's driving. Ann confirmed it. To keep a copy, cancel and download the report first. Cancel Drop and rename"
  tab.click("Cancel")
  expect saved_work(tab) == before

  ask_to_rename(tab, "Ann", "Ann Lee")
  tab.click("Drop and rename")
  expect tab.is_visible("Renamed Ann to Ann Lee.") and look_again(tab) == []
  expect queue(tab) == ["Truck A 90.0 mi Sun, Jan 10, 09:00 No evidence"]
  expect tab.count(css(".story li")) == 0
  tab.click("Undo")
  expect saved_work(tab) == before
}

test "of two proposals at once, she can keep the later by taking back the earlier" {
  tab = open_two_anns(more: [ann_lee_elsewhere.replace("Ann Lee", "").replace("0,5", "0,15")])
  propose(tab, "Ann")
  propose(tab, "Ann Lee", gap: 2)
  ask_to_rename(tab, "Ann", "Ann Lee")
  expect question(tab)
    .contains("dropped: Truck C, Sun, Jan 10, 10:00: Proposed as Ann Lee's driving. To")
  tab.click("Cancel")

  tab.visit("/?gap=1")
  tab.click("Take back")
  join(tab, "Ann", "Ann Lee")
  tab.visit("/?gap=1")
  expect standings(tab) == ["No evidence", "Proposed: Ann Lee"]
  expect tab.texts(css(".story li span"))
    == ["Proposed as Ann Lee's driving.", "Put back in the queue."]
}

test "a decision that another tab makes while the question is open is asked about too" {
  tab = open_two_anns(more: [ann_lee_elsewhere])
  ask_to_rename(tab, "Ann", "Ann Lee")
  other = open_tab("/")
  propose(other, "Ann")
  tab.click("Make them one")
  expect question(tab).contains("dropped: Truck A, Sun, Jan 10, 09:00: Proposed as Ann's driving.")
  tab.click("Cancel")
  expect standings(other) == ["Proposed: Ann"]
}

test "a yes does nothing once another tab has renamed either of the two" {
  gone = each("Ann", "Ann Lee")
  tab = open_two_anns()
  ask_to_rename(tab, "Ann", "ann lee")
  ask_to_rename(open_tab("/"), gone, "Zed")
  before = saved_work(tab)
  tab.click("Make them one")
  expect refusal(tab) == "{gone} is no longer in the records." and saved_work(tab) == before
}

test "nobody is renamed if another tab starts over while the question is open" {
  tab = open_two_anns()
  ask_to_rename(tab, "Ann", "Ann Lee")
  other = open_tab("/?screen=records")
  other.click("Start over")
  other.click("Clear them")
  tab.click("Make them one")
  expect refusal(tab) == "The records that this was for are no longer open."
  expect other.texts(css(".current h2")) == ["sample.csv"]
}

test "a saved step that counts for nothing outlasts a rename, and displaces nothing unasked" {
  tab = open_two_anns()
  propose(tab, "Ann")
  store_work(tab, saved_work(tab).replace(`"Ann"`, `"Zed"`))
  propose(tab, "Ann Lee")
  ask_to_rename(tab, "Ann Lee", "Lee")
  expect texts_on(tab, "queue", ".story li span")
    == ["No longer fits the records: Proposed as Zed's driving.", "Proposed as Lee's driving."]

  ask_to_rename(tab, "Bo", "Zed")
  expect question(tab).starts_with("Drop the decisions on 1 gap? These decisions would no longer")
  expect question(tab).contains("Proposed as Lee's driving.") and tab.is_visible("Drop and rename")
}

test "whichever screen is open follows a rename that's made or undone" {
  screen = each("queue", "corrections", "hours")
  tab = open_two_anns()
  propose(tab, "Ann")
  ask_to_rename(tab, "Ann", "Zed")
  go_to(tab, screen)
  if screen == "queue" { tab.click("Zed") }
  if screen == "corrections" { tab.type("Whose slip", "Zed") }
  shown = tab.texts(css("main"))[0]
  expect shown.contains("Zed")
  tab.click("Undo")
  expect not tab.texts(css("main"))[0].contains("Zed")
  if screen == "corrections" {
    expect tab.texts(css(".slip h2 > span:last-child")) == ["Ann"]
  }

  tab.click("Redo")
  expect tab.texts(css("main"))[0] == shown
}
