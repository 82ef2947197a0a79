import test_tabs { BrowserTab, css, in_row, open_tab }
import ../rules/example_files { bare_file, mill_file }
import ./helpers {
  add_rows, confirm_ann, confirm_morning, go_to, look_again, open_both_weeks, open_file,
  open_two_anns, open_week1, propose, propose_bo_for_jump, question, shifts, standings, two_anns,
  week1, week2,
}

with test_tabs

const ann_over = "Truck A, Sun, Jan 10, 20:00: Ann, from Within limits to Over a limit"
const ann_at_the_mill = "seen,Ann,,2027-01-10 22:10,,Mill,,,,,"

fn first_standing(tab: BrowserTab) -> Text {
  go_to(tab, "queue")
  standings(tab)[0]
}

test "a spoiled correction is listed, links to its gap, and outlasts a reload" {
  tab = open_both_weeks()
  expect look_again(tab) == [ann_over] and tab.is_visible("Look again")
  tab.reload()
  tab.click(ann_over)
  expect tab.address().ends_with("gap=1") and tab.is_visible("Confirmed as Ann's driving.")
}

test "undoing the add leaves nothing to look at again" {
  tab = open_both_weeks()
  tab.click("Undo")
  expect look_again(tab) == [] and not tab.is_visible("Look again")
  expect first_standing(tab) == "Confirmed by Ann"
}

test "a line outlasts a later add, until it's done" {
  tab = open_both_weeks()
  propose_bo_for_jump(tab)
  add_rows(tab, "ed.csv", ["move,Ed,A,2027-01-11 01:00,2027-01-11 01:20,Yard,Yard,285,295,,"])
  tab.click("Drop and add")
  expect look_again(tab) == [ann_over]
  tab.click("Done")
  expect look_again(tab) == []
  tab.click("Undo")
  expect tab.is_visible("Undone: Took a line off “Look again”.") and look_again(tab) == [ann_over]
  tab.click("Redo")
  tab.reload()
  expect look_again(tab) == [] and first_standing(tab) == "Confirmed by Ann"
}

test "undo and redo name each edit, going back over several and forward again" {
  tab = open_both_weeks()
  tab.click("Done")
  edits = ["Ann confirmed it.", "Added week2.csv.", "Took a line off “Look again”."]
  for change in edits.reversed() {
    tab.click("Undo")
    expect tab.is_visible("Undone: {change}")
  }

  for change in edits {
    tab.click("Redo")
    expect tab.is_visible("Redone: {change}")
  }
}

test "a gap has only its newest line, and being ruled out is a verdict" {
  tab = open_both_weeks()
  add_rows(tab, "cards.csv", [ann_at_the_mill])
  expect question(tab).is_empty()
  expect look_again(tab) == ["Truck A, Sun, Jan 10, 20:00: Ann, from Over a limit to Ruled out"]
  expect first_standing(tab) == "Confirmed by Ann"
}

test "a line goes with the decision that an add drops" {
  tab = open_both_weeks()
  add_rows(tab, "bo.csv", [week1[1].replace("move,,", "move,Bo,")])
  tab.click("Drop and add")
  expect look_again(tab) == []
}

test "a line outlasts confirming, but not taking its person off, even if they're put back" {
  tab = open_week1()
  tab.visit("/?gap=1")
  tab.click("Propose Ann")
  add_rows(tab, "week2.csv", week2)
  go_to(tab, "corrections")
  tab.click("Confirm truck A on Sun, Jan 10, 20:00")
  expect look_again(tab) == [ann_over]

  tab.click(ann_over)
  tab.click("Reopen")
  expect look_again(tab) == []
  confirm_ann(tab)
  expect look_again(tab) == [] and first_standing(tab) == "Confirmed by Ann"
}

test "opening a file clears the lines, though it keeps the decisions" {
  tab = open_both_weeks()
  open_file(tab, "both.csv", mill_file(week1 + week2[1..]))
  expect look_again(tab) == [] and first_standing(tab) == "Confirmed by Ann"
  tab.click("Undo")
  expect tab.is_visible("Undone: Replaced the records.") and look_again(tab) == [ann_over]
}

test "a record that spoils a correction gives a line if it's added, but not if it's opened" {
  early = "duty,Ann Lee,,2027-01-10 03:00,2027-01-10 08:00,Mill,,,,,"
  tab = open_two_anns()
  propose(tab, "Ann Lee")
  confirm_morning(tab)
  open_file(tab, "again.csv", bare_file(two_anns + [early]))
  expect question(tab).is_empty() and look_again(tab) == []
  expect first_standing(tab) == "Confirmed by Ann Lee"
  expect shifts(tab)[0] == "Ann Lee Sun, Jan 10, 03:00 – 4h 17h 2h 16h Over a limit"

  tab.click("Undo")
  add_rows(tab, "early.csv", [early])
  expect look_again(tab)
    == ["Truck A, Sun, Jan 10, 09:00: Ann Lee, from Within limits to Over a limit"]
}

test "lines are in the queue's order, follow their gaps' numbers, and are done one at a time" {
  tab = open_both_weeks()
  add_rows(tab, "b.csv", ["move,,B,2027-01-09 08:00,2027-01-09 08:30,Yard,Shop,0,5,,"])
  tab.visit("/?gap=1")
  tab.click("Bo")
  tab.click("Propose Bo")
  add_rows(tab, "cards.csv", ["seen,Bo,,2027-01-09 07:50,,Mill,,,,,"])
  bo_out = "Truck B, Sat, Jan 9, 08:00: Bo, from Within limits to Ruled out"
  expect look_again(tab) == [bo_out, ann_over]

  other = open_tab("/?screen=records")
  other.click(in_row(bo_out, "Done"))
  expect look_again(tab) == [ann_over]
  tab.click(ann_over)
  expect tab.address().ends_with("gap=2") and tab.is_visible("Confirmed as Ann's driving.")
}

test "the lines and the files fit a phone, however long a file's name is" {
  tab = open_both_weeks()
  add_rows(tab, "{"fuel_cards_".repeat(8)}.csv", [ann_at_the_mill])
  tab.resize(360, 740)
  expect look_again(tab).size == 1 and not tab.overflows_horizontally(css("html"))
}
