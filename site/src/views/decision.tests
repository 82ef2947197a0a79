import test_tabs { css, open_tab }
import ../rules/example_files { farm_file }
import ./helpers { candidates, enter_times, open_file, open_gap, progress, standings, status }

with test_tabs

test "a proposal takes its miles out of the unexplained, and lasts through a reload" {
  tab = open_tab("/")
  tab.click("Propose Dana Okafor")
  expect status(tab) == "Proposed as Dana Okafor's driving. It's waiting to be confirmed."
  expect progress(tab) == "104.1 miles unexplained, in 7 gaps"

  // The gap isn't counted twice in her totals now that it's hers.
  expect tab.texts(css(".totals b"))[0] == "12h 26m" and tab.texts(css(".points"))[0] == "Strong 80"

  tab.reload()
  expect standings(tab)[0] == "Proposed: Dana Okafor"
  expect tab.texts(css("h1")) == ["Who drove these 9.8 miles?"]
}

test "a proposal can be taken back, and given to someone else" {
  tab = open_gap(1)
  tab.click("Propose Dana Okafor")
  tab.click("Take back")
  expect progress(tab) == "136.6 miles unexplained, in 8 gaps"
  tab.click("Marcus Tate")
  tab.click("Propose Marcus Tate")
  tab.reload()
  expect tab.is_checked("Marcus Tate") and standings(tab)[0] == "Proposed: Marcus Tate"
}

test "someone proposed for one truck can't be proposed for another at the same time" {
  tab = open_gap(5)
  expect candidates(tab).has("Ray Dombrowski")
  tab.visit("/?gap=4")
  tab.click("Propose Ray Dombrowski")
  tab.click("Next gap")
  expect not candidates(tab).has("Ray Dombrowski")

  tab.click(css(".lineup footer button"))
  tab.click("Ray Dombrowski")
  expect tab.is_visible("Ruled out. Proposed for truck 236, 09:20–10:01.")
  expect tab.is_disabled("Propose Ray Dombrowski")
  expect status(tab) == "Nobody can be in two trucks at once."
}

test "someone who drove one truck right through a minute can't have another's jump in it" {
  // Both trackers start a new record on the hour, and truck B's odometer jumps just then.
  tab = open_tab("/")
  open_file(tab, "hourly.csv", farm_file([
    "move,Ann,A,2027-01-05 09:00,2027-01-05 10:00,Yard,Yard,0,50,,",
    "move,Ann,A,2027-01-05 10:00,2027-01-05 11:00,Yard,Yard,50,100,,",
    "move,Bo,B,2027-01-05 09:00,2027-01-05 10:00,Yard,Yard,0,50,,",
    "move,Bo,B,2027-01-05 10:00,2027-01-05 11:00,Yard,Yard,54,100,,",
  ]))

  tab.visit("/?gap=1")
  expect candidates(tab) == ["Bo"]
  enter_times(tab)
  tab.click("Show 1 ruled out")
  tab.click("Ann")
  expect tab.is_disabled("Propose Ann") and status(tab) == "Nobody can be in two trucks at once."
  tab.click("Bo")
  tab.click("Propose Bo")
  expect standings(tab) == ["Proposed: Bo"]
}

test "two tabs can't put one person in two trucks, or undo each other's work" {
  (first, second) = (open_gap(4), open_gap(5))
  second.click("Ray Dombrowski")
  first.click("Propose Ray Dombrowski")
  expect second.is_disabled("Propose Ray Dombrowski")

  second.click("Marcus Tate")
  second.click("Propose Marcus Tate")
  expect standings(first)[3..5] == ["Proposed: Ray Dombrowski", "Proposed: Marcus Tate"]
  expect first.is_disabled("Undo")
}

test "an estimate can be overruled" {
  tab = open_gap(1)
  tab.click(css(".lineup footer button"))
  tab.click("Luis Herrera")
  tab.click("Propose Luis Herrera anyway")
  expect standings(tab)[0] == "Proposed: Luis Herrera"
}

test "only a short move inside a yard can be a yard move, and it can be driving instead" {
  tab = open_gap(3)
  tab.click("Mark as Ray Dombrowski's yard move")
  expect status(tab).starts_with("Proposed as Ray Dombrowski's yard move.")
  tab.click("Take back")
  tab.click("Driving")
  expect tab.texts(css(".totals > div"))[0] == "Driving in the shift 0m → 6m of 10h"
  tab.click("Propose Ray Dombrowski")
  expect status(tab).starts_with("Proposed as Ray Dombrowski's driving.")

  expect open_gap(8).is_visible("Yard move") and not open_gap(4).is_visible("Yard move")
}

test "a double click takes one step" {
  tab = open_gap(1)
  tab.double_click("Propose Dana Okafor")
  tab.double_click("Next gap")
  expect standings(tab)[..2] == ["Proposed: Dana Okafor", "Likeliest: Luis Herrera"]
  expect tab.texts(css("h1")) == ["Who drove these 9.8 miles?"]
}

test "the next gap after the last is the first that's unexplained" {
  tab = open_gap(1)
  tab.click("Propose Dana Okafor")
  tab.visit("/?gap=8")
  tab.click("Mark as Luis Herrera's yard move")
  tab.click("Next gap")
  expect tab.texts(css("h1")) == ["Who drove these 9.8 miles?"]
}

test "a step can be undone and redone" {
  tab = open_gap(1)
  expect tab.is_disabled("Undo")
  tab.click("Propose Dana Okafor")
  tab.click("Undo")
  expect standings(tab)[0] == "Likeliest: Dana Okafor"
  expect tab.is_visible("Undone: Proposed as Dana Okafor's driving.")
  tab.click("Redo")
  expect standings(tab)[0] == "Proposed: Dana Okafor" and tab.is_disabled("Redo")
}

test "the keys undo and redo too, but not from inside a dialog" {
  tab = open_gap(1)
  tab.click("Propose Dana Okafor")
  tab.press("control+z")
  expect standings(tab)[0] == "Likeliest: Dana Okafor"
  tab.press("control+shift+z")

  tab.click("Next gap")
  tab.click("Ask for an explanation")
  tab.press("control+z")
  expect standings(tab)[0] == "Proposed: Dana Okafor"
}
