import test_tabs { css }
import ./helpers { candidates, open_gap }

with test_tabs

test "candidates are listed by evidence, and the rest have their reasons" {
  tab = open_gap(1)
  expect tab.texts(css(".facts"))
    == ["Truck 214 Mon, Jan 4, 17:30–18:22 York Cold Storage → Carlisle Yard"]
  expect candidates(tab) == ["Dana Okafor", "Marcus Tate", "Tess Lindqvist", "Ray Dombrowski"]
  expect tab.texts(css(".points")) == ["Strong 80", "Some 30", "Some 30", "Weak 10"]
  expect tab.is_checked("Dana Okafor")

  tab.click("Show 3 more and 1 ruled out")
  expect candidates(tab)[4..] == ["Walt Brennan", "June Kowalski", "Priya Nair"]
  expect tab.texts(css(".alibi")) == ["On duty at Scranton Depot at the time"]
}

test "someone who is chosen stays in view when the list is shortened" {
  tab = open_gap(1)
  tab.click("Show 3 more and 1 ruled out")
  tab.click("Priya Nair")
  tab.click("Show fewer")
  expect candidates(tab)[4..] == ["Priya Nair"] and tab.is_checked("Priya Nair")
}

test "the strips put each record at its time" {
  // The frame runs for 772 minutes from 11:30. The move starts after 360 of them and takes 52.
  tab = open_gap(1)
  expect tab.attribute(css(".truck [data-kind=gap]"), "style") == "left: 46.63%; width: 6.74%;"

  // Dana's badge was seen at 18:28, and she has four drives in the frame.
  dana = ".person:has(:checked)"
  expect tab.attribute(css("{dana} [data-kind=sighting]"), "style") == "left: 54.15%; width: 0%;"
  expect tab.count(css("{dana} [data-kind=driving]")) == 4
}
