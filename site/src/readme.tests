// Follows the example in README.md, with the very file that's given there.
import csv
import test_tabs { css, open_tab }
import ./views/helpers { downloaded, go_to, progress, scores, verdicts }

with test_tabs

const readme: Str = embed "../../README.md"

// Some words of the page's, which the README has to quote.
fn quoted(words: Str) -> Text {
  expect readme.contains("\"{words}\"")
  words
}

test "the README's example runs as it's shown" {
  file = (readme.cut_text("```csv\n").1 else panic("there's no example")).cut_text("```").0
  tab = open_tab("/")
  go_to(tab, "records")
  tab.add_file("week.csv", "text/csv", file.bytes)
  tab.click(quoted("Open a file"))
  tab.type(css(".drop-zone input[type=file]"), "week.csv")
  expect tab.is_visible(quoted("Opened week.csv, which has 1 gap."))

  go_to(tab, "queue")
  expect tab.is_visible(quoted("Who drove these 90.0 miles?"))
  expect scores(tab) == ["Ann 40", "Bo 20"] and verdicts(tab)[0] == quoted("Over a limit")
  expect tab.texts(css(".clues li"))
    == ["Went off duty at Mill, 30m before +30", "Was the last to drive truck A +10"]
  expect tab.texts(css(".totals > div"))[1] == "Shift start to last drive 2h → 14h exceeds 13h"
  tab.click(quoted("Show 1 ruled out"))
  expect tab.texts(css(".alibi")) == ["Too far away: Yard, 15m before"]

  tab.click(quoted("Propose Ann"))
  expect progress(tab) == quoted("Every mile is assigned")

  go_to(tab, "corrections")
  expect tab.is_visible(quoted("Add 2h of driving"))
  tab.click(css(".slip button", text: quoted("Confirm")))

  sheet = csv.rows(downloaded(tab, quoted("Download the report")), ',')[1..]
  expect sheet.map(row => "{row[0]} {row[8..11].join(" ")}")
    == ["A 90.0 signed_in Ann", "A 90.0 confirmed Ann"]
  expect sheet[1][12].ends_with("Ann confirmed it.")
}
