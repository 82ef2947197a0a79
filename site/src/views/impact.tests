import test_tabs { css, open_tab }
import ../rules/helpers as rows
import ./helpers { candidates, go_to, open_file, open_gap }

with test_tabs

test "the likeliest driver stays first though she would be over a limit" {
  tab = open_gap(1)
  expect candidates(tab)[0] == "Dana Okafor"
  expect tab.texts(css(".verdict"))
    == ["Over a limit", "Within limits", "Within limits", "Within limits"]
}

test "a drive home at the end of the day costs Dana her rest" {
  // She stopped at 17:21 after 9h 06m of driving, and was back at 04:15 to drive 2h 28m by 07:58.
  tab = open_gap(1)
  expect tab.texts(css(".rest")) == [
    "Rest falls from 10h 54m to 9h 53m. That's under 10h, so the shifts on either side count as one.",
  ]
  expect tab.texts(css(".logs [data-kind=rest]")) == ["10h 54m"]
  expect tab.texts(css(".logs [data-kind=short-rest]")) == ["9h 53m"]
  expect tab.texts(css(".totals > div"))[..3] == [
    "Driving in the shift 9h 06m → 12h 26m exceeds 10h",
    "Shift start to last drive 11h 51m → 26h 28m exceeds 13h",
    "Driving without a break 2h 28m of 7h",
  ]
  expect tab.attribute(css(".totals > :first-child .before"), "style") == "width: 68%;"
  expect tab.attribute(css(".totals > :first-child .after"), "style") == "width: 93%;"
}

test "a mechanic on the clock loses no rest to a road test or a yard move" {
  // Ray has worked two days of 8h 30m, and came in at 06:00 for a road test that ended at 10:01.
  tab = open_gap(4)
  expect tab.texts(css(".rest")) == ["Already on duty at the time, so no rest is lost."]
  expect tab.texts(css(".totals > div")) == [
    "Driving in the shift 0m → 41m of 10h",
    "Shift start to last drive 0m → 4h 01m of 13h",
    "Driving without a break 0m → 41m of 7h",
    "On duty in 7 days 21h 01m of 60h",
  ]

  expect open_gap(3).is_visible("There's no driving in this shift, so no driving limit applies.")
}

test "a broken rest is flagged even when no driving limit is passed" {
  tab = open_tab("/")
  open_file(tab, "shop.csv", rows.file([
    "duty,Bo,,2027-01-05 10:00,2027-01-05 18:00,Yard,,,,,",
    "move,,A,2027-01-05 23:55,2027-01-06 00:00,Yard,Yard,0,0.2,,",
    "duty,Bo,,2027-01-06 06:00,2027-01-06 14:00,Yard,,,,,",
  ]))
  go_to(tab, "queue")
  expect tab.texts(css(".verdict")) == ["Rest cut short", "Within limits"]
  expect tab.texts(css(".logs [data-kind=short-rest]")) == ["5h 55m", "6h"]
}
