// Names that differ only in case or spacing, in a file, in saved work and in a rename.
import json
import test_tabs { css, open_tab }
import ../rules/example_files { bare_file, mill_file }
import ../work/saved { Upload }
import ./helpers {
  add_rows, alert, ask_to_rename, candidates, current_file, downloaded, go_to, join, open_file,
  open_two_anns, question, saved_work, scores, shifts, standings, store_file, store_work, two_anns,
}

with test_tabs

// Truck A's second move is written as truck "a"'s, so its miles are in A's jump as well.
const truck_twice = mill_file([
  "move,Ann,A,2027-01-05 06:00,2027-01-05 08:00,Mill,Yard,10,100,,",
  "move,Ann,a,2027-01-05 08:10,2027-01-05 10:00,Yard,Mill,100,190,,",
  "move,Ann,A,2027-01-05 10:10,2027-01-05 12:00,Mill,Yard,190,280,,",
])

const person_twice = mill_file([
  "move,,A,2027-01-05 10:00,2027-01-05 10:30,Yard,Shop,100,143,,",
  "mechanic,ANN,,,,,,,,,",
])

test "a file that has one name in two cases is refused, with both spellings" {
  tab = open_two_anns()
  open_file(tab, "trucks.csv", truck_twice)
  expect alert(tab)
    == `trucks.csv wasn't opened. Line 9: trucks "A" and "a" differ only in upper and lower case.`
  open_file(tab, "people.csv", person_twice)
  expect alert(tab)
    == `people.csv wasn't opened. Line 9: "Ann" and "ANN" differ only in upper and lower case.`
  expect current_file(tab) == "week.csv" and question(tab).is_empty()
}

test "a file with one name in two spacings is refused, opened or added" {
  tab = open_two_anns()
  before = saved_work(tab)
  add_rows(tab, "more.csv", ["driver,Ann  Lee,,,,,,,,,"])
  expect alert(tab)
    == `more.csv wasn't added. Line 2: "Ann Lee" and "Ann Lee" differ only in spacing.`
  open_file(tab, "people.csv", bare_file(two_anns).replace(",Ann,", ",Ann  Lee,"))
  expect alert(tab)
    == `people.csv wasn't opened. Line 5: "Ann Lee" and "Ann Lee" differ only in spacing.`
  trucks = bare_file(two_anns).replace("Ann,A,", "Ann,Unit 7,").replace(",A,", ",Unit  7,")
  open_file(tab, "trucks.csv", trucks)
  expect alert(tab)
    == `trucks.csv wasn't opened. Line 11: trucks "Unit 7" and "Unit 7" differ only in spacing.`
  expect saved_work(tab) == before
}

test "a truck's second spelling is reported before a person's, and either before other mistakes" {
  rows: List<Text> = [
    "seen,Bo,,soon,,Mill,,,,,",
    "driver,ANN,,,,,,,,,",
    "move,,a,2027-01-11 09:00,2027-01-11 11:00,Yard,Mill,280,370,,",
  ]

  tab = open_two_anns()
  for (count, reason) in [
    (3, `Line 4: trucks "A" and "a" differ only in upper and lower case.`),
    (2, `Line 3: "Ann" and "ANN" differ only in upper and lower case.`),
    (1, "Line 2: start isn't a time such as 2027-01-05 14:30."),
  ] {
    add_rows(tab, "{count}.csv", rows[..count])
    expect alert(tab) == "{count}.csv wasn't added. {reason}"
  }
}

test "places whose names differ only in case are two" {
  duty = "duty,Ed,,2027-01-10 08:00,2027-01-10 09:30,Mill,,,,,"
  tab = open_two_anns()
  add_rows(tab, "caps.csv", ["place,MILL,,,,,,,,40.49,-78.40", duty.replace("Mill", "MILL")])
  go_to(tab, "queue")
  tab.click("Show 1 ruled out")
  expect not candidates(tab).has("Ed")
  expect tab.texts(css(".alibi")) == ["On duty at MILL at the time"]

  tab.click("Undo")
  add_rows(tab, "duty.csv", [duty])
  go_to(tab, "queue")
  expect scores(tab)[1] == "Ed 50"
}

test "a file that was saved with one name in two cases still opens, with its decisions" {
  (text, gap) = each(
    (truck_twice, "A 29985600-29985730 100.0-190.0 Yard-Mill"),
    (person_twice, "A 29985720-29985750 100.0-143.0 Yard-Shop"),
  )

  upload = json.encode(Upload { name: "old.csv", text })
  entry = `{"gap":"GAP","step":{"ask":{"person":"Bo","text":"Who?"}},"at":"2027-01-06T09:00:00Z"}`
  tab = open_tab("/")
  store_work(tab, "\{\"upload\":{upload},\"entries\":[{entry.replace("GAP", gap)}]}")
  tab.reload()
  expect standings(tab) == ["Asked Bo"]
  tab.click("Drop the question")
  tab.click("Undo")
  expect standings(tab) == ["Asked Bo"]
}

const one_shift = "Ann Lee Sun, Jan 10, 06:00 – 4h 14h 2h 11h Over a limit"

test "saved work with one name in two spacings opens as two people, whom a rename makes one" {
  text = bare_file(two_anns).replace(",Ann,", ",Ann  Lee,")
  tab = open_tab("/")
  store_file(tab, "old.csv", text)
  expect shifts(tab).map(row => row.ends_with("Within limits")) == [true, true]
  join(tab, "Ann  Lee", "Ann Lee")
  expect shifts(tab) == [one_shift]
}

test "saved work with one name in two cases is mended by a rename, and its records then open" {
  tab = open_tab("/")
  store_file(tab, "old.csv", bare_file(two_anns + ["driver,BO,,,,,,,,,"]))
  join(tab, "BO", "Bo")
  open_file(tab, "mended.csv", downloaded(tab, "Download the records"))
  expect tab.is_visible("Opened mended.csv, which has 1 gap.")
}

test "a name that differs from someone's only in its spacing is theirs" {
  tab = open_two_anns()
  ask_to_rename(tab, "Ann", each("Ann  Lee", "Ann\u{a0}Lee"))
  expect question(tab).starts_with("Make Ann and Ann Lee one person?")
  tab.click("Make them one")
  expect shifts(tab) == [one_shift]
}

test "another spacing of their own name needs no question" {
  tab = open_two_anns()
  ask_to_rename(tab, "Ann Lee", "Ann  Lee")
  expect question(tab).is_empty()
  expect downloaded(tab, "Download the records").contains("\ndriver,Ann  Lee,")
}
