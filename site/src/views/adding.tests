// Adding a file to the records, from the Records screen.
import json
import test_tabs { BrowserTab, css, open_tab }
import ../rules/example_files { mill_file }
import ../work/saved { Upload }
import ./helpers {
  add_file, add_rows, alert, confirm_ann, downloaded, files, go_to, open_both_weeks, open_file,
  open_two_anns, open_week1, progress, propose_bo_for_jump, question, queue, saved_work, scores,
  shifts, store_work, texts_on, unreadable_records, verdicts, week1, week2,
}

with test_tabs

const week1_listed = "week1.csv Sun, Jan 10, 12:00–22:00"
const week2_listed = "week2.csv Sun, Jan 10, 20:00 to Mon, Jan 11, 07:00"

fn expect_both_weeks(tab: BrowserTab) {
  expect files(tab) == [week1_listed, week2_listed]
  expect tab.texts(css(".look-again a"))
    == ["Truck A, Sun, Jan 10, 20:00: Ann, from Within limits to Over a limit"]
  expect texts_on(tab, "odometers", ".trucks tbody tr") == ["A 100.0 390.0 290.0 270.0 20.0"]
  expect queue(tab) == [
    "Truck A 90.0 mi Sun, Jan 10, 20:00 Confirmed by Ann",
    "Truck A 20.0 mi Sun, Jan 10, 22:00 Odometer jumped",
  ]
  expect shifts(tab) == ["Ann Sun, Jan 10, 12:00 – 6h 19h 2h 6h Over a limit"]
  tab.visit("/?gap=1")
  expect scores(tab)[0] == "Ann 40"
  expect tab.texts(css(".story li span")) == ["Proposed as Ann's driving.", "Ann confirmed it."]
}

test "an added week keeps the decisions, and miles, rest and evidence run across the files" {
  tab = open_week1()
  tab.visit("/?gap=1")
  expect scores(tab)[0] == "Ann 20" and verdicts(tab)[0] == "Within limits"
  confirm_ann(tab)
  add_rows(tab, "week2.csv", week2)
  expect question(tab).is_empty() and tab.is_visible("Added 1 record, and skipped 1 repeat.")
  expect_both_weeks(tab)
  tab.reload()
  expect_both_weeks(tab)
}

test "undo takes an add back whole" {
  tab = open_week1()
  confirm_ann(tab)
  before = saved_work(tab)
  add_rows(tab, "week2.csv", week2)
  tab.click("Undo")
  expect tab.is_visible("Undone: Added week2.csv.")
  expect saved_work(tab) == before and files(tab) == [week1_listed]
  expect queue(tab) == ["Truck A 90.0 mi Sun, Jan 10, 20:00 Confirmed by Ann"]
  tab.click("Redo")
  expect_both_weeks(tab)
}

test "an earlier week can be added, and the downloaded records open to the same books" {
  tab = open_tab("/")
  open_file(tab, "week2.csv", mill_file(week2))
  add_file(tab, "week1.csv", mill_file(week1))
  expect tab.is_visible("Added 1 record, and skipped 1 repeat.")
  tab.visit("/?gap=1")
  expect progress(tab) == "110.0 miles unexplained, in 2 gaps"
  expect scores(tab) == ["Ann 40", "Bo 0", "Ed 0"]
  go_to(tab, "hours")
  expect tab.screen().contains("Records begin Sun, Jan 10, 12:00.")

  if each(false, true) { confirm_ann(tab) }
  before = saved_work(tab)
  add_rows(tab, "week2.csv", week2)
  expect tab.is_visible("Nothing new in week2.csv.") and saved_work(tab) == before
  expect files(tab) == [week2_listed, week1_listed]

  report = downloaded(tab, "Download the report")
  open_file(tab, "again.csv", downloaded(tab, "Download the records"))
  expect question(tab).is_empty() and tab.is_visible("Opened again.csv, which has 2 gaps.")
  expect downloaded(tab, "Download the report") == report
}

const bo_signed_in = "move,Bo,A,2027-01-10 20:00,2027-01-10 22:00,Mill,Yard,190,280,,"

test "a name for a decided gap asks first, and then stands" {
  tab = open_both_weeks()

  // This clears the last add's toast, which would show inside the question.
  tab.reload()
  before = saved_work(tab)
  add_rows(tab, "bo.csv", [bo_signed_in])
  expect question(tab)
    == "Drop the decisions on 1 gap? These don't fit bo.csv: Truck A, Sun, Jan 10, 20:00: Proposed as Ann's driving. Ann confirmed it. To keep a copy, cancel and download the report first. Cancel Drop and add"
  tab.click("Cancel")
  expect saved_work(tab) == before

  add_rows(tab, "bo.csv", [bo_signed_in])
  tab.click("Drop and add")
  expect tab.is_visible("Added 1 record, and skipped 0 repeats.")
  expect queue(tab) == ["Truck A 20.0 mi Sun, Jan 10, 22:00 Odometer jumped"]
  expect shifts(tab) == [
    "Ann Sun, Jan 10, 12:00 – 2h 2h 2h 2h Within limits",
    "Ann Mon, Jan 11, 05:00 15h 2h 2h 2h 4h Within limits",
    "Bo Sun, Jan 10, 20:00 – 2h 2h 2h 2h Within limits",
  ]

  after = saved_work(tab)
  add_file(tab, "week1.csv", mill_file(week1))
  expect tab.is_visible("Nothing new in week1.csv.")
  add_rows(tab, "ed.csv", [bo_signed_in.replace("Bo", "Ed")])
  expect alert(tab) == "ed.csv wasn't added. Line 2: this move is already on record as Bo's."
  expect saved_work(tab) == after
}

const inside_the_jump = "move,Ed,A,2027-01-11 01:00,2027-01-11 01:20,Yard,Yard,285,295,,"

test "a move inside a decided jump asks about the jump alone" {
  tab = open_both_weeks()
  propose_bo_for_jump(tab)
  add_rows(tab, "ed.csv", [inside_the_jump])
  expect question(tab).contains(
    "ed.csv: Truck A, Sun, Jan 10, 23:00: Times entered as Sun, Jan 10, 23:00–23:30. Proposed as Bo's driving. To keep"
  )
  tab.click("Drop and add")
  expect queue(tab) == [
    "Truck A 90.0 mi Sun, Jan 10, 20:00 Confirmed by Ann",
    "Truck A 5.0 mi Sun, Jan 10, 22:00 Odometer jumped",
    "Truck A 5.0 mi Mon, Jan 11, 01:20 Odometer jumped",
  ]
}

const ann_elsewhere = "move,Ann,B,2027-01-10 21:00,2027-01-10 21:30,Yard,Shop,500,505,,"

test "a move that puts a gap's driver in another truck asks about that gap" {
  tab = open_both_weeks()
  add_rows(tab, "b.csv", [ann_elsewhere])
  expect question(tab).contains("b.csv: Truck A, Sun, Jan 10, 20:00: Proposed")
  tab.click("Drop and add")
  go_to(tab, "queue")
  expect progress(tab) == "110.0 miles unexplained, in 2 gaps"
}

test "a contradiction is refused at its own line, and changes nothing" {
  tab = open_week1()
  before = saved_work(tab)
  for i, row in [
    "place,Mill,,,,,,,,40.50,-78.40",
    "mechanic,Ann,,,,,,,,,",
    "driver,ANN,,,,,,,,,",
    "move,Bo,a,2027-01-11 05:00,2027-01-11 07:00,Yard,Mill,300,390,,",
    "move,Bo,A,2027-01-10 11:00,2027-01-10 12:30,Yard,Yard,90,100,,",
    "move,Bo,A,2027-01-09 11:00,2027-01-09 12:00,Yard,Yard,90,101,,",
    "move,Ann,B,2027-01-10 11:00,2027-01-10 12:30,Yard,Yard,90,100,,",
  ] {
    add_rows(tab, "bad{i}.csv", [row])
    expect alert(tab).starts_with("bad{i}.csv wasn't added. Line 2: ") and saved_work(tab) == before
  }
}

test "a failed export is refused for having no header, and isn't called nothing new" {
  late = "move,,A,2027-01-11 09:00,2027-01-11 11:00,Yard,Mill,280,370,,"
  reason = "Line 1: there's no column named record."
  tab = open_two_anns()
  for i, text in [late, "", "Error: session expired"] {
    add_file(tab, "{i}.csv", text)
    expect alert(tab) == "{i}.csv wasn't added. {reason}"
    open_file(tab, "{i}.csv", text)
    expect alert(tab) == "{i}.csv wasn't opened. {reason}"
  }

  add_rows(tab, "header.csv", [])
  expect tab.is_visible("Nothing new in header.csv.") and alert(tab).is_empty()
  go_to(tab, "queue")
  expect progress(tab) == "90.0 miles unexplained, in 1 gap"
  add_rows(tab, "late.csv", [late])
  go_to(tab, "queue")
  expect progress(tab) == "180.0 miles unexplained, in 2 gaps"
}

test "an added file may have semicolons, capitals and fewer columns" {
  tab = open_two_anns()
  text = """
    Record;NAME;truck;start;end;place;end_place;odometer;end_odometer
    MOVE;;A;2027-01-11 09:00;2027-01-11 11:00;Yard;Mill;280;370
    """

  add_file(tab, "more.csv", text)
  expect tab.is_visible("Added 1 record, and skipped 0 repeats.")
  go_to(tab, "queue")
  expect progress(tab) == "180.0 miles unexplained, in 2 gaps"
}

test "a truck that skips a file is remembered, until a file is opened" {
  tab = open_week1()
  add_rows(tab, "b.csv", ["move,Bo,B,2027-01-12 06:00,2027-01-12 08:00,Yard,Mill,500,590,,"])
  expect question(tab).is_empty()
  add_rows(tab, "a.csv", ["move,Ann,A,2027-01-19 06:00,2027-01-19 08:00,Yard,Mill,400,490,,"])
  expect question(tab).is_empty()
  expect texts_on(tab, "odometers", ".trucks tbody tr")[0] == "A 100.0 490.0 390.0 180.0 210.0"
  tab.visit("/?gap=2")
  expect tab.is_visible("Who drove these 120.0 miles?")
  expect tab.is_visible("Sometime from Sun, Jan 10, 22:00 to Tue, Jan 19, 06:00")

  open_file(tab, "week1.csv", mill_file(week1))
  expect question(tab).contains("behind: Truck A: 120.0 miles To keep")
  tab.click("Drop and open")
  expect files(tab) == [week1_listed]
  expect downloaded(tab, "Download the records") == mill_file(week1)
}

test "a file of fuel cards, or of people alone, is added and listed" {
  tab = open_week1()
  cards = "record,name,start,place\nseen,Bo,2027-01-12 09:00,Mill\nseen,Bo,2027-01-10 19:30,Mill\n"
  add_file(tab, "cards.csv", cards)
  expect tab.is_visible("Added 2 records, and skipped 0 repeats.")
  add_rows(tab, "people.csv", ["driver,Cy,,,,,,,,,"])
  expect tab.is_visible("Added 0 records, and skipped 0 repeats.")
  expect files(tab)
    == [week1_listed, "cards.csv Sun, Jan 10, 19:30 to Tue, Jan 12, 09:00", "people.csv"]
  expect tab.texts(css(".current h2")) == ["Records from 3 files"]
  tab.visit("/?gap=1")
  expect scores(tab) == ["Bo 30", "Ann 20", "Cy 0", "Ed 0"]
}

test "a file whose records are all in one minute is listed with that time once" {
  tab = open_week1()
  add_rows(tab, "gate.csv", ["Ann", "Bo"].map(name => "seen,{name},,2027-01-10 22:10,,Yard,,,,,"))
  add_rows(tab, "duty.csv", ["duty,Ed,,2027-01-10 22:10,2027-01-10 22:11,Yard,,,,,"])
  expect files(tab)[1..] == ["gate.csv Sun, Jan 10, 22:10", "duty.csv Sun, Jan 10, 22:10–22:11"]
}

test "opening a file stands out until there are records to add to, and then adding does" {
  tab = open_tab("/?screen=records")
  expect tab.texts(css("main .primary")) == ["Open a file"]
  open_file(tab, "week1.csv", mill_file(week1))
  expect tab.texts(css("main .primary")) == ["Add a file"]
}

test "an add may take the records to 2 MB but no further, and repeats take no room" {
  set_time_limit(120s)
  tab = open_week1()
  long = "driver,{"x".repeat(1_500_000)},,,,,,,,,"
  open_file(tab, "long.csv", mill_file(week1 + [long]))
  add_file(tab, "longer.csv", mill_file(week1 + [long, week2[1]]))
  expect tab.is_visible("Added 1 record, and skipped 2 repeats.")

  // The rest of a driver's row is 17 bytes, and an accented letter is two.
  room = 2_000_000 - downloaded(tab, "Download the records").size - 17 - 2
  before = saved_work(tab)
  add_rows(tab, "over.csv", ["driver,é{"y".repeat(room + 1)},,,,,,,,,"])
  expect alert(tab)
    == "over.csv wasn't added. It would take the records over 2 MB. Download the report, and open a file that starts later."
  add_file(tab, "huge.csv", " ".repeat(2_000_001))
  expect alert(tab).starts_with("huge.csv wasn't added. It's over 2 MB. Download the report")
  expect saved_work(tab) == before

  add_rows(tab, "full.csv", ["driver,é{"y".repeat(room)},,,,,,,,,"])
  expect alert(tab).is_empty() and downloaded(tab, "Download the records").size == 2_000_000
}

test "neither the sample nor work that can't be read can be added to" {
  tab = open_tab("/?screen=records")
  expect not tab.is_visible("Add a file") and files(tab).is_empty()
  open_file(tab, "week1.csv", mill_file(week1))
  expect tab.is_visible("Add a file")
  for saved in ["not JSON", unreadable_records] {
    store_work(tab, saved)
    expect not tab.is_visible("Add a file")
  }
}

test "work that was saved before files could be added can be added to" {
  text = mill_file(week1 + each(List<Text>(), ["mechanic,BO,,,,,,,,,"]))
  entry = `{"gap":"A 29993520-29993640 190.0-280.0 Mill-Yard","step":{"STEP":{"person":"Ann","use":"driving"}},"at":"2027-01-11T09:00:00Z"}`
  entries = "{entry.replace("STEP", "propose")},{entry.replace("STEP", "confirm")}"
  upload = json.encode(Upload { name: "week1.csv", text })
  tab = open_tab("/")
  store_work(tab, "\{\"upload\":{upload},\"entries\":[{entries}]}")
  tab.reload()
  add_rows(tab, "week2.csv", week2)
  expect question(tab).is_empty() and tab.is_visible("Added 1 record, and skipped 1 repeat.")
  expect_both_weeks(tab)
}

test "a saved step whose gap is gone is asked about too" {
  tab = open_week1()
  confirm_ann(tab)
  store_work(tab, saved_work(tab).replace("Mill-Yard", "Mill-Shop"))
  add_rows(tab, "week2.csv", week2)
  expect question(tab).contains("A gap that's no longer in the records: Proposed as Ann's driving.")
}

test "what another tab decides or adds while the question is open isn't lost" {
  tab = open_both_weeks()
  add_rows(tab, "both.csv", [inside_the_jump, ann_elsewhere])
  expect tab.is_visible("Drop the decisions on 1 gap?")

  other = open_tab("/")
  propose_bo_for_jump(other)
  add_rows(other, "c.csv", ["move,,C,2027-01-12 06:00,2027-01-12 07:00,Yard,Yard,0,7,,"])
  tab.click("Drop and add")
  expect tab.is_visible("Drop the decisions on 2 gaps?")
  expect question(tab).contains("Ann confirmed it. Truck A, Sun, Jan 10, 23:00: Times")
  tab.click("Drop and add")
  go_to(other, "queue")
  expect progress(other) == "107.0 miles unexplained, in 4 gaps"
}

test "a file isn't added to the sample, if another tab starts over while the question is open" {
  tab = open_both_weeks()
  add_rows(tab, "b.csv", [ann_elsewhere])
  other = open_tab("/?screen=records")
  other.click("Start over")
  other.click("Clear them")
  tab.click("Drop and add")
  expect alert(tab) == "b.csv wasn't added. The records that it was for are no longer open."
  expect tab.texts(css(".current h2")) == ["sample.csv"]
}
