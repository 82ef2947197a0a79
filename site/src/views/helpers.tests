// Steps that the page's tests share.
import json
import test_tabs { BrowserTab, css, open_tab }
import ../rules/example_files { bare_file, mill_file }
import ../work/saved { Upload }

pub fn open_gap(number: Int) -> BrowserTab { open_tab("/?gap={number}") }

pub fn candidates(tab: BrowserTab) -> List<Text> { tab.texts(css(".candidate .who strong")) }

pub fn scores(tab: BrowserTab) -> List<Text> {
  tab.texts(css(".candidate .who strong, .points b")).chunks(2).map(pair => pair.join(" "))
}

pub fn verdicts(tab: BrowserTab) -> List<Text> { tab.texts(css(".verdict")) }

pub fn standings(tab: BrowserTab) -> List<Text> { tab.texts(css(".standing")) }

pub fn status(tab: BrowserTab) -> Text { tab.texts(css(".decision p")).join("") }

pub fn progress(tab: BrowserTab) -> Text { tab.texts(css(".progress > p"))[0] }

pub fn go_to(tab: BrowserTab, screen: Str) { tab.click(css("nav a[href$={screen}]")) }

pub fn texts_on(tab: BrowserTab, screen: Str, selector: Str) -> List<Text> {
  go_to(tab, screen)
  tab.texts(css(selector))
}

pub fn shifts(tab: BrowserTab) -> List<Text> { texts_on(tab, "hours", ".shifts tbody tr") }

pub fn queue(tab: BrowserTab) -> List<Text> { texts_on(tab, "queue", ".gaps li") }

pub fn files(tab: BrowserTab) -> List<Text> { texts_on(tab, "records", ".sources li") }

pub fn current_file(tab: BrowserTab) -> Text { tab.texts(css(".current h2")).join("") }

pub fn look_again(tab: BrowserTab) -> List<Text> { texts_on(tab, "records", ".look-again a") }

pub fn downloaded(tab: BrowserTab, button: Str) -> Text {
  go_to(tab, "records")
  tab.click(button)
  tab.downloads().last()?.text() else panic("nothing was downloaded")
}

pub fn open_file(tab: BrowserTab, name: Str, text: Str) {
  go_to(tab, "records")
  tab.add_file(name, "text/csv", text.bytes)
  tab.drop_files(css(".drop-zone"), [name])
}

// A tab on the first gap of a file with these rows. The default browser is that of `open_tab`.
pub fn open_rows(rows: [Text], browser: Str = "tab") -> BrowserTab {
  tab = open_tab("/", browser: browser)
  open_file(tab, "week.csv", mill_file(rows))
  tab.visit("/?gap=1")
  tab
}

pub fn add_file(tab: BrowserTab, name: Str, text: Str) {
  go_to(tab, "records")
  tab.add_file(name, "text/csv", text.bytes)
  tab.click("Add a file")
  tab.type(css(".current input[type=file]"), name)
}

pub fn add_rows(tab: BrowserTab, name: Str, rows: [Text]) { add_file(tab, name, bare_file(rows)) }

pub fn question(tab: BrowserTab) -> Text { tab.texts(css("dialog")).join("") }

// Why a file was refused.
pub fn alert(tab: BrowserTab) -> Text { tab.texts(css("main .alert")).join("") }

// Why the form that's open was refused.
pub fn refusal(tab: BrowserTab) -> Text { tab.texts(css("dialog .alert")).join("") }

// This isn't taken from the page's code, so that the tests notice if that changes.
pub const work_key = "who-drove-these-miles"

pub const unreadable_records = `{"upload":{"name":"x.csv","text":"nonsense"}}`

pub fn saved_work(tab: BrowserTab) -> Text {
  tab.stored(:unsent, work_key) else panic("nothing was saved")
}

// Saves this as another tab would.
pub fn store_work(tab: BrowserTab, work: Str) { tab.store(:unsent, work_key, work) }

// Saves a file without its being checked, as an earlier version may have.
pub fn store_file(tab: BrowserTab, name: Str, text: Str) {
  store_work(tab, "\{\"upload\":{json.encode(Upload { name, text })}}")
}

// Fills in the open form for a jump's times. One that isn't given is left as it's offered.
pub fn save_times(tab: BrowserTab, from: Str? = none, to: Str? = none) {
  if from is some(time) { tab.type("Started", time) }
  if to is some(time) { tab.type("Stopped", time) }
  tab.click("Save the times")
}

pub fn enter_times(tab: BrowserTab, from: Str? = none, to: Str? = none) {
  tab.click("Enter the times")
  save_times(tab, from: from, to: to)
}

// Two weeks' exports, which overlap in Sunday evening's gap.
pub const week1: List<Text> = [
  "move,Ann,A,2027-01-10 12:00,2027-01-10 14:00,Yard,Mill,100,190,,",
  "move,,A,2027-01-10 20:00,2027-01-10 22:00,Mill,Yard,190,280,,",
]

pub const week2: List<Text> = [
  "move,,A,2027-01-10 20:00,2027-01-10 22:00,Mill,Yard,190.0,280.0,,",
  "move,Ann,A,2027-01-11 05:00,2027-01-11 07:00,Yard,Mill,300,390,,",
]

pub fn open_week1() -> BrowserTab {
  tab = open_tab("/")
  open_file(tab, "week1.csv", mill_file(week1))
  tab
}

pub fn confirm_ann(tab: BrowserTab) {
  tab.visit("/?gap=1")
  tab.click("Propose Ann")
  go_to(tab, "corrections")
  tab.click("Confirm truck A on Sun, Jan 10, 20:00")
}

// Ann is confirmed for the first week's gap, and then the second week is added.
pub fn open_both_weeks() -> BrowserTab {
  tab = open_week1()
  confirm_ann(tab)
  add_rows(tab, "week2.csv", week2)
  tab
}

// Gives the jump between the two weeks its times, and proposes Bo for it.
pub fn propose_bo_for_jump(tab: BrowserTab) {
  tab.visit("/?gap=2")
  enter_times(tab, from: "2027-01-10T23:00", to: "2027-01-10T23:30")
  tab.click("Bo")
  tab.click("Propose Bo")
}

// The logs say "Ann", and payroll says "Ann Lee".
pub const two_anns: List<Text> = [
  "yard,Yard,,,,,,,,40.23,-77.12",
  "place,Mill,,,,,,,,40.49,-78.40",
  "driver,Ann,,,,,,,,,",
  "driver,Ann Lee,,,,,,,,,",
  "driver,Bo,,,,,,,,,",
  "mechanic,Ed,,,,,,,,,",
  "move,Ann,A,2027-01-10 06:00,2027-01-10 08:00,Yard,Mill,100,190,,",
  "seen,Ann,,2027-01-10 08:30,,Mill,,,,,",
  "seen,Ann Lee,,2027-01-10 08:30,,Mill,,,,,",
  "move,,A,2027-01-10 09:00,2027-01-10 11:00,Mill,Yard,190,280,,",
  "duty,Ann Lee,,2027-01-10 11:00,2027-01-10 18:00,Yard,,,,,",
  "move,Ann Lee,B,2027-01-10 18:00,2027-01-10 20:00,Yard,Mill,500,590,,",
]

pub fn open_two_anns(more: [Text] = []) -> BrowserTab {
  tab = open_tab("/")
  open_file(tab, "week.csv", bare_file(two_anns + more))
  tab
}

pub fn ask_to_rename(tab: BrowserTab, person: Str, typed: Str) {
  go_to(tab, "records")
  tab.click("Rename a person")
  tab.type("Person", person)
  tab.type("New name", typed)
  tab.click("Rename")
}

pub fn join(tab: BrowserTab, person: Str, typed: Str) {
  ask_to_rename(tab, person, typed)
  tab.click("Make them one")
}

pub fn propose(tab: BrowserTab, person: Str, gap: Int = 1) {
  tab.visit("/?gap={gap}")
  tab.click(person)
  tab.click("Propose {person}")
}

// Confirms whoever is proposed for the gap in `two_anns`.
pub fn confirm_morning(tab: BrowserTab) {
  go_to(tab, "corrections")
  tab.click("Confirm truck A on Sun, Jan 10, 09:00")
}
