// A test plays the other tab, whose save is on its way while this one makes a change.
import test_tabs { BrowserTab, css, open_tab, wait }
import ../rules/example_files { mill_file }
import ../views/helpers {
  add_rows, candidates, go_to, open_both_weeks, open_file, question, saved_work, standings,
  store_work, week1, week2, work_key,
}

with test_tabs

type Change = step | limit | dismissal | add | open | rename

fn make(tab: BrowserTab, change: Change) {
  match change {
    :step => {
      go_to(tab, "queue")
      tab.click(css(".gaps a[href$='=1']"))
      tab.click("Reopen")
    }
    :limit => {
      go_to(tab, "hours")
      tab.type("Length of a break", "45m")
    }
    :dismissal => tab.click("Done")
    :add => add_rows(tab, "cy.csv", ["driver,Cy,,,,,,,,,"])
    :open => open_file(tab, "both.csv", mill_file(week1 + week2[1..]))
    :rename => {
      tab.click("Rename a person")
      tab.type("Person", "Bo")
      tab.type("New name", "Zed")
      tab.click("Rename")
    }
  }
}

// The saved work, with a question to Bo about the jump.
fn with_question(work: Str) -> Text {
  entry = `{"gap":"A 29993640-29994060 280.0-300.0 Yard-Yard","step":{"ask":{"person":"Bo","text":"Who?"}},"at":"2027-01-11T09:00:00Z"}`
  work.replace(`"entries":[`, "\"entries\":[{entry},")
}

// Steps are saved with the time at which they were taken.
fn without_times(work: Str) -> List<Text> {
  work.split(',').list().filter(part => not part.starts_with(`"at":`)).map(part => Text(part))
}

test "any change waits for another tab's save, and is then as if it had come afterwards" {
  set_time_limit(120s)
  change = Change.all[each(0..6)]
  tab = open_both_weeks()
  before = saved_work(tab)

  in_order = open_tab("/?screen=records", browser: "in order")
  store_work(in_order, with_question(before))
  make(in_order, change)
  expect saved_work(in_order).contains("Who?") and saved_work(in_order) != with_question(before)

  tab.store(:local, signal_key, "")
  make(tab, change)
  wait(100ms)
  expect saved_work(tab) == before
  tab.store(:unsent, work_key, with_question(before), is_heard: false)
  tab.store(:local, signal_key, none)
  wait(100ms)
  expect without_times(saved_work(tab)) == without_times(saved_work(in_order))
}

test "a decision that comes in during an add, and doesn't fit it, is asked about" {
  tab = open_both_weeks()
  tab.store(:local, signal_key, "")
  add_rows(tab, "ed.csv", ["move,Ed,A,2027-01-11 01:00,2027-01-11 01:20,Yard,Yard,285,295,,"])
  expect question(tab).is_empty()
  store_work(tab, with_question(saved_work(tab)))
  tab.store(:local, signal_key, none)
  wait(100ms)
  expect question(tab).contains("Asked Bo: “Who?”")
}

test "a step that another tab's save overtakes, and rules out, says that it wasn't taken" {
  tab = open_both_weeks()
  tab.store(:local, signal_key, "")
  make(tab, :step)
  store_work(tab, saved_work(tab).replace("move,,A", "move,Bo,A"))
  tab.store(:local, signal_key, none)
  wait(100ms)
  expect tab.is_visible("This gap is no longer in the records.")
}

test "Undo doesn't erase a save that's on its way, and says that it did nothing" {
  tab = open_both_weeks()
  newer = with_question(saved_work(tab))
  tab.store(:local, signal_key, "")
  tab.click("Undo")
  store_work(tab, newer)
  tab.store(:local, signal_key, none)
  wait(100ms)
  expect saved_work(tab) == newer and tab.is_disabled("Undo")
  expect tab.is_visible("Nothing was undone, since another tab has just saved.")
}

test "a tab that crashed while saving holds up one change, for three seconds" {
  tab = open_both_weeks()
  tab.store(:local, signal_key, "")
  make(tab, :step)
  wait(2.9s)
  expect standings(tab)[0] == "Confirmed by Ann"
  wait(200ms)
  expect standings(tab)[0] == "Likeliest: Ann" and tab.stored(:local, signal_key) is none
}

test "a tab whose save failed doesn't go on to erase what another has decided" {
  tab = open_both_weeks()
  tab.set_storage_full(true)
  tab.click("Done")
  tab.set_storage_full(false)
  store_work(tab, with_question(saved_work(tab)))
  make(tab, each(Change.add, :open, :rename))
  expect saved_work(tab).contains("Who?")
  expect tab.screen().contains("Your changes couldn't be saved on this device.")
}

test "a tab that's alone keeps its work while it can't save, and saves it all once it can" {
  tab = open_both_weeks()
  tab.set_storage_full(true)
  make(tab, :rename)
  make(tab, :add)
  make(tab, :step)
  tab.click("Undo")
  tab.set_storage_full(false)
  make(tab, :limit)
  tab.visit("/?gap=1")
  expect standings(tab)[0] == "Confirmed by Ann" and candidates(tab) == ["Ann", "Cy", "Ed", "Zed"]
}

test "a file can be opened over saved work that can't be read" {
  tab = open_tab("/")
  store_work(tab, "not JSON")
  make(tab, :open)
  tab.visit("/")
  expect standings(tab) == ["Likeliest: Ann", "Odometer jumped"]
}
