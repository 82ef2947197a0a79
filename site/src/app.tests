import test_tabs { css, open_tab }
import ./views/helpers {
  go_to, open_gap, saved_work, standings, store_work, unreadable_records, work_key,
}

with test_tabs

test "every screen fits a phone" {
  tab = open_gap(1)
  tab.resize(360, 740)
  expect not tab.overflows_horizontally(css(".detail"))
  tab.click("Propose Dana Okafor")
  for screen in Screen.all {
    go_to(tab, screen.name)
    expect not tab.overflows_horizontally(css("html"))
  }
}

test "a phone shows the queue, and then one gap" {
  tab = open_tab("/")
  tab.resize(360, 740)
  expect not tab.is_visible("Who drove these 32.5 miles?")
  tab.click(css(".gaps a[href$='=1']"))
  expect tab.is_visible("Who drove these 32.5 miles?") and not tab.is_visible(css(".gaps"))
  tab.click("All gaps")
  expect tab.is_visible(css(".gaps"))
}

// A test can't kill the browser, so this looks at where the work is kept.
test "work is saved where it outlasts a crash" {
  tab = open_gap(1)
  tab.click("Propose Dana Okafor")
  expect tab.stored(:unsent, work_key)?.contains("Dana Okafor") == true
}

test "work that an earlier version saved is still there, and never replaces newer work" {
  tab = open_gap(1)
  tab.click("Propose Dana Okafor")
  older = saved_work(tab)

  upgraded = open_tab("/", browser: "upgraded")
  upgraded.store(:local, work_key, older)
  upgraded.reload()
  expect standings(upgraded)[..2] == ["Proposed: Dana Okafor", "Likeliest: Luis Herrera"]
  expect upgraded.stored(:local, work_key) is none

  upgraded.click("Propose Luis Herrera")
  upgraded.store(:local, work_key, older)
  upgraded.reload()
  expect standings(upgraded)[..2] == ["Proposed: Dana Okafor", "Proposed: Luis Herrera"]
}

test "work that an earlier version saved is used where it is, if there's no room to move it" {
  tab = open_tab("/")
  tab.store(:local, work_key, `{"limits":{"pause":45}}`)
  tab.set_storage_full(true)
  tab.visit("/?screen=hours")
  tab.reload()
  expect tab.value("Length of a break") == "45"
  expect tab.stored(:local, work_key) is not none
}

test "work goes on when the browser can't save, and the page says so" {
  tab = open_gap(1)
  tab.set_storage_full(true)
  tab.click("Propose Dana Okafor")
  expect standings(tab)[0] == "Proposed: Dana Okafor"
  expect tab.screen().contains("Your changes couldn't be saved on this device.")
}

test "while saved work can't be read, every screen says so, and accounts for no miles" {
  tab = open_tab("/")
  saved = each("not JSON", unreadable_records)
  store_work(tab, saved)
  for screen in Screen.all {
    go_to(tab, screen.name)
    expect tab.is_visible("The work that was saved in this browser couldn't be read.")
    expect tab.count(css("nav .badge")) == 0 and not tab.is_visible("Download the report")
    if screen != :records { expect not tab.texts(css("main"))[0].contains("mile") }
  }

  tab.click("Start over")
  tab.click("Clear them")
  expect tab.texts(css("nav .badge")) == ["8"] and tab.is_visible("Download the report")
}

test "clicking about at random never breaks the page, or loses a mile" {
  set_time_limit(120s)
  tab = open_tab("/")
  tab.run_random_steps(80)
  tab.visit("/?screen=odometers")
  tenths = tab.texts(css(".mile-key dd")).map(text => text.replace(",", "").replace(".", ""))
  expect tenths.sum(digits => digits.to_int() else panic("not a figure")) == 38649
}
