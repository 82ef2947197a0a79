#!/usr/bin/env python3
"""What one tab decides while another is busy with a large file is kept, and so is the file."""
import sys
import time

sys.dont_write_bytecode = True
from support import fleets
from support.chromium import Browser, Tab, click, shows

FOUR_WEEKS = fleets.file_of(60, range(4))


def change_while_confirming(browser, change, delay):
    first = fleets.open_saved(browser, FOUR_WEEKS, fleets.journal_of(60, range(4), confirmed=0))
    second = Tab(browser, beside=first)
    second.visit("/?screen=corrections")
    if change == "add":
        script, said = fleets.add_file("5.csv", fleets.file_of(60, [4])), "Added 4,800 records"
    elif change == "open":
        script, said = fleets.open_file("all.csv", fleets.file_of(60, range(5))), "Opened all.csv"
    else:
        fleets.begin_rename(first, "D5", "Zed")
        script, said = click("Rename"), "Renamed D5 to Zed."

    fleets.watch_saves(first)
    fleets.watch_saves(second)
    start = time.time() + 0.5
    second.run_at(start + delay, click("Confirm"))
    first.run_at(start, script)
    first.wait_until(shows(said))
    second.comes_to(shows("Confirmed", ".slip"), 10)
    was_a_tie = fleets.saved_at_once(first, second, start)
    second.close()

    first.visit("/?screen=corrections")
    found = {
        "open gaps": first.texts("nav .badge")[0],
        "slips": first.texts(".slip .status"),
        "has Zed": "Zed" in first.texts("option"),
    }
    due = {
        "open gaps": "239" if change == "rename" else "299",
        "slips": ["Confirmed"],
        "has Zed": change == "rename",
    }
    first.close()
    print(f"{change}, with Confirm after {delay} s: {found}")
    return found == due or (was_a_tie and change_while_confirming(browser, change, delay + 0.01))


with Browser() as browser:
    cases = [("add", 1), ("open", 1), ("rename", 0.15)]
    sys.exit(not all([change_while_confirming(browser, *case) for case in cases]))
