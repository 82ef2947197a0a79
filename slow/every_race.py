#!/usr/bin/env python3
"""Whatever two tabs change, and however their work overlaps, both changes are saved, unless the
two saves begin within 5 ms.

Run `stet build`, and then this with SITE=site/tmp/site. It takes a few minutes.
"""
import json
import pathlib
import sys
import time

sys.dont_write_bytecode = True
sys.path.append(str(pathlib.Path(__file__).parent.parent / "test"))
from support import fleets
from support.chromium import Browser, Tab, click, fill, shows

DRIVERS, WEEKS = 60, range(4)


def saved_work(tab):
    return json.loads(tab.run(f"localStorage.getItem({fleets.SAVED_KEY})"))


def go_to(tab, screen):
    tab.click(screen)
    tab.wait_until(shows(screen, "[aria-current=page]"))


# Each of these gets a tab ready for a change that no other number makes. It gives the script that
# makes the change, and a test of whether saved work has it.

def add(tab, number):
    go_to(tab, "Records")
    row = f"driver,Added{number},,,,,,,,,\n"
    return fleets.add_file("more.csv", f"{fleets.HEADER}\n{row}"), lambda it: row in it["upload"]["text"]


def open_newer(tab, number):
    go_to(tab, "Records")
    row = f"driver,Opened{number},,,,,,,,,\n"
    text = saved_work(tab)["upload"]["text"] + row
    return fleets.open_file("newer.csv", text), lambda it: row in it["upload"]["text"]


def rename(tab, number):
    go_to(tab, "Records")
    listed = [row for row in saved_work(tab)["upload"]["text"].split("\n") if row.startswith("driver,")]
    fleets.begin_rename(tab, listed[-1 - number % 2].split(",")[1], f"Renamed{number}")
    return click("Rename"), lambda it: f",Renamed{number}," in it["upload"]["text"]


def confirm(tab, _):
    go_to(tab, "Corrections")
    steps = len(saved_work(tab)["entries"])
    return click("Confirm"), lambda it: len(it["entries"]) == steps + 1


def set_limit(tab, _):
    go_to(tab, "Hours")
    minutes = 615 if saved_work(tab).get("limits", {}).get("rest") == 630 else 630
    return fill(".limits select", str(minutes)), lambda it: it["limits"]["rest"] == minutes


def settle(tabs, tests):
    """Whether the tabs come to agree on saved work that has every change."""
    deadline = time.time() + 8
    while time.time() < deadline:
        found = [saved_work(tab) for tab in tabs]
        if found[0] == found[1] and all(has_it(found[0]) for has_it in tests):
            return True
        time.sleep(0.1)
    return False


def time_to_save(tab, change, number):
    """The seconds from asking for a change, with no other going on, to its being saved."""
    script, has_it = change(tab, number)
    start = time.time() + 0.3
    tab.run_at(start, script)
    assert settle([tab, tab], [has_it])
    return tab.run(f"writes.findLast(it => it[0] == {fleets.SAVED_KEY})[1]") / 1000 - start


with Browser() as browser:
    proposals = [it for it in fleets.journal_of(DRIVERS, WEEKS, confirmed=60) if "propose" in it["step"]]
    first = fleets.open_saved(browser, fleets.file_of(DRIVERS, WEEKS), proposals)
    second = Tab(browser, beside=first)
    second.visit("/")
    fleets.watch_saves(first)
    fleets.watch_saves(second)

    # An open replaces the records, so it may rightly undo an add or a rename that came before it.
    pairs = [(long, short) for long in (add, open_newer, rename) for short in (confirm, set_limit)]
    pairs += [(add, add), (rename, rename), (confirm, set_limit)]
    number, losses = 0, 0
    for one, other in pairs:
        takes = [time_to_save(tab, change, number := number + 1)
                 for tab, change in ((first, one), (second, other))]

        # The second tab would save halfway through the first's work, or this long after its save.
        for lag in (-takes[0] / 2, -0.06, -0.02, 0, 0.02, 0.06):
            assert settle([first, second], [])
            (script, has_one), (rival, has_other) = one(first, number + 1), other(second, number + 2)
            number += 2
            began = time.time()
            due = began + 0.5 + max(takes) + abs(lag)
            first.run_at(due - takes[0], script)
            second.run_at(due + lag - takes[1], rival)
            is_whole = settle([first, second], [has_one, has_other])
            if not is_whole and not fleets.saved_at_once(first, second, began):
                losses += 1
                print(f"{one.__name__} and {other.__name__}, {lag:+.2f} s apart: one was lost", flush=True)

    print(f"{losses} of {6 * len(pairs)} races lost a change")
    sys.exit(losses > 0)
