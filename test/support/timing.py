"""Times what a clerk does each week, in a fleet whose gaps are all confirmed but the last."""
import time

from . import fleets
from .chromium import click, control, matches, shows


def time_chores(browser, drivers, weeks, more_rows=""):
    """Gives each chore's name, and the seconds until its result is drawn."""
    gaps = drivers * weeks
    entries = fleets.journal_of(drivers, range(weeks), confirmed=gaps - 1)
    tab = fleets.open_saved(browser, fleets.file_of(drivers, range(weeks)) + more_rows, entries)

    def timed(script, is_done):
        start = time.time()
        tab.run(script)
        tab.wait_until(is_done)
        tab.run("new Promise(done => requestAnimationFrame(() => setTimeout(done)))")
        return time.time() - start

    confirmed = f"{matches('.slip .status')}.length"
    yield "Corrections", timed(click("Corrections"), control("Confirm"))
    yield "Confirm", timed(click("Confirm"), f"{confirmed} == {gaps}")
    yield "Undo", timed(click("Undo"), f"{confirmed} == {gaps - 1}")

    yield "Hours", timed(click("Hours"), shows("Shifts with driving"))
    yield "Odometers", timed(click("Odometers"), shows("Odometers", "h1"))
    yield "Queue", timed(click("Queue"), shows("Who drove these"))

    tab.click("Records")
    fleets.begin_rename(tab, "D0", "Z0")
    yield "rename", timed(click("Rename"), shows("Renamed D0 to Z0."))
    week = fleets.file_of(drivers, [weeks]).replace(",D0,", ",Z0,")
    added = f"Added {drivers * fleets.MOVES_A_WEEK:,} records, and skipped 0 repeats."
    yield "add", timed(fleets.add_file("next.csv", week), shows(added))
    tab.close()
