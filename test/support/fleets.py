"""Large fleets. Each driver has a truck, whose last move of each week has no name."""
import datetime
import json

from .chromium import Tab, choose_file, fill, shows

HEADER = "record,name,truck,start,end,place,end_place,odometer,end_odometer,latitude,longitude"
PLACES = ["Yard", "Mill"]
MOVES_A_WEEK = 80


def moves(drivers, weeks):
    """Gives each move's driver, start, end, places and readings, and whether it's a gap."""
    for week in weeks:
        for count in range(MOVES_A_WEEK):
            day, turn = divmod(count, 16)
            start = datetime.datetime(2026, 1, 5, 7) + datetime.timedelta(7 * week + day, 2400 * turn)
            end = start + datetime.timedelta(minutes=20)
            reading = 8 * (MOVES_A_WEEK * week + count)
            route = PLACES[turn % 2], PLACES[1 - turn % 2]
            for driver in range(drivers):
                yield driver, start, end, route, reading, count == MOVES_A_WEEK - 1


def file_of(drivers, weeks):
    rows = [HEADER, "yard,Yard,,,,,,,,40.23,-77.12", "place,Mill,,,,,,,,40.30,-77.12"]
    rows += [f"driver,D{driver},,,,,,,,," for driver in range(drivers)]
    for driver, start, end, route, reading, is_gap in moves(drivers, weeks):
        name = "" if is_gap else f"D{driver}"
        times = f"{start:%Y-%m-%d %H:%M},{end:%Y-%m-%d %H:%M}"
        rows.append(f"move,{name},T{driver},{times},{','.join(route)},{reading},{reading + 8},,")
    return "\n".join(rows) + "\n"


def journal_of(drivers, weeks, confirmed):
    """Confirms so many gaps for their trucks' drivers, and proposes the next."""
    def minute(moment):
        return (moment - datetime.datetime(1970, 1, 1)) // datetime.timedelta(minutes=1)

    entries = []
    for driver, start, end, route, reading, is_gap in moves(drivers, weeks):
        if is_gap:
            gap = f"T{driver} {minute(start)}-{minute(end)} {reading}.0-{reading + 8}.0 {'-'.join(route)}"
            made = {"person": f"D{driver}", "use": "driving"}
            entries += [{"gap": gap, "step": {step: made}, "at": "2027-01-09T09:00:00Z"}
                        for step in ("propose", "confirm")]
    return entries[:2 * confirmed + 1]


SAVED_KEY = "Object.keys(localStorage).find(key => key.endsWith('who-drove-these-miles'))"


def open_saved(browser, text, entries):
    """A tab on Records, in a browser that has this work saved."""
    tab = Tab(browser)
    tab.visit("/?screen=records")
    tab.run(open_file("first.csv", file_of(1, [0])))
    tab.wait_until(shows("Opened first.csv"))
    work = json.dumps({"upload": {"name": "fleet.csv", "text": text}, "entries": entries})
    tab.run(f"localStorage.setItem({SAVED_KEY}, {json.dumps(work)})")
    tab.visit("/?screen=records")
    return tab


def watch_saves(tab):
    """Has the tab keep in `writes` each key that it stores, with the time in milliseconds."""
    tab.run("""{
      const set = Storage.prototype.setItem
      window.writes = []
      Storage.prototype.setItem = function (key, text) {
        writes.push([key, Date.now()])
        set.call(this, key, text)
      }
    }""")


def saved_at_once(one, other, since):
    """Whether two tabs began to save within 5 ms of each other, which README.md says may clash."""
    ones, others = (tab.run("writes.filter(it => it[0].endsWith('-saving')).map(it => it[1])")
                    for tab in (one, other))
    return any(abs(mine - theirs) <= 5 for mine in ones for theirs in others if mine >= since * 1000)


def open_file(name, text):
    return choose_file(".drop-zone", name, text)


def add_file(name, text):
    return choose_file(".current", name, text)


def begin_rename(tab, person, typed):
    """Fills in the form, but doesn't press Rename."""
    tab.click("Rename a person")
    tab.wait_until(shows("New name", "dialog"))
    tab.run(fill("dialog select", person))
    tab.run(fill("dialog input", typed))
