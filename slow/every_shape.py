#!/usr/bin/env python3
"""The same moves and decisions take much the same time, among however few drivers they're shared.

Run `stet build`, and then this with SITE=site/tmp/site, on a machine that's otherwise idle.
"""
import pathlib
import sys

sys.dont_write_bytecode = True
sys.path.append(str(pathlib.Path(__file__).parent.parent / "test"))
from support.chromium import Browser
from support.timing import time_chores

# A slip in a year makes one shift of all a driver's work.
ENDLESS_DUTY = "duty,D0,,2026-01-01 00:00,2036-01-01 00:00,Yard,,,,,\n"

with Browser() as browser:
    usual = dict(time_chores(browser, 60, 4))
    print("60 drivers:", ", ".join(f"{chore} {seconds:.1f} s" for chore, seconds in usual.items()))
    for drivers, more_rows in [(20, ""), (6, ""), (3, ""), (1, ""), (6, ENDLESS_DUTY)]:
        print(f"{drivers} drivers{', one never off duty' if more_rows else ''}:", end="")
        for chore, seconds in time_chores(browser, drivers, 240 // drivers, more_rows):
            print(f" {chore} {seconds:.1f} s,", end="", flush=True)
            assert seconds < 3 * usual[chore] + 1, f"{chore} is slow"
        print()
