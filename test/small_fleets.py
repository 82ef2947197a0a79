#!/usr/bin/env python3
"""A small fleet with years of records, near the limit of 2 MB, doesn't freeze the page."""
import sys

sys.dont_write_bytecode = True
from support.chromium import Browser
from support.timing import time_chores

# Each takes a second or two on an idle machine, but the gate runs scripts side by side.
MOST_SECONDS = 15

with Browser() as browser:
    for drivers, weeks in [(6, 52), (3, 104)]:
        for chore, seconds in time_chores(browser, drivers, weeks):
            print(f"{drivers} drivers, {weeks} weeks, {chore}: {seconds:.1f} s", flush=True)
            assert seconds < MOST_SECONDS
