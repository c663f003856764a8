#!/usr/bin/env -S python3 -B
"""A file of 5,000 rows takes seconds to preview, to save and to undo."""
import datetime
import json
import time

from helpers.chromium import open_tab

ROWS = 5000
LIMIT = 20  # In seconds, for each step.
CLIENTS = ["Harbor & Finch", "Meridian Health", "Oakline Freight", "Bluebell Foods"]


def spread_out(n):
    day = datetime.date.today() - datetime.timedelta(days=1 + n % 50)
    return f"{day},{CLIENTS[n % 4]},Person {n % 30},{1 + n % 200},Task {n}"


def all_alike(note):
    """These are the slowest to match, since they differ only in their notes."""
    day = datetime.date.today() - datetime.timedelta(days=1)
    return lambda n: f"{day},{CLIENTS[0]},Person 0,7,{note} {n}"


def timed(tab, name, script, shows):
    start = time.monotonic()
    tab.run(f"{script}; await tab.until(() => tab.shows({json.dumps(shows)}))")
    seconds = time.monotonic() - start
    print(f"{name}: {seconds:.1f} s")
    assert seconds < LIMIT, name


def preview(tab, row, shows):
    lines = ["Day,Client,Consultant,Minutes worked,Note"] + [row(n) for n in range(ROWS)]
    tab.run("await tab.click('Import work')")
    timed(tab, "preview", f"await tab.drop('Choose a CSV', {json.dumps(chr(10).join(lines))})", shows)


def save(tab):
    timed(tab, "save", "await tab.click('Log 5,000')", "Logged 5,000 rows, and skipped 0.")


with open_tab() as tab:
    tab.start_afresh()
    tab.visit("/log")
    preview(tab, spread_out, "Log 5,000 rows")
    save(tab)
    preview(tab, spread_out, "Log 0 rows")
    tab.run("await tab.control('Already logged 5,000'); await tab.click('Cancel')")
    timed(tab, "undo", "await tab.click('Undo')", "Removed 5,000 entries.")

    preview(tab, all_alike("First"), "Log 5,000 rows")
    save(tab)
    tab.visit("/log")
    preview(tab, all_alike("Second"), "Log 0 rows")
    tab.run("await tab.control('Possible repeat 5,000')")
    timed(tab, "tick", "document.querySelector('.verdict input').click()", "Log 1 row")
