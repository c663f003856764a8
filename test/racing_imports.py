#!/usr/bin/env -S python3 -B
"""An import, or its Undo, is pressed in the same instant as another tab's change."""
from helpers.chromium import open_tab
from helpers.races import (
    ISSUE, LAST_MONTH, TODAY, WORK, Change, expect_no_faults, has_note, press_together, race, saved,
)


def previewing(note, client="Bluebell Foods", day=TODAY):
    return f"""
        await page.click("Import work")
        const row = `${{{day}.toLocaleDateString("sv")}},{client},Newcomer,1,{note}`
        await page.type("Or paste rows", "Day,Client,Consultant,Hours,Note\\n" + row)
        await page.click("Preview")"""


def importing(note, **row):
    steps = previewing(note, **row) + '\nreturn page.in_dialog("Log 1 row")'
    return Change(f"import {note}", "/log", steps, has_note(note))


UNDO = Change(
    "undo an import",
    "/log",
    previewing("undone") + """
    await page.click("Log 1 row")
    return page.control("Undo")""",
    lambda account: not has_note("undone")(account),
)


def race_for_one_yes(tab, changes):
    """Each of these changes the other's outcome, so just one is made, and the other is refused."""
    tab.start_afresh()
    refused = press_together(tab, changes)
    backup = saved(tab)
    entries = [entry for it in backup["accounts"].values() for entry in it["entries"]]
    imported = sum("import_id" in entry for entry in entries)
    joined = sum(it["name"] == "Newcomer" for it in backup["consultants"].values())
    issued = ISSUE.is_made(backup["accounts"]["sample-5"])
    made = changes[refused.index(False)] if sorted(refused) == [False, True] else None
    if not made or (imported, joined, issued) != ((0, 0, True) if made == ISSUE else (1, 1, False)):
        return f"{changes[0].name}, then {changes[1].name}: {refused, imported, joined, issued}"


with open_tab() as tab:
    faults = [race(tab, order) for order in ((UNDO, WORK), (WORK, UNDO))]
    late = importing("late work", day=LAST_MONTH)
    for order in [
        (importing("work"), importing("work")),
        (importing("work"), importing("the same newcomer's", client="Oakline Freight")),
        (ISSUE, late),
        (late, ISSUE),
    ]:
        faults.append(race_for_one_yes(tab, order))
    expect_no_faults(faults)
