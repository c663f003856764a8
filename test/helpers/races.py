"""Makes two tabs press their buttons in the same instant, and reads back what was saved."""
from collections import namedtuple

# `steps` get as far as the last button, and return it. `is_made` looks at the saved account.
Change = namedtuple("Change", "name path steps is_made erases", defaults=[False])

CLIENT = "/clients/sample-5"  # This is Bluebell Foods, who has a statement due.
TODAY, LAST_MONTH = "new Date()", "new Date(new Date().setDate(0))"  # These are JavaScript.


def has_note(note):
    return lambda account: any(it["report"]["note"] == note for it in account["entries"])


def log(note, day=TODAY, path=CLIENT):
    steps = f"""
        await page.click("Log work")
        await page.type("Consultant", "Ada")
        await page.type("Day", {day}.toLocaleDateString("sv"))
        await page.type("Time worked", "1h")
        await page.type("What was done", "{note}")
        return page.in_dialog("Log it")"""
    return Change(f"log {note}", path, steps, has_note(note))


WORK = log("work")
LATE_WORK = log("late work", day=LAST_MONTH)
ISSUE = Change(
    "issue",
    "/",
    """await page.click("Bluebell Foods,")
    await page.click("Issue statement")
    return page.in_dialog("Issue")""",
    lambda account: len(account["issued"]) == 3,
)


def press_together(tab, changes):
    """Returns whether each change's tab says that it was refused."""
    openings = ", ".join(f"['{it.path}', async page => {{ {it.steps} }}]" for it in changes)
    return tab.run(f"""
        const windows = [], buttons = []
        for (const [path, get_ready] of [{openings}]) {{
          windows.push(window.open(path))
          buttons.push(await get_ready(steps(windows.at(-1))))
        }}
        buttons.forEach(press)
        await tab.until_saved()
        const refused = windows.map(it => steps(it).shows("perhaps in another tab"))
        for (const it of windows) it.close()
        return refused""")


def saved(tab):
    tab.visit("/settings")
    return tab.run("return JSON.parse(await tab.download('Download a backup'))")


def saved_account(tab, client_id):
    return saved(tab)["accounts"].get(client_id)


def race(tab, changes):
    """Returns what went wrong, if anything."""
    tab.start_afresh()
    refused = press_together(tab, changes)
    account = saved_account(tab, "sample-5")

    # Late work changes the statement, so that can be refused if the work gets in first.
    excused = [ISSUE] if LATE_WORK in changes and refused[changes.index(ISSUE)] else []
    for change in [it for it in changes if it.erases] or changes:
        if bool(change.is_made(account)) == (change in excused):
            return f"{changes[0].name}, then {changes[1].name}: \"{change.name}\" went wrong"


def expect_no_faults(faults):
    assert not any(faults), "\n".join(filter(None, faults))
