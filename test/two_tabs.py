#!/usr/bin/env -S python3 -B
"""Two tabs change one client in the same instant. Stet's test tabs take turns, so can't.

Each change has to be saved, unless its tab says that it was refused or the other erased the client.
"""
from helpers.chromium import open_tab
from helpers.races import (
    CLIENT, ISSUE, LATE_WORK, WORK, Change, expect_no_faults, has_note, log, press_together, race,
    saved_account,
)

RESTORE_AS_IT_WAS = Change(
    "restore",
    "/settings",
    """await page.drop("Choose a backup", await page.download("Download a backup"))
    return page.in_dialog("Restore")""",
    is_made=None,
)


def last_day(day):
    steps = f"""
        await page.click("Change last day")
        await page.type("Last day", "{day}")
        return page.in_dialog("Save last day")"""
    return Change(
        f"last day {day}",
        "/clients/sample-6?tab=contract",  # Northgate's block began in a month that's stated.
        steps,
        lambda account: account["contract"]["blocks"][0]["through"] == day,
    )


def terms(hours):
    steps = f"""
        await page.click("Change terms")
        await page.type("Hours a month", "{hours}")
        return page.in_dialog("Save terms")"""
    return Change(
        f"terms of {hours}h",
        f"{CLIENT}?tab=contract",
        steps,
        lambda account: any(
            it["terms"]["monthly"] == hours * 60 for it in account["contract"]["revisions"]
        ),
    )


OTHERS = [
    log("more work"),
    Change(
        "edit",
        f"{CLIENT}?tab=work",
        """await page.click("Edit ")
        await page.type("What was done", "mended")
        return page.in_dialog("Save")""",
        has_note("mended"),
    ),
    Change(
        "remove",
        f"{CLIENT}?tab=work",
        "return page.control('Remove ')",
        lambda account: len(account["entries"]) + 1 < account["next_id"],
    ),
    Change(
        "block",
        f"{CLIENT}?tab=contract",
        """await page.click("Add block")
        await page.type("Hours", "5")
        return page.in_dialog("Save block")""",
        lambda account: account["contract"]["blocks"],
    ),
    terms(99),
    Change(
        "rename",
        CLIENT,
        """await page.click("More")
        await page.click("Rename")
        await page.type("Name", "Harebell")
        return page.in_dialog("Save name")""",
        lambda account: account["name"] == "Harebell",
    ),
    Change(
        "archive",
        CLIENT,
        """await page.click("More")
        return page.control("Archive")""",
        lambda account: account["is_archived"],
    ),
    Change(
        "delete",
        CLIENT,
        """await page.click("More")
        await page.click("Delete")
        return page.in_dialog("Delete client")""",
        lambda account: account is None,
        erases=True,
    ),
    Change(
        "restore",
        "/settings",
        """const backup = await page.download("Download a backup")
        await page.drop("Choose a backup", backup.replaceAll("Bluebell", "Restored"))
        return page.in_dialog("Restore")""",
        lambda account: account["name"] == "Restored Foods",
        erases=True,
    ),
]


def race_for_a_real_client(tab, changes):
    """A restore may replace a sample client, but a real one's new statement has to outlast it."""
    tab.start_afresh()
    tab.visit("/settings")
    tab.run("""
        const backup = await tab.download("Download a backup")
        await tab.drop("Choose a backup", backup.replace('"sample-5":', '"real":'))
        press(await tab.in_dialog("Restore"))
        await tab.until(() => tab.shows("Restored 6 clients."))""")
    if any(press_together(tab, changes)) or not ISSUE.is_made(saved_account(tab, "real")):
        return f"{changes[0].name}, then {changes[1].name}: a real client's statement was lost"


def race_for_a_contract(tab, client_id, changes, refusals):
    """Of two new terms, or two new days for one block, the second in turn has to be refused."""
    tab.start_afresh()
    refused = press_together(tab, changes)
    account = saved_account(tab, client_id)
    if sum(refused) != refusals or [not it.is_made(account) for it in changes] != refused:
        return f"{changes[0].name}, then {changes[1].name}: a change to {client_id} went wrong"


with open_tab() as tab:
    pairs = [(ISSUE, LATE_WORK)] + [(it, WORK) for it in [ISSUE] + OTHERS]
    faults = [race(tab, order) for pair in pairs for order in (pair, pair[::-1])]
    for order in (ISSUE, RESTORE_AS_IT_WAS), (RESTORE_AS_IT_WAS, ISSUE):
        faults.append(race_for_a_real_client(tab, order))
    longer, work = last_day("2190-06-30"), log("work", path="/clients/sample-6")
    for order in (longer, work), (work, longer):
        faults.append(race_for_a_contract(tab, "sample-6", order, 0))
    faults.append(race_for_a_contract(tab, "sample-6", (longer, last_day("2191-06-30")), 1))
    faults.append(race_for_a_contract(tab, "sample-5", (terms(98), terms(99)), 1))
    expect_no_faults(faults)
