#!/usr/bin/env -S python3 -B
"""Storage that takes some of a change and not the rest. Stet's test tabs have it full or not."""
import itertools
import json
import pathlib
import random

from helpers.chromium import open_tab

# This is a backup of the desk in site/src/fixtures.tests.
DESK = json.loads((pathlib.Path(__file__).parent / "helpers/acme_and_birch.json").read_text())
AS_IT_WAS = (["Acme 17h left", "Birch 8h left"], ["Ada standard", "Sam senior"])
NOT_DONE = "it hasn't been done"
NOT_SAVED = "Your last change wasn't saved"
PARTLY_SAVED = "Your last change was only partly saved"

ON_MARCH_10 = """{
  const shift = new Date(2027, 2, 10, 12) - Date.now(), now = Date.now
  Date.now = () => now() + shift
}"""


def offering(backup):
    return f"""
        await tab.drop("Choose a backup", {json.dumps(json.dumps(backup))})
        const yes = await tab.in_dialog("Restore")"""


def start_with_desk(tab):
    tab.start_afresh()
    tab.visit("/settings")
    tab.run(offering(DESK) + "; press(yes); await tab.until(() => tab.shows('Restored 2'))")
    tab.visit("/settings")


def answer_to(tab, steps, answers):
    """Presses the `yes` that the steps find, and returns which of these the page then says."""
    return tab.run(f"{steps}; press(yes); return tab.until(() => {answers}.find(tab.shows))")


def shown_after_reload(tab):
    tab.visit("/")
    clients = tab.run("""return [...document.querySelectorAll(".client")].map(
        it => `${it.querySelector("h2").innerText} ${it.querySelector(".left").innerText}`)""")
    tab.visit("/settings")
    team = tab.run("""return [...document.querySelectorAll(".team li")].map(
        it => `${it.querySelector(".name").innerText} ${it.querySelector("input").checked ? "senior" : "standard"}`)""")
    return sorted(" ".join(it.split()) for it in clients), team


def noise(size, source=random.Random(1)):
    """Chromium compresses what it stores, so text that repeats would take little room."""
    return source.randbytes(size // 2).hex()


def backup_of(entries, team):
    """It has Acme, and a new client with this many entries."""
    report = {"day": "2027-03-05", "consultant": "Ada", "grade": "standard", "worked": 30}
    log = [{"id": n + 1, "report": {**report, "note": noise(90)}} for n in range(entries)]
    cedar = {**DESK["accounts"]["birch"], "name": "Cedar", "entries": log, "next_id": entries + 1}
    return {"accounts": {"acme": DESK["accounts"]["acme"], "cedar": cedar}, "consultants": team}


def restore_too_much(backup):
    with open_tab() as tab:
        tab.before_each_page(ON_MARCH_10)
        tab.call("Storage.overrideQuotaForOrigin", origin=tab.origin, quotaSize=600_000)
        start_with_desk(tab)
        assert answer_to(tab, offering(backup), [NOT_DONE, "Restored"]) == NOT_DONE
        assert (shown := shown_after_reload(tab)) == AS_IT_WAS, shown


# Each of these changes both the clients and the team: its screen, its steps, and a sign of success.
NEW_TEAM = {"ada": {"name": "Ada", "grade": "senior"}, "kim": {"name": "Kim", "grade": "standard"}}
CHANGES = {
    "restore": ("/settings", offering(backup_of(3, NEW_TEAM)), "Restored 2"),
    "import": (
        "/log",
        """await tab.click("Import work")
        await tab.type("Or paste rows", "Day,Client,Consultant,Hours\\n2027-03-08,Acme,Kim,1")
        await tab.click("Preview")
        const yes = await tab.in_dialog("Log 1 row")""",
        "Logged 1 row",
    ),
    "log": (
        "/clients/acme",
        """await tab.click("Log work")
        await tab.type("Consultant", "Kim")
        await tab.type("Time worked", "1h")
        const yes = await tab.in_dialog("Log it")""",
        "Logged 1h",
    ),
    "move": (
        "/log",
        """await tab.click("Edit 6h by Ada")
        await tab.type("Client", "birch")
        await tab.type("Consultant", "Kim")
        const yes = await tab.in_dialog("Save")""",
        "Logged 6h",
    ),
}

# Whether to fail the browser's `count`th write. One that only removes records needs no room.
FAULTS = {
    "too large": "count == first && is_adding",
    "full": "count >= first && is_adding",
    "broken": "count >= first",
}


def failing(fault, first):
    return f"""
        const first = {first}, writes = new Map(), store = IDBObjectStore.prototype
        for (const method of ["put", "delete"]) {{
          const real = store[method], is_adding = method == "put"
          store[method] = function (...given) {{
            const write = this.transaction, request = real.apply(this, given)
            if (!writes.has(write)) writes.set(write, writes.size + 1)
            const count = window.write_count = writes.get(write)
            if ({FAULTS[fault]}) request.addEventListener("success", () => write.abort())
            return request
          }}
        }}"""


def try_change(tab, change, fault, first):
    """Returns what the page says, how many writes it made, and what it shows after a reload."""
    path, steps, done = change
    start_with_desk(tab)
    tab.visit(path)
    said = answer_to(tab, failing(fault, first) + f"; {steps}", [NOT_SAVED, PARTLY_SAVED, done])
    return said, tab.run("return window.write_count"), shown_after_reload(tab)


def fail_each_write(name, change):
    """A change is saved whole or not at all, unless the browser won't even remove a record."""
    with open_tab() as tab:
        tab.before_each_page(ON_MARCH_10)
        done, writes, changed = try_change(tab, change, "broken", "Infinity")
        assert done == change[2] and all(now != was for now, was in zip(changed, AS_IT_WAS)), name
        for fault, first in itertools.product(FAULTS, range(1, writes + 1)):
            said, _, shown = try_change(tab, change, fault, first)
            case = f"{name}, with write {first} {fault}: said {said!r}, and shows {shown}"
            if said == PARTLY_SAVED:
                assert fault == "broken" and shown not in (AS_IT_WAS, changed), case
            else:
                assert shown == (changed if said == done else AS_IT_WAS), case
            assert first > 1 or said == NOT_SAVED, case


restore_too_much(backup_of(10_000, {"ada": {"name": "Ada", "grade": "senior"}}))
restore_too_much(backup_of(1, {str(n): {"name": noise(2000), "grade": "senior"} for n in range(999)}))
for name, change in CHANGES.items():
    fail_each_write(name, change)
