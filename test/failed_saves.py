#!/usr/bin/env -S python3 -B
"""Storage that takes some of a change and not the rest. Stet's test tabs have it full or not."""
import json
import pathlib
import random

from helpers.chromium import open_tab

# This is a backup of the desk in site/src/fixtures.tests.
DESK = json.loads((pathlib.Path(__file__).parent / "helpers/acme_and_birch.json").read_text())
AS_IT_WAS = (["Acme 17h left", "Birch 8h left"], ["Ada standard", "Sam senior"])
NOT_DONE = "it hasn't been done"

ON_MARCH_10 = """{
  const shift = new Date(2027, 2, 10, 12) - Date.now(), now = Date.now
  Date.now = () => now() + shift
}"""


def offering(backup):
    return f"""
        await tab.drop("Choose a backup", {json.dumps(json.dumps(backup))})
        const yes = await tab.in_dialog("Restore")"""


def start_with_desk(tab):
    tab.start_afresh()
    tab.visit("/settings")
    tab.run(offering(DESK) + "; press(yes); await tab.until(() => tab.shows('Restored 2'))")
    tab.visit("/settings")


def answer_to(tab, steps, answers):
    """Presses the `yes` that the steps find, and returns which of these the page then says."""
    return tab.run(f"{steps}; press(yes); return tab.until(() => {answers}.find(tab.shows))")


def shown_after_reload(tab):
    tab.visit("/")
    clients = tab.run("""return [...document.querySelectorAll(".client")].map(
        it => `${it.querySelector("h2").innerText} ${it.querySelector(".left").innerText}`)""")
    tab.visit("/settings")
    team = tab.run("""return [...document.querySelectorAll(".team li")].map(
        it => `${it.querySelector(".name").innerText} ${it.querySelector("input").checked ? "senior" : "standard"}`)""")
    return sorted(" ".join(it.split()) for it in clients), team


def noise(size, source=random.Random(1)):
    """Chromium compresses what it stores, so text that repeats would take little room."""
    return source.randbytes(size // 2).hex()


def backup_of(entries, team):
    """It has Acme, and a new client with this many entries."""
    report = {"day": "2027-03-05", "consultant": "Ada", "grade": "standard", "worked": 30}
    log = [{"id": n + 1, "report": {**report, "note": noise(90)}} for n in range(entries)]
    cedar = {**DESK["accounts"]["birch"], "name": "Cedar", "entries": log, "next_id": entries + 1}
    return {"accounts": {"acme": DESK["accounts"]["acme"], "cedar": cedar}, "consultants": team}


def restore_too_much(backup):
    with open_tab() as tab:
        tab.before_each_page(ON_MARCH_10)
        tab.call("Storage.overrideQuotaForOrigin", origin=tab.origin, quotaSize=600_000)
        start_with_desk(tab)
        assert answer_to(tab, offering(backup), [NOT_DONE, "Restored"]) == NOT_DONE
        assert (shown := shown_after_reload(tab)) == AS_IT_WAS, shown


restore_too_much(backup_of(10_000, {"ada": {"name": "Ada", "grade": "senior"}}))
