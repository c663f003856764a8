#!/usr/bin/env -S python3 -B
"""Two tabs change one client in the same instant. Stet's test tabs take turns, so can't."""
from helpers.chromium import open_tab

with open_tab() as tab:
    tab.visit("/")
    tab.run("""
        await tab.click("Bluebell Foods,")
        await tab.click("Issue statement")
        const other = steps(window.open("/clients/sample-5"))
        await other.click("Log work")
        await other.type("Consultant", "Newcomer")
        await other.type("Time worked", "1h")
        for (const button of [await tab.in_dialog("Issue"), await other.in_dialog("Log it")]) {
          button.click()
        }
        await tab.until(() => tab.shows("statement is issued.") && other.shows("Logged 1h"))
    """)
    tab.visit(tab.run("return location.pathname"))
    assert tab.run("return tab.shows('This statement is issued')"), "the statement is lost"
    tab.visit("/clients/sample-5?tab=work")
    assert tab.run("return tab.shows('Newcomer')"), "the work is lost"
