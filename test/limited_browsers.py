#!/usr/bin/env -S python3 -B
"""The page in browsers that withhold something, which Stet's test tabs always have."""
from helpers.chromium import open_tab

LOG_AND_ISSUE = """
    await tab.click("Log work")
    await tab.type("Client", "sample-5")
    await tab.type("Consultant", "Newcomer")
    await tab.type("Time worked", "1h")
    press(await tab.in_dialog("Log it"))
    await tab.until(() => tab.shows("Logged 1h for Bluebell Foods."))
    await tab.click("Bluebell Foods,")
    await tab.click("Issue statement")
    press(await tab.in_dialog("Issue"))
"""

# Blocking cookies blocks all of a site's storage. The page warns, takes work and issues nothing.
with open_tab({"profile": {"default_content_setting_values": {"cookies": 2}}}) as tab:
    tab.visit("/")
    assert tab.run('return tab.shows("This browser won\'t let the page save")')
    tab.run(LOG_AND_ISSUE + 'await tab.until(() => tab.shows("This browser can\'t save that"))')
    assert tab.run("return tab.shows('DRAFT') && !tab.shows('statement is issued')")

# A site that's served over plain http has no locks, and still saves.
with open_tab() as tab:
    tab.before_each_page("delete Navigator.prototype.locks")
    tab.visit("/")
    tab.run(LOG_AND_ISSUE + "await tab.until(() => tab.shows('statement is issued.'))")
    tab.visit(tab.run("return location.pathname"))
    assert tab.run("return tab.shows('This statement is issued')")
    tab.visit("/clients/sample-5?tab=work")
    assert tab.run("return tab.shows('Newcomer')")
