import test_tabs { css }
import ../fixtures { open_desk }
import ../steps { fill_in_work, form_problems, table_rows }

with test_tabs

test "an empty desk asks for a client, whose terms then apply to its work" {
  tab = open_desk("/", accounts: [])
  expect tab.is_visible("No clients yet") and not tab.is_visible("Log work")
  tab.click("Add client")
  for (field, typed) in [
    ("Name", "Cedar"),
    ("First month", "February 2027"),
    ("Currency", "GBP"),
    ("Hours a month", "7.5"),
    ("Hours that can roll over", "2"),
    ("Rollover lasts", "3 months"),
    ("Round work", "To the nearest step"),
    ("Step, in minutes", "10"),
    ("Minimum minutes", "20"),
    ("Senior weight, in %", "200"),
    ("Price of an extra hour", "99.50"),
  ] {
    tab.type(field, typed)
  }

  tab.click("Create client")
  expect tab.texts(css(".queue li")) == [
    "March allowance Use by Mar 31, 2027 5h 30m of 5h 30m",
    "February rollover Use by May 31, 2027 2h of 2h",
    "March rollover Use by Jun 30, 2027 2h of 2h",
  ]
  fill_in_work(tab, "Sam", "2027-02-10", "4")
  expect tab.texts(css(".preview dd")) == ["4m", "20m", "40m"]
  tab.type("Time worked", "4:44")
  tab.click("Log it")
  tab.click("Statements")
  expect table_rows(tab) == ["February 2027 Ready 7h 30m 0h 0h 1h 50m £182.42"]
}

test "each mistake in a new client is explained" {
  tab = open_desk("/")
  tab.click("Add client")
  for (field, typed, message) in [
    ("Name", " ", "Give the client a name."),
    ("Name", "ACME", "There's already a client called ACME."),
    ("Name", "Cedar", "Give the hours a month, from 0 to 10,000."),
    ("Hours a month", "10", "Give the price of an extra hour, from 0 to 100,000."),
    ("Senior weight, in %", "1", "Senior time has to count at 100% to 500%."),
    ("Minimum minutes", "-1", "The minimum has to be from 0 to 480 minutes."),
    ("Step, in minutes", "0", "The step has to be from 1 to 60 minutes."),
    (
      "Hours that can roll over",
      "11",
      "The hours that roll over have to be from 0 to the hours a month.",
    ),
  ] {
    tab.type(field, typed)
    tab.click("Create client")
    expect form_problems(tab) == [message]
  }

  tab.press("escape")
  expect tab.count(css("dialog")) == 0 and tab.count(css(".client")) == 2
}
