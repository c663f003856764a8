// Follows the example in README.md, step by step.
import test_tabs { BrowserTab, css, open_blank_tab, wait }
import ./rules/helpers { day }
import ./steps { click_through, fill_in_work, in_hand, issue_statement, summary }

with test_tabs

fn open_statement(tab: BrowserTab, month_name: Str) {
  tab.click(css("[role=tab]", text: "Statements"))
  tab.click("{month_name} for Cedar")
}

test "the example gives its figures, whatever the date" {
  set_time_limit(3m)
  (today, this_month, last_month, days_begin) = each(
    ("2027-03-31", "March 2027", "February 2027", "2027-02"),
    ("2028-01-01", "January 2028", "December 2027", "2027-12"),
  )
  tab = open_blank_tab()
  wait(day(today).start_of_day() + 12h - Clock.now())
  tab.visit("/")
  if each(false, true) { click_through(tab, ["Clear the sample", "Clear"]) }

  tab.click("Add client")
  tab.type("Name", "Cedar")
  tab.type("First month", last_month)
  tab.type("Hours a month", "10")
  tab.type("Hours that can roll over", "4")
  tab.type("Price of an extra hour", "100")
  tab.click("Create client")
  expect in_hand(tab) == ["14h in hand"]

  fill_in_work(tab, "Ada", "{days_begin}-10", "1:50")
  expect tab.texts(css(".preview dd")) == ["1h 50m", "2h", "2h"]
  tab.click("Log it")
  fill_in_work(tab, "Sam", "{days_begin}-15", "2h")
  tab.click("Senior time")
  expect tab.texts(css(".preview dd")) == ["2h", "2h", "3h"]
  tab.click("Log it")

  open_statement(tab, last_month)
  expect summary(tab)[1..5] == ["Granted 10h", "Used 5h", "Expired 1h", "Carried forward 4h"]
  issue_statement(tab)
  as_issued = tab.texts(css(".sheet"))

  tab.click("Cedar")
  fill_in_work(tab, "Ada", "{days_begin}-20", "6h")
  month_name = last_month.cut(' ').0
  expect tab.texts(css(".preview li"))
    == ["1h from {month_name} allowance", "4h from {month_name} rollover", "1h extra"]
  tab.click("Log it")
  expect in_hand(tab) == ["10h in hand"]

  open_statement(tab, last_month)
  expect tab.texts(css(".sheet")) == as_issued
  tab.click("Cedar")
  open_statement(tab, this_month)
  expect tab.count(css(".corrections tbody tr")) == 1
  expect summary(tab) == [
    "Brought forward 4h",
    "Granted 10h 0h 10h",
    "Used 0h +5h 5h",
    "Expired 6h −1h 5h",
    "Carried forward 4h",
    "Charged as extra 0h +1h 1h",
    "To pay for extra time $0.00 $100.00 $100.00",
  ]
}
