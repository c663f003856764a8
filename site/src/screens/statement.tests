import json
import test_tabs { BrowserTab, becomes_true, css, open_tab }
import ../fixtures { acme, open_desk, store_records, work }
import ../rules/helpers { day, month, revise_from, tampered }
import ../rules/terms { Terms }
import ../steps { issue_statement, log_work, summary }

with test_tabs

test "a statement gives the hours used, expired and carried forward" {
  tab = open_desk("/clients/acme/statements/2027-02")
  expect summary(tab) == [
    "Brought forward 0h", "Granted 20h", "Used 12h", "Expired 3h", "Carried forward 5h",
    "Charged as extra 0h", "To pay for extra time $0.00",
  ]
  expect tab.texts(css(".work tbody tr"))
    == ["Feb 15 Ada Migration 11h 50m 12h 12h from February allowance"]
  expect tab.texts(css(".carried li")) == ["5h of February rollover, to use by Mar 31, 2027"]
  expect tab.texts(css(".sheet footer")) == [
    "Work is rounded up to the next 15m. Senior time counts at 150%. Extra time is $120.00 an hour.",
  ]
}

// March's senior 3h 50m round to 4h and count double. The late senior 50m are still counted by
// February's terms, so they round to 1h and count as 1h 30m.
test "after a change of terms, each statement gives and charges by those of its own month" {
  var account = acme()
  terms = Terms {
    monthly: 1200,
    rounding: :nearest,
    step: 30,
    minimum: 60,
    senior_percent: 200,
    extra_rate: 150,
  }

  revise_from(edit account, "2027-03", terms)
  revise_from(edit account, "2027-04", Terms { monthly: 60, step: 6, extra_rate: 999 })
  account.log(work("2027-02-20", 50, "Review", is_senior: true), day("2027-03-10"))
  tab = open_desk("/clients/acme/statements/2027-03", accounts: [account])
  expect tab.texts(css(".sheet footer")) == [
    "Work is rounded to the nearest 30m, with a minimum of 1h. Senior time counts at 200%. Extra time is $150.00 an hour.",
  ]
  expect tab.texts(css(".work strong")) == ["8h", "6h"]
  expect tab.texts(css(".corrections strong")) == ["1h 30m"]
  tab.visit("/clients/acme/statements/2027-02")
  expect tab.texts(css(".sheet footer")) == [
    "Work is rounded up to the next 15m. Senior time counts at 150%. Extra time is $120.00 an hour.",
  ]
}

test "a draft is issued only when that's confirmed, and extra time is priced" {
  tab = open_desk("/clients/birch/statements/2027-02")
  expect summary(tab)[5..] == ["Charged as extra 2h", "To pay for extra time €180.00"]
  tab.click("Issue statement")
  tab.click("Cancel")
  expect tab.texts(css(".stamp")) == ["Draft"]
  issue_statement(tab)
  tab.reload()
  expect tab.texts(css(".stamp")) == ["Issued Mar 10, 2027"]
    and not tab.is_visible("Issue statement")
}

test "a month that isn't over can't be issued, and a later one has no draft" {
  tab = open_desk("/clients/acme/statements/2027-03")
  expect tab.is_disabled("Issue statement")
  tab.visit("/clients/acme/statements/2027-04")
  expect tab.is_visible("There's no such statement")
}

// The late 9h take February's 3h that expired and the 5h that rolled over, and 1h is extra. March's
// 12h then all come from its own 15h.
test "a late entry leaves the issued statement alone, and is a correction on the next" {
  tab = open_desk("/clients/acme/statements/2027-02")
  as_issued = tab.texts(css(".sheet"))
  tab.visit("/clients/acme")
  log_work(tab, "Ada", "2027-02-26", "9h")
  tab.visit("/clients/acme/statements/2027-02")
  expect tab.texts(css(".sheet")) == as_issued
  tab.visit("/clients/acme/statements/2027-03")
  expect summary(tab) == [
    "Brought forward 5h",
    "Granted 24h 0h 24h",
    "Used 12h +8h 20h",
    "Expired 3h −3h 0h",
    "Carried forward 9h",
    "Charged as extra 0h +1h 1h",
    "To pay for extra time $0.00 $120.00 $120.00",
  ]
  expect tab.texts(css(".tally"))
    == ["5h brought forward + 24h granted = 20h used + 0h expired + 9h carried forward"]
  expect tab.texts(css(".corrections tbody tr"))
    == ["Feb 26 Ada 9h 9h 3h from February allowance 5h from February rollover 1h extra"]
}

test "a draft says so, and can't be issued, if the saved log has been altered" {
  tab = open_desk("/clients/acme/statements/2027-03", today: "2027-04-01")
  expect not tab.is_disabled("Issue statement") and tab.count(css(".alert")) == 0
  store_records(tab, "acme", tampered(json.encode(acme())))
  tab.reload()
  expect tab.has_text(css(".alert"), "records have been altered")
  expect tab.is_disabled("Issue statement")
}

test "removing stated work credits it on the next statement" {
  tab = open_desk("/clients/birch/statements/2027-02")
  issue_statement(tab)
  tab.click("Time log")
  tab.click("Remove 11h 40m by Ada on Feb 3")
  tab.visit("/clients/birch/statements/2027-03")
  expect tab.texts(css(".corrections tbody tr")) == ["Feb 3 Ada Workshop 11h 40m −12h Taken back"]
  expect summary(tab)[5..]
    == ["Charged as extra 0h −2h −2h", "Credit for extra time €0.00 -€180.00 -€180.00"]
}

test "a statement isn't issued if another tab changes it during the question" {
  first = open_desk("/clients/birch/statements/2027-02")
  second = open_tab("/clients/birch")
  first.click("Issue statement")
  log_work(second, "Ada", "2027-02-26", "1h")
  first.click("Issue")
  expect first.has_text(css(".toast"), "That has just changed")
  expect first.texts(css(".stamp")) == ["Draft"] and summary(first)[5] == "Charged as extra 3h"
}

test "the whole sheet is printed, and nothing else that the desk can see" {
  var account = acme()
  account.add_block("PO".repeat(60), 600, day("2027-03-01"), day("2027-04-15"))
  account.log(work("2027-03-10", 720, "x".repeat(200)), day("2027-03-10"))
  tab = open_desk("/clients/acme/statements/2027-03", accounts: [account], today: "2027-04-01")
  store_records(tab, "birch", "damaged")
  tab.reload()
  issue_statement(tab)
  expect becomes_true(5s, () => tab.is_visible("March's statement is issued."))
  expect tab.has_text(css(".alert"), "can't be read")

  tab.resize(720, 1000)
  tab.set_printing(true)
  expect tab.texts(css("body")) == tab.texts(css(".sheet"))
  expect not tab.overflows_horizontally(css("html"))
}

test "no length in a statement's sum is broken across lines on a phone" {
  set_time_limit(2m)
  var account = acme()
  account.log(work("2027-02-26", 165, "Late"), day("2027-03-10"))
  account.add_block("More", 165, day("2027-03-01"), day("2027-03-31"))
  account.log(work("2027-03-10", 30, "Call"), day("2027-03-10"))
  tab = open_desk("/clients/acme/statements/2027-03", accounts: [account])
  expect tab.texts(css(".tally span")) == ["5h", "+ 26h 45m", "= 15h 15m", "+ 7h 30m", "+ 9h"]
  for width in 300..=440 by 10 {
    tab.resize(width, 740)
    one_line = tab.bounding_box(css(".tally span:first-child")).height
    for nth in 2..=5 {
      expect tab.bounding_box(css(".tally span:nth-child({nth})")).height == one_line
    }
  }
}
