import test_tabs { BrowserTab, css, open_tab, role }
import ../fixtures { birch, open_desk, store_account, work }
import ../rules/helpers { day, issue_next }
import ../steps { fill_in_work, log_work, table_rows }

with test_tabs

fn charges(tab: BrowserTab) -> List<Text> { tab.texts(css("tbody strong")) }

test "the log shows how every entry was charged, newest first" {
  tab = open_desk("/log")
  expect table_rows(tab) == [
    "Mar 9, 2027 Acme Ada Reports 6h 6h 6h from March allowance Open",
    "Mar 5, 2027 Birch Ada Follow-up 1h 40m 2h 2h from March allowance Open",
    "Mar 2, 2027 Acme Sam Senior Strategy 3h 50m 6h 5h from February rollover 1h from March allowance Open",
    "Feb 15, 2027 Acme Ada Migration 11h 50m 12h 12h from February allowance Stated",
    "Feb 3, 2027 Birch Ada Workshop 11h 40m 12h 10h from February allowance 2h extra Open",
  ]
}

test "the export holds the rows that match the search" {
  tab = open_desk("/log")
  tab.type(css("input[type=search]"), "workshop")
  expect charges(tab) == ["12h"]
  tab.click("Export")
  expect tab.downloads()[0].text().lines()[1..]
    == ["2027-02-03,Birch,Ada,standard,Workshop,700,720,120,Open"]
}

test "a removal can be undone" {
  tab = open_desk("/clients/acme?tab=work")
  tab.click("Remove 11h 50m by Ada on Feb 15")
  expect charges(tab) == ["6h", "6h"]
  expect tab.is_visible("Removed 11h 50m by Ada on Feb 15. The next statement will credit it.")
  tab.click("Undo")
  expect charges(tab) == ["6h", "6h", "12h"] and tab.is_visible("Stated")
}

test "an edit to stated work makes it late, and saving it unchanged doesn't" {
  tab = open_desk("/clients/acme?tab=work")
  tab.click("Edit 11h 50m by Ada on Feb 15")
  tab.click("Save")
  expect tab.is_visible("Stated")
  tab.click("Edit 11h 50m by Ada on Feb 15")
  tab.type("Time worked", "13h")
  expect tab.texts(css(".preview li")) == ["13h from February allowance"]
  tab.click("Save")
  expect charges(tab) == ["6h", "6h", "13h"] and tab.is_visible("Late")
}

test "an edit keeps its turn within its day, as its preview says" {
  tab = open_desk("/clients/birch?tab=work")
  for (length, note) in [("8h", "Aduit"), ("1h", "Call")] {
    fill_in_work(tab, "Ada", "2027-03-08", length)
    tab.type("What was done", note)
    tab.click("Log it")
  }

  tab.click("Edit 8h by Ada on Mar 8")
  tab.type("What was done", "Audit")
  expect tab.texts(css(".preview :is(li, p)")) == ["8h from March allowance"]
  tab.click("Save")
  expect table_rows(tab)[..2] == [
    "Mar 8, 2027 Ada Call 1h 1h 1h extra Open",
    "Mar 8, 2027 Ada Audit 8h 8h 8h from March allowance Open",
  ]

  tab.click("Edit 8h by Ada on Mar 8")
  tab.type("Time worked", "7h 30m")
  expect tab.texts(css(".preview :is(li, p)")) == ["7h 30m from March allowance"]
  tab.click("Save")
  tab.reload()
  expect table_rows(tab)[..2] == [
    "Mar 8, 2027 Ada Call 1h 1h 30m from March allowance 30m extra Open",
    "Mar 8, 2027 Ada Audit 7h 30m 7h 30m 7h 30m from March allowance Open",
  ]
}

// February's 10h went to the workshop, so the call that followed it was all extra.
test "stated work whose note is mended is a correction, and goes last in its day" {
  var account = birch()
  account.log(work("2027-02-03", 60, "Call"), day("2027-03-10"))
  issue_next(edit account)
  tab = open_desk("/clients/birch?tab=work", accounts: [account])
  tab.click("Edit 11h 40m by Ada on Feb 3")
  expect tab.texts(css(".preview li")) == ["10h from February allowance", "2h extra"]
  tab.type("What was done", "Seminar")
  expect tab.texts(css(".preview li")) == ["9h from February allowance", "3h extra"]
  tab.click("Save")
  expect table_rows(tab)[1..] == [
    "Feb 3, 2027 Ada Seminar 11h 40m 12h 9h from February allowance 3h extra Late",
    "Feb 3, 2027 Ada Call 1h 1h 1h from February allowance Stated",
  ]
}

test "an entry can move to another client, and a refused edit leaves it alone" {
  tab = open_desk("/log")
  tab.click("Edit 1h 40m by Ada on Mar 5")
  tab.type("Day", "2027-04-01")
  tab.click("Save")
  expect charges(tab) == ["6h", "2h", "6h", "12h", "12h"]
  tab.type("Day", "2027-03-05")
  tab.type(css("dialog select"), "Acme")
  tab.click("Save")
  expect charges(tab) == ["6h", "1h 45m", "6h", "12h", "12h"]
}

test "two tabs share the log, and one can't edit what the other has removed" {
  first = open_desk("/clients/birch?tab=work")
  second = open_tab("/clients/birch?tab=work")
  first.click("Edit 1h 40m by Ada on Mar 5")
  if each(true, false) { first.type("Time worked", "3h") }
  second.click("Remove 1h 40m by Ada on Mar 5")
  log_work(second, "Ada", "2027-03-09", "25")
  first.click("Save")
  expect first.has_text(css("form .alert"), "That has just changed")
  expect charges(first) == ["30m", "12h"] and charges(second) == charges(first)
}

// A backup takes the count of ids back, so the next work to be logged gets one that has been used.
test "an edit that was begun before a backup was restored doesn't erase work logged since" {
  tab = open_desk("/clients/birch?tab=work")
  log_work(tab, "Ada", "2027-03-08", "30")
  tab.click("Edit 30m by Ada on Mar 8")
  tab.type("Time worked", "1h")

  var restored = birch()
  restored.log(work("2027-03-09", 240, "Training"), day("2027-03-10"))
  store_account(tab, restored)
  tab.click("Save")
  expect charges(tab) == ["4h", "2h", "12h"]
  expect tab.has_text(css("form .alert"), "That has just changed")
}

test "work on one day is charged in the order it's logged, under the name's usual spelling" {
  tab = open_desk("/clients/birch?tab=work")
  for length in ["7h", "3h"] { log_work(tab, "ADA", "2027-03-10", length) }

  expect table_rows(tab)[..2] == [
    "Mar 10, 2027 Ada 3h 3h 1h from March allowance 2h extra Open",
    "Mar 10, 2027 Ada 7h 7h 7h from March allowance Open",
  ]
}
