import test_tabs { BrowserTab, css, open_tab, wait }
import ./fixtures { open_desk }
import ./steps { fill_in_work, form_problems, issue_statement, log_work }

with test_tabs

const february = "/clients/birch/statements/2027-02"
const warning = "Your last change wasn't saved"

fn is_called_issued(tab: BrowserTab) -> Bool {
  tab.screen().contains("Issued Mar 10") or tab.screen().contains("statement is issued")
}

test "a statement that can't be saved is never called issued, and can be issued later" {
  tab = open_desk(february)
  tab.set_storage_full(true)
  always(
    () => not is_called_issued(tab),
    () => {
      issue_statement(tab)
      expect tab.is_visible(warning)
      tab.click("Reload")
    },
  )

  expect tab.texts(css(".stamp")) == ["Draft"]
  tab.set_storage_full(false)
  issue_statement(tab)
  expect is_called_issued(tab) and not tab.is_visible(warning)
  expect tab.has_text(css(".toast"), "February's statement is issued.")
  tab.reload()
  expect tab.texts(css(".stamp")) == ["Issued Mar 10, 2027"]
}

test "work is said to be logged or removed only if that was saved" {
  tab = open_desk("/clients/birch")
  tab.click("Work")
  is_full = each(false, true)
  tab.set_storage_full(is_full)
  (said, left) = if each(true, false) {
    log_work(tab, "Ada", "2027-03-10", "1h")
    ("Logged 1h", "7h left")
  } else {
    tab.click("Remove 1h 40m by Ada on Mar 5")
    ("Removed 1h 40m", "10h left")
  }

  expect tab.screen().contains(said) != is_full and tab.is_visible(warning) == is_full
  tab.visit("/")
  expect tab.texts(css(".client .left")).has(if is_full { "8h left" } else { left })
}

test "a tab whose save failed doesn't go on to write over another tab's statement" {
  set_time_limit(6m)
  first = open_desk("/clients/birch")
  first.set_storage_full(true)
  log_work(first, "Ada", "2027-03-10", "1h")
  first.click("Cancel")
  first.set_storage_full(false)
  second = open_tab(february)
  issue_statement(second)
  first.press("l")
  for (field, text) in [("Consultant", "Newcomer"), ("Time worked", "2h")] {
    first.type(field, text)
  }

  first.click("Log it")
  expect first.is_visible("This browser can't save that, so it hasn't been done.")
  first.hide()
  wait(1h)
  first.show()
  first.close()
  second.reload()
  expect second.texts(css(".stamp")) == ["Issued Mar 10, 2027"]
}

test "work that can't be saved stays in its form" {
  tab = open_desk("/clients/birch")
  tab.set_storage_full(true)
  fill_in_work(tab, "Ada", "2027-03-10", "1h")
  tab.type("What was done", "A long note")
  tab.click("Log it")
  expect form_problems(tab) == ["This browser can't save that, so it hasn't been done."]
  expect tab.value("What was done") == "A long note"
}
