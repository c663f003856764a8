import test_tabs { css }
import ../fixtures { acme, birch, open_desk }
import ../rules/account { Account }
import ../steps { issue_statement, log_work, table_rows }

with test_tabs

test "every statement is listed with its figures" {
  tab = open_desk("/statements")
  expect table_rows(tab) == [
    "March 2027 Acme Draft 12h 8h 9h 0h $0.00",
    "February 2027 Acme Issued 12h 3h 5h 0h $0.00",
    "February 2027 Birch Ready 10h 0h 0h 2h €180.00",
  ]
}

test "a client's list counts the corrections, and includes them in its figures" {
  tab = open_desk("/clients/acme")
  log_work(tab, "Ada", "2027-02-26", "9h")
  tab.click(css("[role=tab]", text: "Statements"))
  expect table_rows(tab)[0] == "March 2027 1 correction Draft 20h 0h 9h 1h $120.00"
  tab.click("March 2027 for Acme")
  expect tab.address() == "/clients/acme/statements/2027-03"
}

test "the overview points to a statement that's due, until it's issued" {
  tab = open_desk("/")
  expect tab.texts(css("nav .badge")) == ["1"]
  tab.click("Birch, February")
  issue_statement(tab)
  tab.click("Overview")
  expect tab.count(css("nav .badge")) == 0 and not tab.is_visible("Birch, February")
}

// Acme's March and Birch's February are over, and each has work that isn't stated.
test "the overview, the badge and the list agree on what's due, whoever is archived" {
  var accounts: List<Account> = [acme(), birch()]
  for edit account in accounts { account.set_archived(each(false, true)) }
  tab = open_desk("/", accounts: accounts, today: "2027-04-01")
  expect tab.texts(css(".due a")) == ["Acme, March", "Birch, February"]
  expect tab.texts(css("nav .badge")) == ["2"]
  tab.visit("/statements")
  expect tab.count(css("tbody tr"), showing: "Ready") == 2
}

test "work that's taken back counts as a correction" {
  tab = open_desk("/log")
  tab.click("Remove 11h 50m by Ada on Feb 15")
  tab.visit("/statements")
  expect table_rows(tab)[0] == "March 2027 1 correction Acme Draft 0h 20h 9h 0h $0.00"
}
