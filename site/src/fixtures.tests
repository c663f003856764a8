// A small desk for the page tests, whose figures can be worked out by hand.
import json
import test_tabs { BrowserTab, open_blank_tab, wait }
import ./rules/account { Account }
import ./rules/books { Report }
import ./rules/helpers { day, issue_next, month }
import ./rules/team { Consultant }
import ./rules/terms { Terms }

pub fn work(date: Str, worked: Int, note: Str, is_senior: Bool = false) -> Report {
  (consultant, grade) = if is_senior {
    ("Sam", terms.Grade.senior)
  } else {
    ("Ada", terms.Grade.standard)
  }

  Report { day: day(date), consultant, grade, worked, note }
}

// Acme has 20h a month, of which 5h roll over, and a 4h block. February's statement is out: 12h
// were used, 3h expired and 5h carried forward. March's 12h took those 5h first, which leaves 8h
// monthly, 5h rollover and the block. All 24h were in the last four weeks, so the pace is 6h a
// week.
pub fn acme() -> Account {
  today = day("2027-03-10")
  var account =
    Account("Acme", :usd, month("2027-02"), Terms { monthly: 1200, rollover: 300, extra_rate: 120 })
  account.log(work("2027-02-15", 710, "Migration"), today)
  issue_next(edit account)
  account.add_block("Audit", 240, day("2027-03-01"), day("2027-05-31"))
  account.log(work("2027-03-02", 230, "Strategy", is_senior: true), today)
  account.log(work("2027-03-09", 360, "Reports"), today)
  account
}

// Birch has 10h a month and no rollover. It ran 2h over in February, whose statement is due. Only
// March's 2h are recent, so the pace is 30m a week.
pub fn birch() -> Account {
  today = day("2027-03-10")
  var account =
    Account("Birch", :eur, month("2027-02"), Terms { monthly: 600, step: 30, extra_rate: 90 })
  account.log(work("2027-02-03", 700, "Workshop"), today)
  account.log(work("2027-03-05", 100, "Follow-up"), today)
  account
}

// Opens the page at noon. March 10 is a Wednesday. An account's id is its name in lower case.
pub fn open_desk(
  address: Str,
  accounts: List<Account> = [acme(), birch()],
  today: Str = "2027-03-10",
) -> BrowserTab {
  tab = open_blank_tab()
  wait(day(today).start_of_day() + 12h - Clock.now())
  tab.store(:local, "has-visited", "true")
  tab.visit("/")
  for account in accounts {
    tab.store_file("accounts/{account.name.lower_ascii()}", json.encode(account).bytes)
  }

  for person in [
    Consultant { name: "Ada", grade: :standard },
    Consultant { name: "Sam", grade: :senior },
  ] {
    tab.store_file("consultants/{person.name.lower_ascii()}", json.encode(person).bytes)
  }

  tab.visit(address)
  tab
}

// Opens the form on a client's screen and fills it in, without sending it.
pub fn fill_in_work(tab: BrowserTab, consultant: Str, date: Str, length: Str) {
  tab.click("Log work")
  tab.type("Consultant", consultant)
  tab.type("Day", date)
  tab.type("Time worked", length)
}
