// A small desk for the page tests, whose figures can be worked out by hand.
import json
import test_tabs { BrowserTab, open_blank_tab, wait }
import ./rules/account { Account }
import ./rules/books { Report }
import ./rules/helpers { ada_and_sam, day, issue_next, month }
import ./rules/team { Consultant }
import ./rules/terms { Grade, Terms }

pub fn work(date: Str, worked: Int, note: Str, is_senior: Bool = false) -> Report {
  (consultant, grade) = if is_senior { ("Sam", Grade.senior) } else { ("Ada", Grade.standard) }

  Report { day: day(date), consultant, grade, worked, note }
}

// Acme has 20h a month, of which 5h roll over, and a 4h block. February's statement is out: 12h
// were used, 3h expired and 5h carried forward. March's 12h took those 5h first, which leaves 8h
// monthly, 5h rollover and the block. All 24h were in the last four weeks, so the pace is 6h a
// week.
pub fn acme() -> Account {
  today = day("2027-03-10")
  var account =
    Account("Acme", :usd, month("2027-02"), Terms { monthly: 1200, rollover: 300, extra_rate: 120 })
  account.log(work("2027-02-15", 710, "Migration"), today)
  issue_next(edit account)
  account.add_block("Audit", 240, day("2027-03-01"), day("2027-05-31"))
  account.log(work("2027-03-02", 230, "Strategy", is_senior: true), today)
  account.log(work("2027-03-09", 360, "Reports"), today)
  account
}

// Birch has 10h a month and no rollover. It ran 2h over in February, whose statement is due. Only
// March's 2h are recent, so the pace is 30m a week.
pub fn birch() -> Account {
  today = day("2027-03-10")
  var account =
    Account("Birch", :eur, month("2027-02"), Terms { monthly: 600, step: 30, extra_rate: 90 })
  account.log(work("2027-02-03", 700, "Workshop"), today)
  account.log(work("2027-03-05", 100, "Follow-up"), today)
  account
}

// Opens the page at noon. March 10 is a Wednesday.
pub fn open_desk(
  address: Str,
  accounts: List<Account> = [acme(), birch()],
  today: Str = "2027-03-10",
) -> BrowserTab {
  tab = open_blank_tab()
  wait(day(today).start_of_day() + 12h - Clock.now())
  tab.store(:local, "has-visited", "true")
  tab.visit("/")
  for account in accounts { store_account(tab, account) }
  for it in ada_and_sam { store_member(tab, it.name.lower_ascii(), it.name, it.grade) }
  tab.visit(address)
  tab
}

// The page hears of this as it would of another tab's save. The id is the name in lower case.
pub fn store_account(tab: BrowserTab, account: Account) {
  store_records(tab, account.name.lower_ascii(), json.encode(account))
}

// Stores any text at all as a client's records.
pub fn store_records(tab: BrowserTab, client_id: Str, records: Str) {
  tab.store_file("accounts/{client_id}", records.bytes)
}

pub fn stored_records(tab: BrowserTab, client_id: Str) -> Text? {
  tab.stored_file("accounts/{client_id}")?.text()
}

pub fn store_member(tab: BrowserTab, id: Str, name: Str, grade: Grade) {
  tab.store_file("consultants/{id}", json.encode(Consultant { name, grade }).bytes)
}
