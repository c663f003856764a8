import test_tabs { BrowserTab, css, open_tab }
import ../fixtures { birch, open_desk, stored_records, work }
import ../rules/account { Account }
import ../rules/helpers { day, issue_next, month, revise_from }
import ../rules/terms { Terms }
import ../steps {
  download_backup, form_problems, in_hand, issue_statement, log_work, restore_backup,
}

with test_tabs

test "new terms recount their month's work, and leave earlier months alone" {
  tab = open_desk("/clients/acme?tab=contract")
  tab.click("Change terms")
  expect tab.texts(css("dialog option"))[0] == "March 2027"
  tab.type("Hours a month", "30")
  tab.type("Senior weight, in %", "200")
  tab.click("Save terms")
  expect tab.texts(css(".period")) == [
    "From March 2027 30h a month, 5h can roll over for 1 month Work is rounded up to the next 15m Senior time counts at 200% Extra time is $120.00 an hour",
    "From February 2027 20h a month, 5h can roll over for 1 month Work is rounded up to the next 15m Senior time counts at 150% Extra time is $120.00 an hour",
  ]
  tab.click("Overview")
  expect tab.texts(css(".client :is(h2, .left)")) == ["Birch", "8h left", "Acme", "25h left"]
}

test "terms that are changed from the first month take the place of the old ones" {
  tab = open_desk("/clients/birch?tab=contract")
  tab.click("Change terms")
  tab.type("From", "February 2027")
  tab.type("Hours a month", "12")
  tab.click("Save terms")
  expect tab.texts(css(".period strong")) == ["From February 2027"]
  expect tab.has_text(css(".period"), "12h a month")
}

fn change_terms(tab: BrowserTab, typed: [(Str, Str)]) {
  tab.click("Change terms")
  for (field, text) in typed { tab.type(field, text) }
}

fn hours_and_price(tab: BrowserTab) -> List<Text> {
  [tab.value("Hours a month"), tab.value("Price of an extra hour")]
}

test "changing only the step of terms that are still to come keeps the rest of them" {
  set_time_limit(2m)
  tab = open_desk("/clients/acme?tab=contract")
  june = ("From", "June 2027")
  change_terms(tab, [june, ("Hours a month", "40"), ("Price of an extra hour", "200")])
  tab.click("Save terms")
  step = ("Step, in minutes", "30")
  change_terms(tab, if each(false, true) { [step, june] } else { [june, step] })
  expect hours_and_price(tab) == ["40.00", "200.00"]
  tab.click("Save terms")
  expect tab.texts(css(".period")) == [
    "From June 2027 40h a month, 5h can roll over for 1 month Work is rounded up to the next 30m Senior time counts at 150% Extra time is $200.00 an hour",
    "From February 2027 20h a month, 5h can roll over for 1 month Work is rounded up to the next 15m Senior time counts at 150% Extra time is $120.00 an hour",
  ]
}

// Each field's label, what it has in March and in June, and something else to type in it.
const term_fields: List<(Text, Text, Text, Text)> = [
  ("Hours a month", "10.00", "40.00", "30.00"),
  ("Hours that can roll over", "0.00", "8.00", "2.00"),
  ("Rollover lasts", "1", "3", "2"),
  ("Round work", "up", "nearest", "nearest"),
  ("Step, in minutes", "30", "6", "10"),
  ("Minimum minutes", "0", "12", "20"),
  ("Senior weight, in %", "150", "200", "175"),
  ("Price of an extra hour", "90.00", "200.00", "95.00"),
]

test "each field shows the chosen month's terms, until it has been changed" {
  set_time_limit(2m)
  var account = birch()
  revise_from(edit account, "2027-06", Terms {
    monthly: 2400,
    rollover: 480,
    rollover_months: 3,
    rounding: :nearest,
    step: 6,
    minimum: 12,
    senior_percent: 200,
    extra_rate: 200,
  })

  tab = open_desk("/clients/birch?tab=contract", accounts: [account])
  for (changed, _, _, typed) in term_fields {
    change_terms(tab, [(changed, typed)])
    for (chosen, is_from_june) in [("June", true), ("May", false), ("July", true)] {
      tab.type("From", "{chosen} 2027")
      for (label, in_march, in_june, _) in term_fields {
        expect tab.value(label)
          == if label == changed { typed } else if is_from_june { in_june } else { in_march }
      }
    }

    tab.click("Cancel")
  }
}

test "new terms replace later ones, though those were looked at on the way" {
  var account = birch()
  revise_from(edit account, "2027-06", Terms { monthly: 2400, extra_rate: 200 })
  tab = open_desk("/clients/birch?tab=contract", accounts: [account])
  change_terms(tab, [("From", "June 2027"), ("From", "April 2027"), ("Hours a month", "12")])
  tab.click("Save terms")
  expect tab.texts(css(".period strong")) == ["From April 2027", "From February 2027"]
  expect tab.texts(css(".period"))[0].ends_with("Extra time is €90.00 an hour")
}

test "a field that's changed back follows the month, and one that a month agrees with doesn't" {
  set_time_limit(2m)
  tab = open_desk("/clients/acme?tab=contract")
  hours = "Hours a month"
  june = ("From", "June 2027")
  change_terms(tab, [june, (hours, "40")])
  tab.click("Save terms")
  change_terms(tab, [(hours, "30"), (hours, "20"), june])
  expect tab.value(hours) == "40.00"
  tab.click("Cancel")
  change_terms(tab, [(hours, "40"), june, ("From", "April 2027")])
  expect tab.value(hours) == "40"
  tab.click("Save terms")
  expect tab.texts(css(".period")).map(it => it.cut(',').0)
    == ["From April 2027 40h a month", "From February 2027 20h a month"]
}

fn log_for_acme(tab: BrowserTab, length: Str) {
  tab.visit("/clients/acme?tab=contract")
  log_work(tab, "Ada", "2027-03-10", length)
}

// The hours granted, the extra time and its price.
fn charges_in_march(tab: BrowserTab) -> List<Text> {
  tab.visit("/clients/acme/statements/2027-03")
  figures = tab.texts(css(".summary td"))
  [figures[1], figures[5], figures[6]]
}

test "an open form is refused after another tab's new terms, but not after its work" {
  set_time_limit(2m)
  first = open_desk("/")
  log_for_acme(first, "19h")
  first.click("Change terms")
  second = open_tab("/clients/acme?tab=contract")
  change_terms(second, [("Price of an extra hour", "200")])
  second.click("Save terms")
  first.type("Hours a month", "21")
  first.click("Save terms")
  expect form_problems(first) == [
    "This client's terms have changed since this form was opened, perhaps in another tab. Cancel, and open it again.",
  ]
  expect charges_in_march(second) == ["24h", "2h", "$400.00"]

  first.click("Cancel")
  change_terms(first, [("Hours a month", "21")])
  log_for_acme(second, "1h")
  first.click("Save terms")
  expect first.count(css("dialog")) == 0 and charges_in_march(second) == ["25h", "2h", "$400.00"]
}

test "a block can cover an overrun that isn't stated yet, and be removed again" {
  tab = open_desk("/clients/birch?tab=contract")
  tab.click("Add block")
  tab.type("Hours", "5")
  tab.type("First day", "2027-02-01")
  tab.click("Save block")
  expect tab.texts(css(".blocks li"))
    == ["Prepaid block Feb 1, 2027 to Sep 30, 2027 5h Change last day"]
  tab.click("Overview")
  expect tab.texts(css(".client .left"))[1] == "11h left"
  tab.back()
  tab.click("Remove Prepaid block")
  tab.click(css("dialog .danger"))
  expect tab.count(css(".blocks li")) == 0
}

test "each mistake in a block is explained" {
  tab = open_desk("/clients/acme?tab=contract")
  tab.click("Add block")
  for (field, typed, message) in [
    ("Last day", "", "Give the block's hours, up to 10,000."),
    ("Hours", "5", "Give the block's first and last days."),
    ("Last day", "2027-03-09", "The last day can't be before the first."),
    (
      "First day",
      "2027-02-28",
      "Statements are out for the months before March 2027, so those can't change.",
    ),
  ] {
    tab.type(field, typed)
    tab.click("Save block")
    expect form_problems(tab) == [message]
  }
}

fn open_last_day(tab: BrowserTab, client_id: Str, label: Str) {
  tab.visit("/clients/{client_id}?tab=contract")
  tab.click("Change last day of {label}")
}

fn save_last_day(tab: BrowserTab, date: Str) {
  tab.type("Last day", date)
  tab.click("Save last day")
}

fn change_last_day(tab: BrowserTab, client_id: Str, label: Str, date: Str) {
  open_last_day(tab, client_id, label)
  save_last_day(tab, date)
  expect tab.count(css("dialog")) == 0
}

// What each entry drew on, with the newest first. Like `in_hand`, this doesn't reload the page, so
// it shows that the page follows at once.
fn draws(tab: BrowserTab) -> List<Text> {
  tab.click("Work")
  tab.texts(css(".draws"))
}

fn blocks(tab: BrowserTab) -> List<Text> { tab.texts(css(".blocks li > :is(div, strong)")) }

// The hours granted, used, expired and carried forward.
fn acme_in_march(tab: BrowserTab) -> List<Text> {
  tab.visit("/clients/acme/statements/2027-03")
  tab.texts(css(".summary td"))[1..5]
}

fn birch_with_sprint(hours: Int, last_day: Str) -> Account {
  var account = birch()
  account.add_block("Sprint", hours * 60, day("2027-03-01"), day(last_day))
  account
}

test "a block that's given longer is the same block, after a reload and in a backup too" {
  set_time_limit(2m)
  tab = open_desk("/")
  open_last_day(tab, "acme", "Audit")
  expect tab.value("Last day") == "2027-05-31" and tab.count(css("dialog input")) == 1
  save_last_day(tab, "2027-06-30")
  expect tab.has_text(css(".toast"), "The last day of Audit is Jun 30, 2027.")
  expect blocks(tab) == ["Audit Mar 1, 2027 to Jun 30, 2027", "4h"]

  tab.visit("/settings")
  other = open_tab("/settings", browser: "other")
  restore_backup(other, download_backup(tab))
  for it in [tab, other] {
    it.visit("/clients/acme?tab=contract")
    expect blocks(it) == ["Audit Mar 1, 2027 to Jun 30, 2027", "4h"]
    expect in_hand(it) == ["17h in hand"] and acme_in_march(it)[0] == "24h"
    expect it.texts(css(".carried li")).has("4h of Audit, to use by Jun 30, 2027")
  }
}

test "a block that now ends sooner is drawn on first" {
  tab = open_desk("/")
  change_last_day(tab, "acme", "Audit", "2027-03-20")
  expect draws(tab)[..2] == [
    "3h from February rollover 3h from March allowance",
    "4h from Audit 2h from February rollover",
  ]
  expect in_hand(tab) == ["17h in hand"] and acme_in_march(tab) == ["24h", "12h", "12h", "5h"]
}

test "a last day can be in the past, and changing it back puts everything as it was" {
  tab = open_desk("/clients/acme/statements/2027-03")
  draft = tab.texts(css(".sheet"))
  change_last_day(tab, "acme", "Audit", "2027-03-01")
  expect not draws(tab).any(it => it.contains("Audit")) and in_hand(tab) == ["13h in hand"]
  change_last_day(tab, "acme", "Audit", "2027-05-31")
  expect in_hand(tab) == ["17h in hand"] and acme_in_march(tab)[2..] == ["8h", "9h"]
  expect tab.texts(css(".sheet")) == draft
}

test "a block that's over can be given longer, and then covers work that was extra" {
  set_time_limit(2m)
  tab = open_desk("/clients/birch", accounts: [birch_with_sprint(3, "2027-03-04")])
  log_work(tab, "Ada", "2027-03-08", "10h")
  expect draws(tab)[..2] == ["8h from March allowance 2h extra", "2h from March allowance"]
  change_last_day(tab, "birch", "Sprint", "2027-03-07")
  expect draws(tab)[..2] == ["10h from March allowance", "2h from Sprint"]
  expect in_hand(tab) == ["0h in hand"]
  change_last_day(tab, "birch", "Sprint", "2027-03-08")
  expect draws(tab)[..2] == ["1h from Sprint 9h from March allowance", "2h from Sprint"]
  expect in_hand(tab) == ["1h in hand"]
}

test "the forecast follows a new last day" {
  tab = open_desk("/clients/birch", accounts: [birch_with_sprint(20, "2027-03-20")])
  expiring = "These hours expire at the end of that day"
  expect tab.texts(css(".events li"))[0] == "Unused on Mar 20 {expiring} 17h 18m"
  change_last_day(tab, "birch", "Sprint", "2027-04-15")
  expect draws(tab)[0] == "2h from March allowance" and in_hand(tab) == ["28h in hand"]
  expect tab.texts(css(".events li"))[..2]
    == ["Unused on Mar 31 {expiring} 6h 30m", "Unused on Apr 15 {expiring} 18h 54m"]
}

test "each mistake in a last day is explained, and the same day changes nothing" {
  tab = open_desk("/")
  saved = stored_records(tab, "acme")
  open_last_day(tab, "acme", "Audit")
  for (typed, message) in [
    ("", "Give the block's last day."),
    ("2027-02-28", "The last day can't be before the first."),
  ] {
    save_last_day(tab, typed)
    expect form_problems(tab) == [message] and tab.count(css(".toast")) == 0
  }

  save_last_day(tab, "2027-05-31")
  expect tab.count(css("dialog")) == 0 and stored_records(tab, "acme") == saved
}

test "a last day isn't saved if another tab has removed or changed the block" {
  first = open_desk("/")
  open_last_day(first, "acme", "Audit")
  second = open_tab("/clients/acme?tab=contract")
  (left, hours) = if each("remove", "change") == "remove" {
    second.click("Remove Audit")
    second.click(css("dialog .danger"))
    (List<Text>(), "13h in hand")
  } else {
    change_last_day(second, "acme", "Audit", "2027-04-15")
    (["Audit Mar 1, 2027 to Apr 15, 2027", "4h"], "17h in hand")
  }

  save_last_day(first, each("2027-06-30", "2027-05-31"))
  expect form_problems(first)
    == ["This block has been removed or changed, perhaps in another tab. Take another look."]
  expect first.count(css(".toast")) == 0
  first.reload()
  expect blocks(first) == left and in_hand(first) == [hours]
}

test "a block isn't removed if another tab has changed it during the question" {
  first = open_desk("/clients/acme?tab=contract")
  first.click("Remove Audit")
  change_last_day(open_tab("/"), "acme", "Audit", "2027-06-30")
  first.click(css("dialog .danger"))
  expect first.is_visible("That has just changed, perhaps in another tab. Take another look.")
  first.reload()
  expect blocks(first) == ["Audit Mar 1, 2027 to Jun 30, 2027", "4h"]
}

test "a last day that can't be saved isn't announced" {
  tab = open_desk("/")
  open_last_day(tab, "acme", "Audit")
  tab.set_storage_full(true)
  always(
    () => not tab.screen().contains("The last day of Audit is"),
    () => {
      save_last_day(tab, "2027-06-30")
      expect tab.is_visible("Your last change wasn't saved")
      tab.click("Reload")
    },
  )

  expect blocks(tab) == ["Audit Mar 1, 2027 to May 31, 2027", "4h"]
}

test "a block's days aren't cut off on a phone" {
  tab = open_desk("/clients/acme?tab=contract")
  for width in [320, 360, 400, 440] {
    tab.resize(width, 740)
    expect not tab.overflows_horizontally(css(".blocks small"))
  }
}

// February's 23h take the 20h that end with it, and then 3h of the block or of its own rollover.
fn stated_with_block(last_day: Str) -> Account {
  var account = Account("Cedar", :usd, month("2027-01"), Terms { monthly: 1200, rollover: 300 })
  account.add_block("Launch", 240, day("2027-01-01"), day(last_day))
  account.log(work("2027-01-20", 900, "Plans"), day("2027-03-01"))
  account.log(work("2027-02-15", 1380, "Build"), day("2027-03-01"))
  for _ in 0..2 { issue_next(edit account) }
  account
}

test "a block that has run for months is given longer, and statements go on as they should" {
  set_time_limit(2m)
  accounts = [stated_with_block("2027-03-20")]
  tab = open_desk("/clients/cedar/statements/2027-02", accounts: accounts, today: "2027-04-01")
  as_issued = tab.texts(css(".sheet"))
  expect tab.texts(css(".carried li"))
    == ["1h of Launch, to use by Mar 20, 2027", "5h of February rollover, to use by Mar 31, 2027"]
  change_last_day(tab, "cedar", "Launch", "2027-06-30")
  expect draws(tab)[0].ends_with("3h from February rollover")
  tab.visit("/clients/cedar/statements/2027-02")
  expect tab.texts(css(".sheet")) == as_issued

  tab.visit("/clients/cedar/statements/2027-03")
  issue_statement(tab)
  expect tab.texts(css(".stamp")) == ["Issued Apr 1, 2027"] and tab.count(css(".corrections")) == 0
  expect tab.texts(css(".tally"))
    == ["6h brought forward + 20h granted = 0h used + 17h expired + 9h carried forward"]
  expect tab.texts(css(".carried li")).has("4h of Launch, to use by Jun 30, 2027")
}

test "the form names the stated month whose figures a last day would change" {
  (was, last_day, stated) =
    each(("2027-03-20", "2027-01-31", "January"), ("2027-02-28", "2027-06-30", "February"))
  tab = open_desk("/", accounts: [stated_with_block(was)])
  saved = stored_records(tab, "cedar")
  open_last_day(tab, "cedar", "Launch")
  save_last_day(tab, last_day)
  expect form_problems(tab)
    == ["That would change the figures for {stated} 2027, whose statement is out."]
  expect tab.count(css(".toast")) == 0 and stored_records(tab, "cedar") == saved
}
