import json
import test_tabs { BrowserTab, becomes_true, css, open_tab }
import ../fixtures { acme, open_desk, store_account, store_member, store_records, stored_records }
import ../rules/account { Account }
import ../rules/helpers { month, tampered }
import ../rules/terms { Terms }
import ../steps {
  add_client, click_through, delete_client, download_backup, fill_in_work, issue_statement,
  log_work, offer_backup, rename_client, restore_backup, saved_hours, saved_team, summary,
}

with test_tabs

// Each of these four goes to a client's screen, and comes back to Settings.
fn log_an_hour(tab: BrowserTab, client_id: Str, date: Str = "2027-03-10") {
  tab.visit("/clients/{client_id}")
  log_work(tab, "Ada", date, "1h")
  tab.visit("/settings")
}

fn issue_february(tab: BrowserTab, client_id: Str) {
  tab.visit("/clients/{client_id}/statements/2027-02")
  issue_statement(tab)
  tab.visit("/settings")
}

fn delete(tab: BrowserTab, client_id: Str) {
  tab.visit("/clients/{client_id}")
  delete_client(tab)
  tab.visit("/settings")
}

fn rename(tab: BrowserTab, client_id: Str, name: Str) {
  tab.visit("/clients/{client_id}")
  rename_client(tab, name)
  tab.visit("/settings")
}

// The stamp on Birch's February, and what it charges.
fn february_in(tab: BrowserTab) -> List<Text> {
  tab.visit("/clients/birch/statements/2027-02")
  tab.texts(css(".stamp")) + summary(tab)[6..]
}

const issued_at_180: List<Text> = ["Issued Mar 10, 2027", "To pay for extra time €180.00"]

fn question_in(tab: BrowserTab) -> Text { tab.texts(css("dialog p")).join(" ") }

test "a promotion weights new work, and not what's already logged" {
  tab = open_desk("/settings")
  tab.click("Ada is senior")
  tab.click("Remove Sam")
  expect tab.texts(css(".team .name")) == ["Ada"]
  tab.visit("/clients/acme")
  expect tab.texts(css(".queue h2")) == ["17h in hand"]
  fill_in_work(tab, "Ada", "2027-03-10", "1h")
  expect tab.texts(css(".preview dd")) == ["1h", "1h", "1h 30m"]
}

test "a backup brings back what was there, and nothing else" {
  tab = open_desk("/settings")
  backup = download_backup(tab)
  tab.click("Remove Sam")
  tab.click("Overview")
  add_client(tab, "Cedar")
  tab.click("Settings")
  restore_backup(tab, backup)
  expect tab.texts(css(".team .name")) == ["Ada", "Sam"]
  tab.visit("/")
  expect tab.texts(css(".client .left")) == ["17h left", "8h left"]
}

test "a restore puts a member's grade back, and one of the sample is still cleared with it" {
  tab = open_desk("/settings")
  store_member(tab, "sample-1", "Kim", :standard)
  store_records(tab, "sample-1", json.encode(acme()).replace("Acme", "Cedar"))
  tab.reload()
  backup = download_backup(tab)
  tab.click("Kim is senior")
  tab.store_file("consultants/sam", "damaged".bytes)
  restore_backup(tab, backup)
  expect saved_team(tab) == [("Ada", false), ("Kim", false), ("Sam", true)]
  click_through(tab, ["Overview", "Clear the sample", "Clear", "Settings"])
  expect tab.texts(css(".team .name")) == ["Ada", "Sam"]
}

test "an older backup whose team has two spellings of a name brings back both" {
  tab = open_desk("/settings")
  backup = download_backup(tab)
    .replace(`"name":"Ada"`, `"name":"O'Neil"`)
    .replace(`"name":"Sam"`, `"name":"O’Neil"`)
  restore_backup(tab, backup)
  expect saved_team(tab) == [("O'Neil", false), ("O’Neil", true)]
}

test "a backup replaces a client who has changed or can't be read, but only after a yes" {
  tab = open_desk("/settings")
  backup = download_backup(tab)
  store_records(tab, "birch", "damaged")
  tab.visit("/clients/acme")
  log_work(tab, "Ada", "2027-03-10", "1h")
  tab.click("Settings")
  offer_backup(tab, backup)
  expect question_in(tab).ends_with("That includes 1 client whose records here can't be read.")
  answer = each("Cancel", "Restore")
  tab.click(answer)
  tab.click("Overview")
  expect tab.texts(css(".client .left"))
    == if answer == "Restore" { ["17h left", "8h left"] } else { ["16h left"] }
}

test "a backup that can't be saved isn't said to be restored, and erases nothing" {
  tab = open_desk("/settings")
  offer_backup(tab, download_backup(tab).replace(`"birch":`, `"other":`))
  is_full = each(false, true)
  tab.set_storage_full(is_full)
  tab.click("Restore")
  expect becomes_true(
    5s,
    () => tab.screen().contains(if is_full { "wasn't saved" } else { "Restored" }),
  )
  expect tab.screen().contains("Restored") != is_full
  expect (stored_records(tab, "birch") is none) != is_full
}

test "a statement issued since the backup is kept, so late work is a correction on the next" {
  set_time_limit(2m)
  tab = open_desk("/settings")
  backup = download_backup(tab)
  issue_february(tab, "birch")
  delete(tab, "acme")
  offer_backup(tab, backup)
  expect question_in(tab)
    == "1 client will be restored. Birch (February 2027) will be kept as they are, because the backup lacks that month's issued statement or has it differently. To get the backup's version of a client, delete that client first. All else that's here now will be replaced or erased."
  if each(false, true) {
    tab.click("Cancel")
    expect saved_hours(tab) == ["Birch 8h left"]
    return
  }

  tab.click("Restore")
  expect tab.is_visible("Restored 1 client. Kept Birch.")
  expect saved_hours(tab) == ["Acme 17h left", "Birch 8h left"]
  expect february_in(tab) == issued_at_180
  log_an_hour(tab, "birch", date: "2027-02-20")
  tab.visit("/clients/birch/statements/2027-03")
  expect summary(tab)[5..]
    == ["Charged as extra 0h +1h 1h", "To pay for extra time €0.00 €90.00 €90.00"]
}

test "deleting a client who would be kept brings the backup's version" {
  tab = open_desk("/settings")
  backup = download_backup(tab)
  issue_february(tab, "birch")
  delete(tab, "birch")
  restore_backup(tab, backup)
  expect february_in(tab) == ["Draft", "To pay for extra time €180.00"]
}

test "work that's on no statement doesn't keep a client" {
  tab = open_desk("/settings")
  backup = download_backup(tab)
  for id in ["acme", "birch"] { log_an_hour(tab, id) }
  offer_backup(tab, backup)
  expect question_in(tab)
    == "2 clients will be restored. All that's here now will be replaced or erased."
  tab.click("Restore")
  expect tab.is_visible("Restored 2 clients.")
  expect saved_hours(tab) == ["Acme 17h left", "Birch 8h left"]
}

test "a renamed client is kept if the backup has their statement differently" {
  set_time_limit(2m)
  tab = open_desk("/settings")
  other = open_tab("/settings", browser: "laptop")
  restore_backup(other, download_backup(tab))
  log_an_hour(other, "birch", date: "2027-02-20")
  issue_february(other, "birch")
  backup = download_backup(other)
  expect february_in(other) == ["Issued Mar 10, 2027", "To pay for extra time €270.00"]

  issue_february(tab, "birch")
  rename(tab, "birch", "Beech")
  offer_backup(tab, backup)
  expect question_in(tab).contains("Beech (February 2027) will be kept")
  tab.click("Restore")
  expect saved_hours(tab) == ["Acme 17h left", "Beech 8h left"]
  expect february_in(tab) == issued_at_180
}

test "a client who isn't in the backup is kept for their statement, but can't share a name" {
  set_time_limit(2m)
  tab = open_desk("/settings")
  backup = download_backup(tab)
  for name in ["Cedar", "Dune"] {
    store_account(tab, Account(name, :usd, month("2027-02"), Terms { monthly: 60 }))
  }

  issue_february(tab, "cedar")
  offer_backup(tab, backup)
  expect question_in(tab).contains("Cedar (February 2027) will be kept")
  tab.click("Restore")
  expect saved_hours(tab) == ["Acme 17h left", "Birch 8h left", "Cedar 1h left"]

  delete(tab, "birch")
  rename(tab, "cedar", "Birch")
  tab.click("Remove Sam")
  before = download_backup(tab)
  offer_backup(tab, backup)
  expect tab.is_visible(
    "That backup would leave two clients called Birch, so nothing has changed. Rename Birch here, and then restore it."
  )
  expect not tab.is_visible("Restore") and download_backup(tab) == before
}

test "a name that comes to be shared while the question is open refuses the restore" {
  tab = open_desk("/settings")
  offer_backup(tab, download_backup(tab))
  second = open_tab("/")
  issue_february(second, "birch")
  delete(second, "acme")
  rename(second, "birch", "ACME")
  second.click("Remove Sam")
  before = download_backup(second)
  tab.click("Restore")
  expect tab.has_text(css(".toast"), "Rename ACME here") and download_backup(tab) == before
}

test "a client whose records here are altered is named, and replaced whatever they've issued" {
  tab = open_desk("/settings")
  backup = download_backup(tab)
  store_records(tab, "acme", tampered(json.encode(acme())))
  tab.reload()
  offer_backup(tab, backup)
  expect question_in(tab)
    == "2 clients will be restored. All that's here now will be replaced or erased. That includes Acme, whose records here have been altered, with any statements issued since."
  tab.click("Restore")
  expect saved_hours(tab) == ["Acme 17h left", "Birch 8h left"]
  expect stored_records(tab, "acme") == json.encode(acme())
}

test "a statement that another tab issues while the question is open is kept" {
  tab = open_desk("/settings")
  offer_backup(tab, download_backup(tab))
  expect not question_in(tab).contains("kept")
  second = open_tab("/")
  issue_february(second, "birch")
  tab.click("Restore")
  expect tab.is_visible("Restored 1 client. Kept Birch.")
  for it in [tab, second] {
    it.reload()
    expect february_in(it) == issued_at_180
  }
}

test "a client whose stated work was changed in the backup is left out, and the rest restored" {
  set_time_limit(2m)
  tab = open_desk("/settings")
  backup = tampered(download_backup(tab))
  for id in ["acme", "birch"] { log_an_hour(tab, id) }
  offer_backup(tab, backup)
  expect question_in(tab)
    == "1 client will be restored. Acme will be left out, because their records in the backup have been altered and don't agree with their statements. Whatever is here for them stays as it is. All else that's here now will be replaced or erased."
  tab.click("Restore")
  expect tab.is_visible("Restored 1 client. Left out Acme.")
  expect saved_hours(tab) == ["Acme 16h left", "Birch 8h left"]
  tab.visit("/clients/acme/statements/2027-03")
  expect summary(tab)[2] == "Used 13h"

  other = open_tab("/settings", browser: "new laptop")
  restore_backup(other, backup)
  expect saved_hours(other) == ["Birch 8h left"]
}

test "what's here for a client who's left out stays, even if it's altered or can't be read" {
  tab = open_desk("/settings")
  backup = tampered(download_backup(tab))
  here = each<Text>("damaged", tampered(json.encode(acme()), worked: 210))
  store_records(tab, "acme", here)
  tab.reload()
  offer_backup(tab, backup)
  expect question_in(tab).ends_with("All else that's here now will be replaced or erased.")
  tab.click("Restore")
  expect tab.is_visible("Restored 1 client. Left out Acme.")
  expect stored_records(tab, "acme") == here
}

test "a file that isn't a backup, or whose statement doesn't balance, changes nothing" {
  tab = open_desk("/settings")
  unbalanced = download_backup(tab).replace(`"expired":180`, `"expired":0`)
  for contents in ["", `{}`, unbalanced] {
    offer_backup(tab, contents)
    expect tab.has_text(css(".toast"), "isn't a backup") and not tab.is_visible("Restore")
    tab.reload()
  }
}

test "a backup brings back every client in another browser, or else warns as it's downloaded" {
  set_time_limit(2m)
  sound = json.encode(acme())
  (saved, warning) = each<(Text, Text?)>(
    (sound, none),
    (tampered(sound), "Acme can't be restored from this backup"),
    ("damaged", "leaves out 1 client"),
  )
  tab = open_desk("/settings")
  store_records(tab, "acme", saved)
  tab.reload()
  backup = download_backup(tab)

  other = open_tab("/settings", browser: "new laptop")
  restore_backup(other, backup)
  other.click("Overview")
  expect other.texts(css(".client h2"))
    == if warning is none { ["Acme", "Birch"] } else { ["Birch"] }
  expect (warning is none) == (tab.count(css(".toast")) == 0)
  if warning is some(words) { expect tab.has_text(css(".toast"), words) }
}

test "a download warns of every client who can't be restored from it" {
  tab = open_desk("/settings")
  store_records(tab, "acme", tampered(json.encode(acme())))
  store_records(tab, "apex", tampered(json.encode(acme())).replace("Acme", "Apex"))
  store_records(tab, "cedar", "damaged")
  tab.reload()
  tab.click("Download a backup")
  expect tab.is_visible(
    "Acme and Apex can't be restored from this backup, because their records have been altered. Any other client in it can be. Keep your older backups."
  )
  expect tab.is_visible(
    "This backup leaves out 1 client whose records can't be read. Keep your older backups."
  )
}
