import json
import test_tabs { BrowserTab, becomes_true, css, open_tab }
import ../fixtures { acme, fill_in_work, open_desk }

with test_tabs

fn offer(tab: BrowserTab, contents: Str) {
  tab.add_file("backup.json", "application/json", contents.bytes)
  tab.drop_files(css(".drop-zone"), ["backup.json"])
}

test "a promotion weights new work, and not what's already logged" {
  tab = open_desk("/settings")
  tab.click("Ada is senior")
  tab.click("Remove Sam")
  expect tab.texts(css(".team .name")) == ["Ada"]
  tab.visit("/clients/acme")
  expect tab.texts(css(".queue h2")) == ["17h in hand"]
  fill_in_work(tab, "Ada", "2027-03-10", "1h")
  expect tab.texts(css(".preview dd")) == ["1h", "1h", "1h 30m"]
}

test "a backup brings back what was there, and nothing else" {
  tab = open_desk("/settings")
  tab.click("Download a backup")
  backup = tab.downloads()[0].text()
  tab.click("Remove Sam")
  tab.click("Overview")
  tab.click("Add client")
  for field in ["Name", "Hours a month", "Price of an extra hour"] { tab.type(field, "1") }
  tab.click("Create client")
  tab.click("Settings")
  offer(tab, backup)
  tab.click("Restore")
  expect tab.texts(css(".team .name")) == ["Ada", "Sam"]
  tab.visit("/")
  expect tab.texts(css(".client .left")) == ["17h left", "8h left"]
}

test "a backup replaces a client who has changed or can't be read, but only after a yes" {
  tab = open_desk("/settings")
  tab.click("Download a backup")
  backup = tab.downloads()[0].text()
  tab.store_file("accounts/birch", "damaged".bytes)
  tab.visit("/clients/acme")
  fill_in_work(tab, "Ada", "2027-03-10", "1h")
  tab.click("Log it")
  tab.click("Settings")
  offer(tab, backup)
  answer = each("Cancel", "Restore")
  tab.click(answer)
  tab.click("Overview")
  expect tab.texts(css(".client .left"))
    == if answer == "Restore" { ["17h left", "8h left"] } else { ["16h left"] }
}

test "a backup that can't be saved isn't said to be restored, and erases nothing" {
  tab = open_desk("/settings")
  tab.click("Download a backup")
  offer(tab, tab.downloads()[0].text().replace(`"acme":`, `"other":`))
  is_full = each(false, true)
  tab.set_storage_full(is_full)
  tab.click("Restore")
  expect becomes_true(
    5s,
    () => tab.screen().contains(if is_full { "wasn't saved" } else { "Restored" }),
  )
  expect tab.screen().contains("Restored") != is_full
  expect (tab.stored_file("accounts/acme") is none) != is_full
}

test "a backup in which stated work has been changed is refused" {
  tab = open_desk("/settings")
  tab.click("Download a backup")
  offer(tab, tab.downloads()[0].text().replace(`"worked":710`, `"worked":110`))
  expect tab.has_text(css(".toast"), "Acme's records have been altered")
    and not tab.is_visible("Restore")
  tab.visit("/clients/acme/statements/2027-03")
  expect tab.texts(css(".summary tbody tr"))[2] == "Used 12h"
}

test "a file that isn't a backup, or whose statement doesn't balance, changes nothing" {
  tab = open_desk("/settings")
  tab.click("Download a backup")
  unbalanced = tab.downloads()[0].text().replace(`"expired":180`, `"expired":0`)
  for contents in ["", `{}`, unbalanced] {
    offer(tab, contents)
    expect tab.has_text(css(".toast"), "isn't a backup") and not tab.is_visible("Restore")
    tab.reload()
  }
}

test "a backup brings back every client in another browser, or else warns as it's downloaded" {
  sound = json.encode(acme())
  (saved, warning) = each<(Text, Text?)>(
    (sound, none),
    (sound.replace(`"worked":710`, `"worked":110`), "can't be restored, because Acme's records"),
    ("damaged", "leaves out 1 client"),
  )
  tab = open_desk("/settings")
  tab.store_file("accounts/acme", saved.bytes)
  tab.reload()
  tab.click("Download a backup")

  other = open_tab("/settings", browser: "new laptop")
  offer(other, tab.downloads()[0].text())
  if other.is_visible("Restore") { other.click("Restore") }
  other.click("Overview")
  is_whole = other.texts(css(".client h2")) == ["Acme", "Birch"]
  expect is_whole == (warning is none) and is_whole == (tab.count(css(".toast")) == 0)
  if warning is some(words) { expect tab.has_text(css(".toast"), words) }
}
