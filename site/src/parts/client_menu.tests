import test_tabs { BrowserTab, css }
import ../fixtures { birch, open_desk }
import ../steps {
  choose_from_menu, delete_client, form_problems, log_work, rename_client, saved_hours,
}

with test_tabs

test "a new name doesn't reach an issued statement" {
  tab = open_desk("/clients/acme")
  rename_client(tab, "Birch")
  expect tab.is_visible("There's already a client called Birch.")
  tab.type("Name", "Apex")
  tab.click("Save name")
  tab.visit("/clients/acme/statements/2027-02")
  expect tab.texts(css(".sheet h2")) == ["Acme"]
  tab.visit("/clients/acme/statements/2027-03")
  expect tab.texts(css(".sheet h2")) == ["Apex"]
}

test "a name that's taken keeps the form open, and one that can't be saved closes it" {
  tab = open_desk("/clients/acme")
  rename_client(tab, "birch")
  expect form_problems(tab) == ["There's already a client called birch."]
  tab.type("Name", "ACME")
  tab.click("Save name")
  expect tab.count(css("dialog")) == 0
  tab.set_storage_full(true)
  rename_client(tab, "Apex")
  expect tab.count(css("dialog")) == 0 and tab.is_visible("Your last change wasn't saved")
  expect tab.has_text(css(".toast"), "This browser can't save that, so it hasn't been done.")
  expect saved_hours(tab) == ["ACME 17h left", "Birch 8h left"]
}

test "an archived client leaves the overview, but their unstated work is still due" {
  tab = open_desk("/clients/birch")
  choose_from_menu(tab, "Archive")
  tab.click("Overview")
  expect tab.texts(css(".client h2")) == ["Acme"] and tab.is_visible("Birch, February")
  tab.click("Birch")
  choose_from_menu(tab, "Unarchive")
  tab.click("Overview")
  expect tab.texts(css(".client h2")) == ["Acme", "Birch"]
}

test "an archived client's own screen still takes work" {
  tab = open_desk("/clients/birch")
  choose_from_menu(tab, "Archive")
  log_work(tab, "Ada", "2027-03-10", "1h")
  expect tab.texts(css(".queue h2")) == ["7h in hand"]
}

test "the last client to be archived still has their statement pointed out" {
  tab = open_desk("/clients/birch", accounts: [birch()])
  choose_from_menu(tab, "Archive")
  tab.click("Overview")
  expect tab.texts(css(".due a")) == ["Birch, February"]
  expect tab.texts(css(".empty h2")) == ["No active clients"]
}

test "a client is deleted only after a question that says what's lost" {
  tab = open_desk("/clients/acme")
  choose_from_menu(tab, "Delete")
  expect tab.has_text(css("dialog"), "This erases 3 entries and 1 issued statement for good.")
  tab.click("Cancel")
  delete_client(tab)
  tab.reload()
  expect tab.texts(css(".client h2")) == ["Birch"]
}
