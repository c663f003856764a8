import test_tabs { becomes_true, css, open_tab, wait }
import ./fixtures { acme, open_desk, store_records, stored_records }
import ./rules/account { Account }
import ./rules/helpers { day, month, revise_from }
import ./rules/terms { Terms }
import ./steps { add_client }

with test_tabs

test "the first visit shows the sample, and it's still there after a reload" {
  tab = open_tab("/")
  cards = tab.texts(css(".client"))
  expect cards.size == 6
  tab.reload()
  expect tab.texts(css(".client")) == cards
}

test "the sample is there whichever screen is visited first" {
  tab = open_tab(each("/settings", "/nowhere"))
  expect stored_records(tab, "sample-6") is not none
}

// Fifteen working days are left in March. Acme needs 18h and has 17h, so it runs dry on the last.
// Birch needs 1h 30m and has 8h.
test "the overview gives each client's hours and outlook, and the totals" {
  tab = open_desk("/")
  expect tab.texts(css(".client h2")) == ["Acme", "Birch"]
  expect tab.texts(css(".client .left")) == ["17h left", "8h left"]
  expect tab.texts(css(".client .pace")) == ["6h a week", "30m a week"]
  expect tab.texts(css(".outlook")) == ["Runs dry Mar 31", "6h 30m unused by Mar 31"]
  expect tab.texts(css(".lasts")) == ["1h more needed in March", "Enough through May"]
  expect tab.texts(css(".stats dd")) == ["25h", "14h", "1h", "6h 30m"]
}

// The new 10h cover March's 1h and April's 6h 24m. That gives May 22h 36m, for 18 of its 21 days.
test "a client who's on track for now is still told when the hours will run dry" {
  var account = acme()
  account.add_block("More", 600, day("2027-03-01"), day("2027-12-31"))
  tab = open_desk("/", accounts: [account])
  expect tab.texts(css(".outlook, .lasts")) == ["On track", "Runs dry May 27"]
}

test "a client with no hours isn't called on track, and nor is one who hasn't begun" {
  tab = open_desk("/", accounts: [
    Account("Later", :usd, month("2027-09"), Terms { monthly: 600 }),
    Account("Prepaid", :usd, month("2027-03"), Terms { monthly: 0 }),
  ])
  expect tab.texts(css(".outlook")) == ["Out of hours", "Begins Sep 1"]
  expect not tab.screen().contains("Enough through")
  tab.click("Later")
  expect tab.texts(css(".reading, .queue h2")) == ["Today: 0h left", "0h in hand"]
}

test "a client who hasn't begun is shown with the terms that they'll begin on" {
  var later = Account("Later", :usd, month("2027-09"), Terms { monthly: 600 })
  revise_from(edit later, "2027-09", Terms { monthly: 1800 })
  tab = open_desk("/", accounts: [later])
  expect tab.texts(css(".client hgroup p")) == ["30h a month, no rollover"]
  tab.click("Later")
  expect tab.texts(css("main > header p")) == ["30h a month, no rollover"]
}

test "a page that's left open follows the date into the next month" {
  set_time_limit(2m)
  tab = open_desk("/", today: "2027-03-31")
  wait(13h)
  expect tab.is_visible("Thursday, April 1, 2027")
  expect tab.texts(css(".client .left")).sorted() == ["10h left", "29h left"]
}

test "the page has the new date within two seconds, whenever it was opened" {
  open_desk("/", today: "2027-03-31").close()
  lead = each(1s, 10s, 59s, 61s, 200s)
  wait(12h - lead)
  tab = open_tab("/")
  expect tab.is_visible("Wednesday, March 31, 2027")
  wait(lead + 2s)
  expect tab.is_visible("Thursday, April 1, 2027") and tab.is_visible("Acme, March")
  tab.click("Log work")
  expect tab.value("Day") == "2027-04-01"
}

test "clearing the sample keeps a client that was added, and the sample stays gone" {
  tab = open_tab("/")
  add_client(tab, "Cedar")
  tab.click("Overview")
  tab.click("Clear the sample")
  tab.click("Clear")
  tab.reload()
  expect tab.texts(css(".client h2")) == ["Cedar"] and not tab.is_visible("Clear the sample")
}

test "an emptied desk stays empty until the sample is asked for" {
  tab = open_tab("/")
  tab.click("Clear the sample")
  tab.click("Clear")
  tab.reload()
  tab.click("Look at a sample")
  expect tab.count(css(".client")) == 6
}

test "a saved client that can't be read is reported, and isn't overwritten" {
  tab = open_desk("/")
  store_records(tab, "acme", "damaged")
  tab.reload()
  expect tab.has_text(css(".alert"), "1 client's saved records can't be read")
  expect tab.texts(css(".client h2")) == ["Birch"]
  expect stored_records(tab, "acme") == "damaged"
}

test "the sample doesn't take the place of a saved client that can't be read" {
  tab = open_desk("/", accounts: [])
  store_records(tab, "sample-1", "damaged")
  tab.reload()
  tab.click("Look at a sample")
  expect tab.count(css(".client")) == 5
  expect stored_records(tab, "sample-1") == "damaged"
}

test "no screen spills over the edge of a phone" {
  set_time_limit(2m)
  tab = open_tab("/")
  tab.resize(360, 740)
  for address in [
    "/", "/log", "/statements", "/settings", "/clients/sample-1", "/clients/sample-1?tab=contract",
    "/clients/sample-1/statements/2027-03",
  ] {
    tab.visit(address)
    expect becomes_true(5s, () => tab.count(css("h1")) == 1)
    expect not tab.overflows_horizontally(css("html"))
  }
}

test "random use never breaks the page" {
  set_time_limit(3m)
  tab = open_desk(
    each("/", "/log", "/clients/acme?tab=contract", "/clients/birch/statements/2027-02")
  )
  tab.run_random_steps(40)
}
