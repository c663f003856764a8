import test_tabs { css }
import ../fixtures { open_desk }

with test_tabs

test "new terms recount their month's work, and leave earlier months alone" {
  tab = open_desk("/clients/acme?tab=contract")
  tab.click("Change terms")
  expect tab.texts(css("dialog option"))[0] == "March 2027"
  tab.type("Hours a month", "30")
  tab.type("Senior weight, in %", "200")
  tab.click("Save terms")
  expect tab.texts(css(".period")) == [
    "From March 2027 30h a month, 5h can roll over for 1 month Work is rounded up to the next 15m Senior time counts at 200% Extra time is $120.00 an hour",
    "From February 2027 20h a month, 5h can roll over for 1 month Work is rounded up to the next 15m Senior time counts at 150% Extra time is $120.00 an hour",
  ]
  tab.click("Overview")
  expect tab.texts(css(".client :is(h2, .left)")) == ["Birch", "8h left", "Acme", "25h left"]
}

test "terms that are changed from the first month take the place of the old ones" {
  tab = open_desk("/clients/birch?tab=contract")
  tab.click("Change terms")
  tab.type("From", "February 2027")
  tab.type("Hours a month", "12")
  tab.click("Save terms")
  expect tab.texts(css(".period strong")) == ["From February 2027"]
  expect tab.has_text(css(".period"), "12h a month")
}

test "a block can cover an overrun that isn't stated yet, and be removed again" {
  tab = open_desk("/clients/birch?tab=contract")
  tab.click("Add block")
  tab.type("Hours", "5")
  tab.type("First day", "2027-02-01")
  tab.click("Save block")
  expect tab.texts(css(".blocks li")) == ["Prepaid block Feb 1, 2027 to Sep 30, 2027 5h"]
  tab.click("Overview")
  expect tab.texts(css(".client .left"))[1] == "11h left"
  tab.back()
  tab.click("Remove Prepaid block")
  tab.click(css("dialog .danger"))
  expect tab.count(css(".blocks li")) == 0
}

test "each mistake in a block is explained" {
  tab = open_desk("/clients/acme?tab=contract")
  tab.click("Add block")
  for (field, typed, message) in [
    ("Last day", "", "Give the block's hours, up to 10,000."),
    ("Hours", "5", "Give the block's first and last days."),
    ("Last day", "2027-03-09", "The last day can't be before the first."),
    (
      "First day",
      "2027-02-28",
      "Statements are out for the months before March 2027, so those can't change.",
    ),
  ] {
    tab.type(field, typed)
    tab.click("Save block")
    expect tab.texts(css("form .alert")) == [message]
  }
}
