import test_tabs { css }
import ./fixtures { open_desk }

with test_tabs

test "work can be logged for any client without the mouse" {
  tab = open_desk("/")
  tab.press("ctrl+k")
  tab.type(css("dialog input"), "bir")
  tab.press("enter")
  expect tab.address() == "/clients/birch"
  tab.press("l")
  expect tab.is_focused("Consultant") and tab.value("Consultant") == ""
  tab.type("Consultant", "Ada")
  tab.type("Time worked", "1h")
  tab.press("enter")
  expect tab.texts(css(".queue h2")) == ["7h in hand"]
  tab.press("g")
  tab.press("t")
  expect tab.address() == "/log"
}

test "the shortcut on a missing client's screen asks which client is meant" {
  tab = open_desk("/clients/nobody")
  tab.press("l")
  tab.click("Log it")
  expect tab.is_visible("Choose a client.")
}
