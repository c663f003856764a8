import test_tabs { BrowserTab, css }
import ../fixtures { acme, open_desk }
import ../rules/helpers { month, revise_from }
import ../rules/terms { Terms }

with test_tabs

fn has_point(tab: BrowserTab, shape: Str, point: Str) -> Bool {
  (tab.attribute(css(".plot {shape}"), "points") else "").words().list().has(point)
}

test "the hours in hand are listed in the order that they'll be used" {
  tab = open_desk("/")
  tab.click("Acme")
  expect tab.texts(css(".queue h2")) == ["17h in hand"]
  expect tab.texts(css(".queue li")) == [
    "March allowance Use by Mar 31, 2027 8h of 15h",
    "March rollover Use by Apr 30, 2027 5h of 5h",
    "Audit Use by May 31, 2027 4h of 4h",
  ]
}

// A day is 1h 12m. April has 22 working days and May has 21, and 20h cover 16 of them.
test "overruns are forecast and priced" {
  tab = open_desk("/clients/acme")
  expect tab.texts(css(".events li")) == [
    "Short of hours from Mar 31 $120.00 of extra time to come in March 1h",
    "Short of hours from Apr 23 $768.00 of extra time to come in April 6h 24m",
    "Short of hours from May 25 $624.00 of extra time to come in May 5h 12m",
  ]
}

test "another pace can be tried, and leaves the client's outlook alone" {
  tab = open_desk("/clients/acme")
  tab.type("Pace", "0")
  expect tab.texts(css(".events li strong")) == ["8h", "20h", "24h"]
  expect tab.texts(css(".outlook")) == ["Runs dry Mar 31"]
  tab.click("Back to the recent 6h")
  expect tab.texts(css(".events li strong")) == ["1h", "6h 24m", "5h 12m"]
}

// The chart begins on February 1, so March begins at x = 28, today ends at 38, and March at 59.
test "the chart draws each layer, the expiry and the overrun" {
  tab = open_desk("/clients/acme")
  expect has_point(tab, ".layer-monthly", "28,-1740")
    and has_point(tab, ".layer-monthly", "38,-1020")
  expect has_point(tab, ".layer-rollover", "38,-540")
    and has_point(tab, ".layer-prepaid", "38,-240")
  expect has_point(tab, ".layer-extra", "59,60") and has_point(tab, ".layer-extra", "89,384")
  expect has_point(tab, ".actual", "38,-1020") and not has_point(tab, ".actual", "39,-948")
  expect has_point(tab, ".projected", "39,-948")
  expect ["x1", "y1", "y2"].map(name => tab.attribute(css(".plot .expiry"), name) else "")
    == ["28", "-480", "-300"]
  expect tab.texts(css(".plot .month")) == ["Feb", "Mar", "Apr", "May"]
  expect tab.texts(css(".plot .hours")) == ["30h", "20h", "10h", "0h"]
}

test "a day on the chart can be read with the keys or the pointer" {
  tab = open_desk("/clients/acme")
  chart = "Day on the burndown chart"
  expect tab.texts(css(".reading")) == ["Today: 17h left"]
  tab.press_in(chart, "left")
  expect tab.texts(css(".reading")) == ["Mar 9: 17h left, 6h charged"]
  tab.point_at(chart, tab.bounding_box(chart).width * 27.5 / 120.0, 50.0)
  expect tab.texts(css(".reading")) == ["Feb 28: 8h left, 3h expiring"]
  tab.point_at(chart, tab.bounding_box(chart).width * 58.5 / 120.0, 50.0)
  expect tab.texts(css(".reading"))
    == ["Mar 31 (forecast): 0h left, 1h 12m charged, 1h of it extra"]
}

test "a link to a client who has gone says so" {
  expect open_desk("/clients/nobody").is_visible("There's no such client")
}

test "an overrun is priced at the rate of its own month" {
  var account = acme()
  revise_from(edit account, "2027-04", Terms { monthly: 1200, rollover: 300, extra_rate: 150 })
  tab = open_desk("/clients/acme", accounts: [account])
  expect tab.texts(css(".events small"))[..2]
    == ["$120.00 of extra time to come in March", "$960.00 of extra time to come in April"]
}

fn is_near(pixels: F64, expected: F64) -> Bool { (pixels - expected).abs() < 2.0 }

test "the chart's labels line up with what they name, and a gauge shows what's left" {
  tab = open_desk("/clients/acme")
  (today, now) = (tab.bounding_box(css(".plot .today")), tab.bounding_box(css(".plot .now")))
  expect is_near(today.x + today.width / 2.0, now.x)

  // The hours peak at 29h, and the grid lines are 30h, 20h, 10h and 0h.
  (hours, grid) = (tab.bounding_box(css(".plot .layer-monthly")), tab.bounding_boxes(css(".hours")))
  expect is_near(hours.y + hours.height, grid[3].y)
  expect is_near(hours.y, grid[0].y + (grid[1].y - grid[0].y) / 10.0)

  (whole, part) = (tab.bounding_boxes(css(".gauge"))[0], tab.bounding_boxes(css(".gauge span"))[0])
  expect is_near(part.width, whole.width * 8.0 / 15.0)
}

test "a card's small chart runs from last month through the next" {
  tab = open_desk("/", accounts: [acme()])
  points = (tab.attribute(css(".spark .layer-monthly"), "points") else "").words().list()
  expect points[1] == "0,-1200" and points.has("38,-1020") and points.last() == "89,0"
}
