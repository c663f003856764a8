import test_tabs { BrowserTab, css, role }
import ../fixtures { acme, birch, open_desk }

with test_tabs

const header = "Day,Client,Consultant,Hours,Note"

const three_new: List<Text> = [
  `2027-03-08,acme,sam,1:10,"Review, part 2"`,
  "2027-03-08,Birch,Ada,7.5,Audit",
  "2027-03-08,Birch,Ada,2,Call",
]

const chasing = "2027-03-05,Birch,Ada,1:40,Chasing"
const follow_up = "2027-03-05,Birch,Ada,1:40,Follow-up"

fn offer_text(tab: BrowserTab, text: Str) {
  tab.click("Import work")
  tab.type("Or paste rows", text)
  tab.click("Preview")
}

fn offer(tab: BrowserTab, lines: [Text]) { offer_text(tab, "{header}\n{lines.join("\n")}") }

fn offer_file(tab: BrowserTab, bytes: [u8]) {
  tab.click("Import work")
  tab.add_file("timesheet.csv", "text/csv", bytes)
  tab.drop_files(css(".drop-zone"), ["timesheet.csv"])
}

// Each client's time to be charged, hours in hand before and after, added extra time and its cost.
fn effects(tab: BrowserTab) -> List<Text> { tab.texts(css(".effects tbody tr")) }
fn previewed(tab: BrowserTab) -> List<Text> { tab.texts(css(".rows tbody tr")) }
fn kinds(tab: BrowserTab) -> List<Text> { tab.texts(css(".verdict .badge")) }
fn problems(tab: BrowserTab) -> List<Text> { tab.texts(css("dialog .alert")) }

// This loads the page afresh, so it has only what was saved.
fn hours_in(tab: BrowserTab) -> List<Text> {
  tab.visit("/")
  tab.texts(css(".client .left")).sorted()
}

test "the columns and an example are shown first, and the example can be imported" {
  tab = open_desk("/log")
  tab.click("Import work")
  expect tab.texts(css(".guide dt"))
    == ["Day", "Client", "Consultant", "Hours, or Minutes worked", "Note", "Grade"]
  expect tab.has_text(css("pre"), header)
  tab.type("Or paste rows", example)
  tab.click("Preview")
  expect kinds(tab) == ["New", "New"]
  tab.click("Back")
  expect tab.value("Or paste rows") == example
}

test "the preview gives each row and each client's charges, and cancelling changes nothing" {
  tab = open_desk("/log")
  offer(tab, three_new)
  expect effects(tab) == ["Acme 1h 53m 17h 15h 7m 0h $0.00", "Birch 9h 30m 8h 0h 1h 30m €135.00"]
  expect previewed(tab) == [
    "2 2027-03-08 acme Sam Senior Review, part 2 1h 10m 1h 53m New",
    "3 2027-03-08 Birch Ada Audit 7h 30m 7h 30m New",
    "4 2027-03-08 Birch Ada Call 2h 2h New",
  ]
  tab.click("Cancel")
  expect tab.count(css("dialog")) == 0 and hours_in(tab) == ["17h left", "8h left"]
}

test "each kind of row is counted, and can be shown alone" {
  tab = open_desk("/log")
  offer(
    tab,
    three_new + [
      chasing,
      "2027-02-20,Acme,Ada,1,",
      "2027-03-09,Acme,Ada,6,Reports",
      "2027-03-08,Cedar,Ada,1,",
      "2027-03-08,Acme,Ada,soon,",
    ],
  )
  expect tab.texts(css(".kinds button"))
    == ["All 8", "New 3", "Late 1", "Already logged 1", "Possible repeat 1", "Refused 2"]
  tab.click("Refused 2")
  expect previewed(tab) == [
    "8 2027-03-08 Cedar Ada 1h Skipped Refused No client has that name.",
    "9 2027-03-08 Acme Ada soon Skipped Refused The hours have to be written like 2, 1.5, 1,5 or 1:30.",
  ]
  tab.click("Possible repeat 1")
  tab.click("Log it anyway, line 5")
  expect previewed(tab) == [
    "5 2027-03-05 Birch Ada Chasing 1h 40m 2h Possible repeat The same work is logged as “Follow-up”. Log it anyway",
  ]
  tab.click("All 8")
  expect previewed(tab).size == 8
}

test "text that can't be read, or has the wrong columns, is refused whole with the reason" {
  tab = open_desk("/log")
  for (bytes, reason) in [
    (
      concat(["{header},Minutes worked\n2027-03-08,Acme,Ada,1,A,60"]),
      "The first row has both “Hours” and “Minutes worked”, and can have only one.",
    ),
    (concat(["Client,Consultant,Hours\nAcme,Ada,1"]), "The first row has no “Day” column."),
    (
      concat(["{header}\n{chasing}\n2027-03-08,Acme,Ada,1,\"A\n{chasing}"]),
      "Line 3 can't be read: a quote isn't closed.",
    ),
    (
      concat(["{header}\n2027-03-08,Acme,Zo", [0xeb], ",1,A"]),
      "That file can't be read as UTF-8 text. Save it as “CSV UTF-8”.",
    ),
    (concat([""]), "There are no rows to read."),
  ] {
    offer_file(tab, bytes)
    expect problems(tab) == ["{reason} Nothing has been imported."] and previewed(tab) == []
    tab.click("Cancel")
  }
}

test "on a phone the preview fits, and shows every client above the rows" {
  set_time_limit(2m)
  tab = open_desk("/log")
  tab.resize(360, 740)
  offer(tab, three_new + ["2027-03-05,Birch,Ada,1:40,{"x".repeat(200)}", "{"y".repeat(200)},,,z"])
  expect not tab.overflows_horizontally(css(".scroller"))
  last_client = tab.bounding_box(css(".effects tbody tr:last-child"))
  expect last_client.y + last_client.height <= tab.bounding_box(css(".kinds")).y
}
