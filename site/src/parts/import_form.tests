import test_tabs { BrowserTab, css, open_tab, wait }
import ../fixtures { acme, birch, open_desk, store_account, work }
import ../rules/helpers { day }
import ../steps {
  add_client, choose_from_menu, click_through, delete_client, drop_file, fill_in_work,
  form_problems, issue_statement, preview_rows, preview_text, saved_hours, saved_sheet, saved_team,
  table_rows, timesheet_header,
}

with test_tabs

const three_new: List<Text> = [
  `2027-03-08,acme,sam,1:10,"Review, part 2"`,
  "2027-03-08,Birch,Ada,7.5,Audit",
  "2027-03-08,Birch,Ada,2,Call",
]

const chasing = "2027-03-05,Birch,Ada,1:40,Chasing"
const follow_up = "2027-03-05,Birch,Ada,1:40,Follow-up"

fn preview_file(tab: BrowserTab, bytes: [u8]) {
  tab.click("Import work")
  drop_file(tab, "timesheet.csv", "text/csv", bytes)
}

// Each client's time to be charged, hours in hand before and after, added extra time and its cost.
fn effects(tab: BrowserTab) -> List<Text> { tab.texts(css(".effects tbody tr")) }
fn notices(tab: BrowserTab) -> List<Text> { tab.texts(css(".toast")) }
fn previewed(tab: BrowserTab) -> List<Text> { tab.texts(css(".rows tbody tr")) }
fn kinds(tab: BrowserTab) -> List<Text> { tab.texts(css(".verdict .badge")) }
fn import_problems(tab: BrowserTab) -> List<Text> { tab.texts(css("dialog footer .alert")) }

test "the columns and an example are shown first, and the example can be imported" {
  tab = open_desk("/log")
  tab.click("Import work")
  expect tab.texts(css(".guide dt"))
    == ["Day", "Client", "Consultant", "Hours, or Minutes worked", "Note", "Grade"]
  expect tab.has_text(css("pre"), timesheet_header)
  tab.type("Or paste rows", example)
  tab.click("Preview")
  expect kinds(tab) == ["New", "New"]
  tab.click("Back")
  expect tab.value("Or paste rows") == example
}

test "the preview gives each row and each client's charges, and cancelling changes nothing" {
  tab = open_desk("/log")
  preview_rows(tab, three_new)
  expect effects(tab) == ["Acme 1h 53m 17h 15h 7m 0h $0.00", "Birch 9h 30m 8h 0h 1h 30m €135.00"]
  expect previewed(tab) == [
    "2 2027-03-08 acme Sam Senior Review, part 2 1h 10m 1h 53m New",
    "3 2027-03-08 Birch Ada Audit 7h 30m 7h 30m New",
    "4 2027-03-08 Birch Ada Call 2h 2h New",
  ]
  expect tab.count(css(".doubts")) == 0
  tab.click("Cancel")
  expect tab.count(css("dialog")) == 0 and saved_hours(tab) == ["Acme 17h left", "Birch 8h left"]
}

test "each kind of row is counted, and can be shown alone" {
  tab = open_desk("/log")
  preview_rows(
    tab,
    three_new + [
      chasing,
      "2027-02-20,Acme,Ada,1,",
      "2027-03-09,Acme,Ada,6,Reports",
      "2027-03-08,Cedar,Ada,1,",
      "2027-03-08,Acme,Ada,soon,",
    ],
  )
  expect tab.texts(css(".kinds button"))
    == ["All 8", "New 3", "Late 1", "Already logged 1", "Possible repeat 1", "Refused 2"]
  expect tab.texts(css(".doubts")) == ["Look at 2 refused rows and 1 possible repeat below."]
  tab.click("Refused 2")
  expect previewed(tab) == [
    "8 2027-03-08 Cedar Ada 1h Skipped Refused No client has that name.",
    "9 2027-03-08 Acme Ada soon Skipped Refused The hours have to be written like 2, 1.5, 1,5 or 1:30.",
  ]
  tab.click("Possible repeat 1")
  tab.click("Log it anyway, line 5")
  expect previewed(tab) == [
    "5 2027-03-05 Birch Ada Chasing 1h 40m 2h Possible repeat The same work is logged as “Follow-up”. Log it anyway",
  ]
  tab.click("All 8")
  expect previewed(tab).size == 8
}

test "text that can't be read, or has the wrong columns, is refused whole with the reason" {
  set_time_limit(2m)
  tab = open_desk("/log")
  for (bytes, reason) in [
    (
      concat(["{timesheet_header},Minutes worked\n2027-03-08,Acme,Ada,1,A,60"]),
      "The first row has both “Hours” and “Minutes worked”, and can have only one.",
    ),
    (concat(["Client,Consultant,Hours\nAcme,Ada,1"]), "The first row has no “Day” column."),
    (
      concat(["{timesheet_header}\n{chasing}\n2027-03-08,Acme,Ada,1,\"A\n{chasing}"]),
      "Line 3 can't be read: a quote isn't closed.",
    ),
    (
      concat(["{timesheet_header}\n2027-03-08,Acme,Zo", [0xeb], ",1,A"]),
      "That file can't be read as UTF-8 text. Save it as “CSV UTF-8”.",
    ),
    (concat([""]), "There are no rows to read."),
  ] {
    preview_file(tab, bytes)
    expect import_problems(tab) == ["{reason} Nothing has been imported."] and previewed(tab) == []
    tab.click("Cancel")
  }
}

fn noted(notes: [Str]) -> Text {
  rows = List.filled_by(notes.size, i => "2027-03-0{i + 1},Acme,Ada,{i + 1},{notes[i]}")
  "{timesheet_header}\n{rows.join("\n")}"
}

test "quotes that would join rows refuse the whole text, and a note can still have two lines" {
  set_time_limit(2m)
  tab = open_desk("/log")
  separator = each("\t", ",")
  for (text, line) in [
    (noted(["Review", `"`, `"`, "Call"]), 3),
    (noted([`"Urgent`, "Call", `Screen 27"`]), 2),
  ] {
    preview_text(tab, text.replace(",", separator))
    expect previewed(tab) == []
      and import_problems(tab) == [
        "Line {line} opens a quote that would join several rows into one. Take the quote out, or close it on that line. Nothing has been imported.",
      ]
    tab.click("Cancel")
  }

  preview_text(tab, noted(["\"Two\nlines\""]).replace(",", separator))
  expect previewed(tab) == ["2 2027-03-01 Acme Ada Two lines 1h 1h New"]
}

test "hours that a comma may have split are refused, and other digits after hours aren't" {
  set_time_limit(2m)
  tab = open_desk("/log")
  split = "Refused Its hours may have been split at a comma. Write them like 1.5."
  for (columns, endings, verdicts, times) in [
    ("Hours,Note", "1,5,|2,75,|1,333,|1,5", List<Text>.filled(4, split), ""),
    ("Hours,Note", `"1,5",|2,4711|3,Call,,`, List<Text>.filled(3, "New"), "1h 30m|2h|3h"),
    ("Note,Hours,", "x,1,5", List<Text>.filled(1, split), ""),
    ("Hours,Rate", "2,90", List<Text>.filled(1, "New"), "2h"),
  ] {
    rows = endings.split('|').list().map(it => "2027-03-08,Acme,Ada,{it}")
    preview_rows(tab, rows, header: "Day,Client,Consultant,{columns}")
    expect tab.texts(css(".verdict")) == verdicts
    expect tab.texts(css(".rows td > strong")).join("|") == times
    tab.click("Cancel")
  }
}

test "on a phone the preview fits, and shows every client above the rows" {
  set_time_limit(4m)
  tab = open_desk("/log")
  tab.resize(360, 740)
  preview_rows(
    tab,
    three_new + ["2027-03-05,Birch,Ada,1:40,{"x".repeat(200)}", "{"y".repeat(200)},,,z"],
  )
  expect not tab.overflows_horizontally(css(".scroller"))
  last_client = tab.bounding_box(css(".effects tbody tr:last-child"))
  expect last_client.y + last_client.height <= tab.bounding_box(css(".kinds")).y
}

test "a yes logs the rows in order, and then they're already logged" {
  set_time_limit(2m)
  tab = open_desk("/log")
  preview_rows(tab, three_new)
  tab.click("Log 3 rows")
  expect tab.is_visible("Logged 3 rows, and skipped 0.") and tab.count(css("dialog")) == 0
  for line in [
    "Mar 8, 2027 Acme Sam Senior Review, part 2 1h 10m 1h 53m 1h 53m from March allowance Open",
    "Mar 8, 2027 Birch Ada Audit 7h 30m 7h 30m 7h 30m from March allowance Open",
    "Mar 8, 2027 Birch Ada Call 2h 2h 30m from March allowance 1h 30m extra Open",
  ] {
    expect table_rows(tab).has(line)
  }

  preview_rows(tab, three_new)
  expect kinds(tab) == List.filled(3, "Already logged") and tab.is_disabled("Log 0 rows")
  expect saved_hours(tab) == ["Acme 15h 7m left", "Birch 0h left"]
}

test "a late row leaves its month's statement alone, and is a correction on the next" {
  tab = open_desk("/")
  february = saved_sheet(tab, "acme", "2027-02")
  tab.visit("/log")
  preview_rows(tab, ["2027-02-20,Acme,Ada,10,Cutover"])
  expect kinds(tab) == ["Late"] and effects(tab) == ["Acme 10h 17h 12h 2h $240.00"]
  tab.click("Log 1 row")
  expect february[0] == "Issued Mar 1, 2027" and saved_sheet(tab, "acme", "2027-02") == february
  tab.visit("/clients/acme/statements/2027-03")
  expect tab.texts(css(".summary .fix")) == ["0h", "+8h", "−3h", "+2h", "$240.00"]
}

test "a newcomer joins once, and the preview counts other work that's pushed into extra" {
  set_time_limit(2m)
  tab = open_desk("/log")
  text = """
    client;HOURS;day;Project;consultant;Grade
    Birch;4;2027-03-01;X;Noor;senior
    Birch;1,75;2027-03-02;X;noor;
    """
  if each(true, false) {
    preview_file(tab, "\u{feff}{text}")
  } else {
    preview_text(tab, text.replace(";", "\t"))
  }

  expect effects(tab) == ["Birch 9h 8h 0h 1h €90.00"]
  expect tab.texts(css(".newcomers")) == ["Noor (senior) will join the team."]
  tab.click("Log 2 rows")
  expect table_rows(tab).filter(line => line.starts_with("Mar") and line.contains("Birch")) == [
    "Mar 5, 2027 Birch Ada Follow-up 1h 40m 2h 1h from March allowance 1h extra Open",
    "Mar 2, 2027 Birch Noor Senior 1h 45m 3h 3h from March allowance Open",
    "Mar 1, 2027 Birch Noor Senior 4h 6h 6h from March allowance Open",
  ]
  expect saved_team(tab) == [("Ada", false), ("Noor", true), ("Sam", true)]
}

fn preview_graded(tab: BrowserTab, lines: [Text]) {
  tab.visit("/log")
  preview_rows(tab, lines, header: "Day,Client,Consultant,Hours,Grade")
}

test "names that look the same are one consultant's, in an import and in the form" {
  set_time_limit(2m)
  tab = open_desk("/")
  preview_graded(tab, ["2027-03-08,Acme,Ada Lo,2,", "2027-03-08,Acme,O'Neil,2,senior"])
  tab.click("Log 2 rows")
  for name in ["Ada  Lo", "Ada\u{a0}Lo"] {
    preview_graded(tab, ["2027-03-08,Acme,{name},2,"])
    expect kinds(tab) == ["Already logged"]
    tab.visit("/clients/acme")
    fill_in_work(tab, name, "2027-03-08", "2h")
    expect tab.has_text(css(".preview .warning"), "Already logged")
    tab.click("Cancel")
  }

  preview_graded(tab, ["2027-03-09,Acme,O’Neil,2,"])
  expect previewed(tab) == ["2 2027-03-09 Acme O'Neil Senior 2h 3h New"]
  expect tab.count(css(".newcomers")) == 0
  tab.click("Log 1 row")
  preview_graded(tab, ["2027-03-09,Acme,Kim  Wu,1,", "2027-03-10,Acme,kim wu,1,"])
  tab.click("Log 2 rows")
  expect saved_team(tab)
    == [("Ada", false), ("Ada Lo", false), ("Kim Wu", false), ("O'Neil", true), ("Sam", true)]
}

test "an apostrophe's shape tells two clients apart, and case doesn't" {
  set_time_limit(2m)
  tab = open_desk("/")
  for name in ["O'Neil", "O’Neil"] {
    add_client(tab, name, hours: "5")
    tab.click("Overview")
  }

  add_client(tab, "o'neil")
  expect form_problems(tab) == ["There's already a client called o'neil."]
  click_through(tab, ["Cancel", "Time log"])
  preview_rows(tab, ["2027-03-08,o’neil,Ada,2,"])
  tab.click("Log 1 row")
  expect saved_hours(tab)[2..] == ["O'Neil 5h left", "O’Neil 3h left"]
}

test "the form and an import each read a time in their own way" {
  tab = open_desk("/clients/acme")
  fill_in_work(tab, "Ada", "2027-03-08", "2")
  expect tab.texts(css(".preview dd"))[0] == "2m"
  tab.type("Time worked", "1h30")
  expect tab.texts(css(".preview dd"))[0] == "1h 30m"
  tab.type("Time worked", "1.3333333")
  tab.click("Log it")
  expect form_problems(tab) == ["Give a time such as 45m, 1:30 or 1.5h."]
  click_through(tab, ["Cancel", "Time log"])
  preview_rows(tab, ["2", "1h30", "1.3333333"].map(it => "2027-03-08,Acme,Ada,{it},"))
  expect previewed(tab) == [
    "2 2027-03-08 Acme Ada 2h 2h New",
    "3 2027-03-08 Acme Ada 1h30 Skipped Refused The hours have to be written like 2, 1.5, 1,5 or 1:30.",
    "4 2027-03-08 Acme Ada 1h 20m 1h 30m New",
  ]
}

test "an entry accounts for its exact match, and the rows around that are new" {
  tab = open_desk("/log")
  preview_rows(tab, [chasing, follow_up, follow_up])
  expect kinds(tab) == ["New", "Already logged", "New"]
  tab.click("Log 2 rows")
  expect tab.is_visible("Logged 2 rows, and skipped 1.")
  expect saved_hours(tab) == ["Acme 17h left", "Birch 4h left"]
}

test "a possible repeat is logged only if it's ticked" {
  tab = open_desk("/log")
  preview_rows(tab, [chasing])
  for _ in 0..2 {
    expect kinds(tab) == ["Possible repeat"] and tab.is_disabled("Log 0 rows")
    expect effects(tab) == ["Birch 0h 8h 8h 0h €0.00"]
    tab.click("Log it anyway, line 2")
    expect effects(tab) == ["Birch 2h 8h 6h 0h €0.00"]
    tab.click("Log it anyway, line 2")
  }

  tab.click("Log it anyway, line 2")
  tab.click("Log 1 row")
  expect saved_hours(tab) == ["Acme 17h left", "Birch 6h left"]
}

test "the log's own export is already logged, whatever has become of a grade or a client" {
  set_time_limit(2m)
  tab = open_desk("/clients/acme")
  fill_in_work(tab, "Ada", "2027-03-10", "1h")
  tab.type("What was done", `- Call, "urgent"`)
  tab.click("Log it")
  tab.visit("/log")
  tab.click("Export")
  exported = tab.downloads()[0].text()
  tab.visit("/settings")
  tab.click("Sam is senior")
  tab.visit("/clients/birch")
  choose_from_menu(tab, "Archive")
  tab.visit("/log")
  preview_file(tab, exported)
  expect kinds(tab) == List.filled(6, "Already logged")
  tab.click("Cancel")

  tab.click("Remove 3h 50m by Sam on Mar 2")
  preview_file(tab, exported)
  tab.click("New 1")
  expect previewed(tab) == ["5 2027-03-02 Acme Sam Senior Strategy 3h 50m 6h New"]
  tab.click("Log 1 row")
  expect tab.is_visible("Logged 1 row, and skipped 5.")
  expect saved_team(tab) == [("Ada", false), ("Sam", false)]
  expect saved_hours(tab).has("Acme 16h left")
}

test "each refused row has its own reason, and the others are still logged" {
  set_time_limit(2m)
  var archived = birch()
  archived.set_archived(true)
  tab = open_desk("/log", accounts: [acme(), archived])
  preview_rows(tab, [
    "2027-03-11,Acme,Ada,1,A", "2027-01-31,Acme,Ada,1,B", "3/4/2027,Acme,Ada,1,C",
    "2027-03-08,Cedar,Zoe,1,D", "2027-03-08,Acme,Ada,24:01,E", "", "2027-03-08,Birch,Ada,1,F",
    "2027-03-10,Acme,Ada,0.1,G",
  ])
  expect tab.texts(css(".rows .line")) == ["2", "3", "4", "5", "6", "8", "9"]
  expect tab.texts(css(".verdict")) == [
    "Refused That day hasn't come yet.",
    "Refused This contract only begins in February 2027.",
    "Refused The day has to be a date that's written like 2027-03-08.",
    "Refused No client has that name.",
    "Refused The time has to be from 1m to 24h.",
    "Refused That client is archived.",
    "New",
  ]
  expect effects(tab) == ["Acme 15m 17h 16h 45m 0h $0.00"]
  tab.click("Log 1 row")
  expect table_rows(tab)[0] == "Mar 10, 2027 Acme Ada G 6m 15m 15m from March allowance Open"
  expect saved_team(tab) == [("Ada", false), ("Sam", true)]
}

const shown_afresh = "The outcome has changed, perhaps in another tab, so nothing was logged. This is how it stands now."

// These tabs take turns. In test/racing_imports.py, they say yes in the same instant.
test "rows that two tabs say yes to are logged once" {
  set_time_limit(2m)
  first = open_desk("/log")
  second = open_tab("/log")
  for tab in [first, second] { preview_rows(tab, three_new) }
  for tab in [first, second] { tab.click("Log 3 rows") }
  expect import_problems(second) == [shown_afresh] and notices(second) == []
  expect kinds(second) == List.filled(3, "Already logged")
  for tab in [first, second] {
    expect saved_hours(tab) == ["Acme 15h 7m left", "Birch 0h left"]
  }
}

test "a yes logs nothing if another tab has changed the outcome, and a second yes logs it" {
  set_time_limit(2m)
  first = open_desk("/log")
  preview_rows(first, ["2027-02-20,Birch,Sam,1,Notes"])
  shown = effects(first) + kinds(first)
  expect shown == ["Birch 1h 30m 8h 8h 1h 30m €135.00", "New"]
  (address, clicks, afresh) = each(
    ("/settings", "Sam is senior", ["Birch 1h 8h 8h 1h €90.00", "New"]),
    ("/log", "Remove 11h 40m by Ada on Feb 3", ["Birch 1h 30m 8h 8h 0h €0.00", "New"]),
    ("/clients/birch/statements/2027-02", "Issue statement|Issue", [shown[0], "Late"]),
  )
  second = open_tab(address)
  click_through(second, clicks.split('|').list())
  first.click("Log 1 row")
  expect import_problems(first) == [shown_afresh] and effects(first) + kinds(first) == afresh
  first.click("Log 1 row")
  expect table_rows(first).count(line => line.contains("Notes")) == 1
}

test "another tab's change that makes no difference doesn't stop an import, and isn't lost" {
  first = open_desk("/log")
  preview_rows(first, three_new[1..])
  open_tab("/log").click("Remove 6h by Ada on Mar 9")
  first.click("Log 2 rows")
  expect saved_hours(first) == ["Acme 23h left", "Birch 0h left"]
}

test "an import that can't be saved isn't announced, and is logged once after a reload" {
  set_time_limit(2m)
  tab = open_desk("/log")
  preview_rows(tab, three_new + ["2027-03-09,Acme,Noor,1,"])
  tab.set_storage_full(true)
  always(() => notices(tab) == [], () => tab.click("Log 4 rows"))
  expect tab.is_visible("Your last change wasn't saved")
  tab.click("Reload")
  tab.set_storage_full(false)
  preview_rows(tab, three_new + ["2027-03-09,Acme,Noor,1,"])
  tab.click("Log 4 rows")
  expect notices(tab).size == 1 and saved_hours(tab) == ["Acme 14h 7m left", "Birch 0h left"]
  expect saved_team(tab) == [("Ada", false), ("Noor", false), ("Sam", true)]
}

test "the notice stays through time and other screens, and its Undo brings the hours back" {
  tab = open_desk("/log")
  preview_rows(tab, three_new + ["2027-03-09,Acme,Noor,1,"])
  tab.click("Log 4 rows")
  wait(2m)
  tab.click("Overview")
  tab.click("Undo")
  expect tab.is_visible("Removed 4 entries.") and not tab.is_visible("Undo")
  expect saved_hours(tab) == ["Acme 17h left", "Birch 8h left"]
  expect saved_team(tab) == [("Ada", false), ("Noor", false), ("Sam", true)]
}

test "each tab's Undo takes back its own import" {
  set_time_limit(2m)
  (first, second) = (open_desk("/log"), open_tab("/log"))
  for (tab, hours) in [(first, 2), (second, 3)] {
    preview_rows(tab, ["2027-03-08,Acme,Ada,{hours},"])
    tab.click("Log 1 row")
  }

  for (tab, left) in [(first, "Acme 14h left"), (second, "Acme 17h left")] {
    tab.click("Undo")
    expect tab.is_visible("Removed 1 entry.") and saved_hours(tab)[0] == left
  }
}

test "Undo credits what has been stated since, and leaves what has been edited" {
  set_time_limit(2m)
  first = open_desk("/log")
  preview_rows(first, ["2027-02-20,Birch,Ada,1,Notes", "2027-03-08,Birch,Ada,1,Call"])
  first.click("Log 2 rows")
  second = open_tab("/clients/birch/statements/2027-02")
  issue_statement(second)
  click_through(second, ["Time log", "Edit 1h by Ada on Mar 8"])
  second.type("Time worked", "2h")
  second.click("Save")
  february = saved_sheet(second, "birch", "2027-02")
  expect february[0] == "Issued Mar 10, 2027" and february.has("To pay for extra time €270.00")

  first.click("Undo")
  expect first.is_visible(
    "Removed 1 entry. The next statement will credit 1 stated entry. Left 1 entry that had been edited or removed since."
  )
  expect saved_sheet(first, "birch", "2027-02") == february
  march = saved_sheet(first, "birch", "2027-03")
  expect march.has("Feb 20 Ada Notes 1h −1h Taken back")
  expect march.has("Credit for extra time €0.00 -€90.00 -€90.00")
  expect saved_hours(first) == ["Acme 17h left", "Birch 6h left"]
}

test "Undo counts what has been removed since, even with its client" {
  set_time_limit(2m)
  tab = open_desk("/log")
  preview_rows(tab, three_new)
  tab.click("Log 3 rows")
  other = open_tab("/clients/acme")
  delete_client(other)
  click_through(other, ["Time log", "Remove 2h by Ada on Mar 8"])
  tab.click("Undo")
  expect tab.is_visible("Removed 1 entry. Left 2 entries that had been edited or removed since.")
  expect saved_hours(tab) == ["Birch 8h left"]
}

// A backup takes the count of ids back, so the same work can be logged again under the same id.
test "Undo doesn't remove the same work that was logged after a backup was restored" {
  tab = open_desk("/log")
  preview_rows(tab, ["2027-03-08,Birch,Ada,2,Call"])
  tab.click("Log 1 row")
  var restored = birch()
  restored.log(work("2027-03-08", 120, "Call"), day("2027-03-10"))
  store_account(tab, restored)
  tab.click("Undo")
  expect tab.is_visible("Removed 0 entries. Left 1 entry that had been edited or removed since.")
  expect saved_hours(tab) == ["Acme 17h left", "Birch 6h left"]
}

test "an Undo that can't be saved isn't announced" {
  set_time_limit(2m)
  tab = open_desk("/log")
  preview_rows(tab, three_new)
  tab.click("Log 3 rows")
  tab.set_storage_full(true)
  always(() => not tab.screen().contains("Removed"), () => tab.click("Undo"))
  expect tab.is_visible("Your last change wasn't saved")
  expect saved_hours(tab) == ["Acme 15h 7m left", "Birch 0h left"]
}
