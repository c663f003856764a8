import test_tabs { BrowserTab, css, role }
import ../fixtures { acme, birch, open_desk, store_member, work }
import ../rules/helpers { day, issue_next, month, revise_from }
import ../rules/terms { Terms }
import ../steps {
  click_through, fill_in_work, form_problems, in_hand, log_work, preview_text, saved_sheet,
  saved_team, summary, table_rows,
}

with test_tabs

fn preview_of(tab: BrowserTab) -> List<Text> { tab.texts(css(".preview :is(dd, li, p)")) }

test "senior work is rounded, weighted and drawn in order, just as the preview says" {
  tab = open_desk("/clients/acme")
  fill_in_work(tab, "Sam", "2027-03-10", "5:50")
  expect tab.is_checked("Senior time") and tab.is_visible("Charged at 150%")
  expect preview_of(tab)
    == ["5h 50m", "6h", "9h", "8h from March allowance", "1h from March rollover"]
  tab.click("Log it")
  expect tab.is_visible("Logged 5h 50m for Acme.") and not tab.is_visible("Log it")
  tab.reload()
  expect tab.texts(css(".queue .amount")) == ["4h of 5h", "4h of 4h"]
}

test "late work draws on the hours of its own day, and warns of what follows" {
  tab = open_desk("/clients/acme")
  log_work(tab, "Ada", "2027-03-10", "17h")
  fill_in_work(tab, "Ada", "2027-02-26", "4h")
  expect preview_of(tab)[3..] == [
    "3h from February allowance",
    "1h from February rollover",
    "It takes hours that later work had used, so 1h of that becomes extra.",
    "February's statement is out, so this will be a correction on March's.",
  ]
}

// Of Birch's 10h, March 5 has 2h, so March 8's 10h are already 2h over.
test "an edit warns only of the extra time that it adds to later work" {
  var account = birch()
  account.log(work("2027-03-08", 600, "Rollout"), day("2027-03-10"))
  tab = open_desk("/log", accounts: [account])
  tab.click("Edit 1h 40m by Ada on Mar 5")
  tab.type("Time worked", "1h")
  expect preview_of(tab)[3..] == ["1h from March allowance"]
  tab.type("Time worked", "3h")
  expect preview_of(tab)[3..] == [
    "3h from March allowance",
    "It takes hours that later work had used, so 1h of that becomes extra.",
  ]
}

test "each mistake is explained, and nothing is logged" {
  tab = open_desk("/")
  tab.click("Log work")
  for (field, typed, message) in [
    ("Day", "", "Choose a client."),
    ("Client", "Birch", "Give the day that the work was done."),
    ("Day", "2027-03-11", "Give a time such as 45m, 1:30 or 1.5h."),
    ("Time worked", "0", "The time has to be from 1m to 24h."),
    ("Time worked", "30", "Say who did the work."),
    ("Consultant", "Ada", "That day hasn't come yet."),
    ("Day", "2027-01-31", "This contract only begins in February 2027."),
  ] {
    tab.type(field, typed)
    tab.press_in("Time worked", "enter")
    expect form_problems(tab) == [message]
  }

  tab.click("Cancel")
  expect tab.texts(css(".client .left")) == ["17h left", "8h left"]
}

test "several pieces can be logged in a row, and a second Enter doesn't log one twice" {
  tab = open_desk("/clients/birch")
  fill_in_work(tab, "Ada", "2027-03-08", "10")
  tab.click("Then log another")
  tab.click("Log it")
  expect tab.is_focused("Time worked")
  tab.press("enter")
  tab.type("Time worked", "40")
  tab.press("enter")
  tab.click("Cancel")
  expect tab.texts(css(".queue h2")) == ["6h 30m in hand"]
}

test "a new consultant's grade is remembered" {
  tab = open_desk("/clients/birch")
  fill_in_work(tab, "Zoë", "2027-03-08", "10")
  tab.click("Senior time")
  tab.click("Log it")
  fill_in_work(tab, "zoë ", "2027-03-08", "10")
  expect tab.is_checked("Senior time")
  tab.type("Consultant", "A")
  tab.click(role(:option, "Ada"))
  expect tab.value("Consultant") == "Ada" and not tab.is_checked("Senior time")
}

test "nobody joins the team by work that's refused" {
  tab = open_desk("/clients/birch")
  log_work(tab, "Zoë", "2027-03-11", "10")
  expect form_problems(tab) == ["That day hasn't come yet."]
  expect saved_team(tab) == [("Ada", false), ("Sam", true)]
}

test "a name that begins with a senior's doesn't keep their grade" {
  tab = open_desk("/clients/birch")
  fill_in_work(tab, "Sam", "2027-03-08", "10")
  expect tab.is_checked("Senior time")
  tab.type("Consultant", "Samira")
  expect not tab.is_checked("Senior time")
}

test "a teammate has their own grade and a newcomer the one ticked, whatever is typed on the way" {
  tab = open_desk("/clients/birch")
  tab.click("Log work")
  is_ticked = each(false, true)
  if is_ticked { tab.click("Senior time") }
  for name in ["Adam", "Ada", "Samira", "Sam", "Zoë"] {
    tab.type("Consultant", name)
    expect tab.is_checked("Senior time") == (name == "Sam" or (name != "Ada" and is_ticked))
  }
}

test "a tick isn't passed on to the next newcomer to be logged" {
  tab = open_desk("/clients/birch")
  fill_in_work(tab, "Zoë", "2027-03-08", "10")
  tab.click("Senior time")
  tab.click("Then log another")
  tab.click("Log it")
  expect tab.is_checked("Senior time")
  tab.type("Consultant", "Yusuf")
  expect not tab.is_checked("Senior time")
}

test "in new work, a tick against a member's grade lasts only while their name does" {
  tab = open_desk("/clients/acme")
  fill_in_work(tab, "Sam", "2027-03-10", "2h")
  tab.click("Senior time")
  tab.type("Consultant", "Samx")
  expect not tab.is_checked("Senior time")
  tab.type("Consultant", "Sam")
  expect tab.is_checked("Senior time")
  click_through(tab, ["Senior time", "Log it"])
  expect in_hand(tab) == ["15h in hand"]
  expect logged_on(tab, "Mar 10") == ["Mar 10, 2027 Sam 2h 2h 2h from March allowance Open"]
  expect saved_team(tab) == [("Ada", false), ("Sam", true)]
}

fn type_by_letter(tab: BrowserTab, name: Str) {
  for size in 0..=name.size { tab.type("Consultant", name.first_bytes(size)) }
}

fn logged_on(tab: BrowserTab, date: Str) -> List<Text> {
  tab.visit("/clients/acme?tab=work")
  table_rows(tab).filter(line => line.starts_with("{date},"))
}

test "a mended name keeps the entry's grade, and another member's name brings theirs" {
  set_time_limit(2m)
  tab = open_desk("/log")
  preview_text(tab, "Day,Client,Consultant,Hours,Grade\n2027-03-01,Acme,Smaira,2,senior")
  tab.click("Log 1 row")
  tab.reload()
  tab.click("Edit 2h by Smaira on Mar 1")
  type_by_letter(tab, "Samira")
  tab.click("Save")
  expect logged_on(tab, "Mar 1")
    == ["Mar 1, 2027 Samira Senior 2h 3h 3h from February rollover Open"]
  expect in_hand(tab) == ["14h in hand"]
  tab.visit("/settings")
  expect tab.is_checked("Samira is senior")

  tab.visit("/log")
  tab.click("Edit 6h by Ada on Mar 9")
  type_by_letter(tab, "Sam")
  tab.click("Save")
  expect logged_on(tab, "Mar 9")
    == ["Mar 9, 2027 Sam Senior Reports 6h 9h 9h from March allowance Open"]
  expect in_hand(tab) == ["11h in hand"]
}

test "a letter that's typed and deleted doesn't bring a promotion to stated work" {
  tab = open_desk("/settings")
  tab.click("Ada is senior")
  tab.visit("/log")
  tab.click("Edit 11h 50m by Ada on Feb 15")
  for name in ["Adax", "Ada"] { tab.type("Consultant", name) }
  tab.click("Save")
  expect tab.count(css("dialog")) == 0
  expect logged_on(tab, "Feb 15")
    == ["Feb 15, 2027 Ada Migration 11h 50m 12h 12h from February allowance Stated"]
  tab.visit("/clients/acme/statements/2027-03")
  expect tab.texts(css(".stamp")) == ["Draft"] and tab.count(css(".corrections")) == 0
}

// Each name is typed after each of the others. Ada and Sam are the team, and Zoë has left it.
test "an edit has its own grade or the one ticked, unless it ends as another member's" {
  set_time_limit(2m)
  (author, was_senior) = each(("Ada", true), ("Sam", false), ("Zoë", true), ("Zoë", false))
  var account = birch()
  report = work("2027-03-08", 60, "", is_senior: was_senior)
  account.log(Report { ..report, consultant: author }, day("2027-03-10"))
  tab = open_desk("/log", accounts: [account])
  tab.click("Edit 1h by {author} on Mar 8")
  for is_senior in [was_senior, not was_senior] {
    for name in ["", "Ada", "", "sam", "", "Zoë", "Ada", "sam", "Ada", "Zoë", "sam", "Zoë", ""] {
      tab.type("Consultant", name)
      is_given_away = name is "Ada" | "sam" and not name.equals_no_case_ascii(author)
      expect tab.is_checked("Senior time") == if is_given_away { name == "sam" } else { is_senior }
    }

    tab.click("Senior time")
  }
}

test "a tick that overrules another member's grade outlasts a slip in their name" {
  tab = open_desk("/log")
  tab.click("Edit 6h by Ada on Mar 9")
  tab.type("Consultant", "Sam")
  tab.click("Senior time")
  for name in ["Samx", "Sam"] {
    tab.type("Consultant", name)
    expect not tab.is_checked("Senior time")
  }
}

test "stated work that moves to another client and a newcomer is taken back, and charged afresh" {
  set_time_limit(2m)
  tab = open_desk("/")
  february = saved_sheet(tab, "acme", "2027-02")
  click_through(tab, ["Time log", "Edit 11h 50m by Ada on Feb 15"])
  tab.type(css("dialog select"), "Birch")
  tab.type("Consultant", "Kim")
  click_through(tab, ["Senior time", "Save"])
  expect saved_sheet(tab, "acme", "2027-02") == february
  expect saved_sheet(tab, "acme", "2027-03").has("Feb 15 Ada Migration 11h 50m −12h Taken back")
  expect summary(tab)[2..4] == ["Used 12h −12h 0h", "Expired 8h +12h 20h"]
  tab.visit("/clients/birch/statements/2027-02")
  expect summary(tab)[5..] == ["Charged as extra 20h", "To pay for extra time €1,800.00"]
  expect saved_team(tab) == [("Ada", false), ("Kim", true), ("Sam", true)]
}

test "the form suggests each spelling on the team, and an exact match gives the grade" {
  tab = open_desk("/clients/birch")
  store_member(tab, "straight", "Jo O'Neil", :standard)
  store_member(tab, "curly", "Jo O’Neil", :senior)
  tab.click("Log work")
  tab.type("Consultant", "jo  o’")
  expect tab.texts(role(:option)).filter(it => it.starts_with("Jo")) == ["Jo O'Neil", "Jo O’Neil"]
  for (name, is_senior) in [("Jo O’Neil", true), ("Jo O'Neil", false)] {
    tab.type("Consultant", name)
    expect tab.is_checked("Senior time") == is_senior
  }
}

test "an edit respells no name that it leaves alone, and retyping the team's changes nothing" {
  set_time_limit(2m)
  var account = birch()
  for (date, name) in [("2027-03-08", "O’Neil"), ("2027-03-09", "O'Neil")] {
    account.log(Report { ..work(date, 60, ""), consultant: name }, day("2027-03-10"))
  }

  for _ in 0..2 { issue_next(edit account) }
  tab = open_desk("/log", accounts: [account], today: "2027-04-01")
  store_member(tab, "straight", "O'Neil", :senior)
  tab.click("Edit 1h by O'Neil on Mar 9")
  tab.type("Consultant", "O’Neil")
  tab.click("Save")
  tab.click("Edit 1h by O’Neil on Mar 8")
  tab.type("What was done", "Call")
  tab.click("Save")
  expect table_rows(tab)[..2] == [
    "Mar 9, 2027 Birch O'Neil 1h 1h 1h from March allowance Stated",
    "Mar 8, 2027 Birch O’Neil Call 1h 1h 1h from March allowance Late",
  ]
}

test "the preview uses the terms of the work's own month" {
  var account = acme()
  revise_from(edit account, "2027-03", Terms { monthly: 1200, step: 60 })
  tab = open_desk("/clients/acme", accounts: [account])
  fill_in_work(tab, "Ada", "2027-03-01", "20")
  expect preview_of(tab)[..3] == ["20m", "1h", "1h"]
  tab.type("Day", "2027-02-28")
  expect preview_of(tab)[..3] == ["20m", "30m", "30m"]
}

fn warnings(tab: BrowserTab) -> List<Text> { tab.texts(css(".preview .warning")) }

test "the form warns of both kinds of repeat, and still takes the work" {
  tab = open_desk("/clients/birch")
  fill_in_work(tab, "Sam", "2027-03-05", "1:40")
  expect warnings(tab) == []
  tab.type("Consultant", "ada")
  tab.type("What was done", "Follow-up ")
  expect warnings(tab)
    == ["Already logged: an entry has the same client, day, consultant, time and note."]
  tab.type("What was done", "Chasing")
  expect warnings(tab) == ["Possible repeat: The same work is logged as “Follow-up”."]
  tab.click("Log it")
  expect tab.texts(css(".queue h2")) == ["6h in hand"]
}

test "an edit can be a repeat of another entry, but not of its own" {
  var account = birch()
  account.log(work("2027-03-05", 60, ""), day("2027-03-10"))
  tab = open_desk("/log", accounts: [account])
  tab.click("Edit 1h 40m by Ada on Mar 5")
  expect warnings(tab) == []
  tab.type("Time worked", "1h")
  expect warnings(tab) == ["Possible repeat: The same work is logged with no note."]
}

test "work isn't called a repeat of itself while it's saved, or when it can't be" {
  tab = open_desk("/clients/birch")
  tab.set_storage_full(each(false, true))
  fill_in_work(tab, "Ada", "2027-03-10", "1h")
  always(() => warnings(tab) == [], () => tab.click("Log it"))
}
