# Reviews

## 2027-01-09, of 5c20ba9

**What was tried,** all on the built site in Chromium:

- About 450 random steps (work, edits, removals, imports, Undo, blocks, last days, terms and statements), with the draft statement, its draws, the hours in hand and the forecast compared with a separate model after each. They all agreed, as did every refusal of a last day. Issued statements stayed the same, and came back from a backup.
- Odd numbers and dates typed by key, double clicks, far time zones, a long printed statement, a backup cut short, a frozen tab, a tab brought back by Back, and a failed save while another tab issued a statement. Nothing went wrong.
- 20 clients with 43,800 entries over two years. No step that was timed took over 1.5 s.
- Timesheets with odd but ordinary content, and the gaps in README.md that are listed below.

### Bugs, worst first

Each was seen on March 10, 2027. Acme has 20h a month from January, rounded up to 15m.

**1. Ditto marks in pasted rows lose work, with no warning.** Paste these under Import work, with tabs between the cells. The notes on March 2 and 3 are each one `"`, for "same as above".

    Day	Client	Consultant	Hours	Note
    2027-03-01	Acme	Ada	1	Review
    2027-03-02	Acme	Ada	2	"
    2027-03-03	Acme	Ada	3	"
    2027-03-04	Acme	Ada	4	Call

- Right: four rows and 10h, or else a refusal or a warning. README.md takes rows pasted from a spreadsheet, and one of the tests says that a spreadsheet copies quotes as they are. A single unclosed quote is refused.
- Seen: the preview has three rows and 7h, with none refused. The notice says "Logged 3 rows, and skipped 0." March 3's 3h is never logged, and March 2's note becomes `2027-03-03 Acme Ada 3`.
- The same happens to all the rows from a note that begins with a quote to one that ends with one. Three rows with the notes `"Phoenix kickoff`, `Call` and `Screens, 27"` are previewed as one.

**2. Hours with a decimal comma lose their fraction if the note is blank.** Import this:

    Day,Client,Consultant,Hours,Note
    2027-03-02,Acme,Ada,1,5,
    2027-03-04,Acme,Ada,2,75,

- Right: both rows are refused, as each has six cells. README.md says "A row with more cells than the header is refused, since an unquoted `1,5` between commas would otherwise be read as one hour." The dialog itself offers `1,5` as a way to write hours.
- Seen: both are New, and are logged as 1h with the note "5" and 2h with the note "75". That's 3h for 4h 15m of work. With a note, as in `1,5,Review`, the row is refused as it should be.
- A row that leaves off its blank note, as README.md allows, is read as 1h too: `2027-03-01,Acme,Ada,1,5`.

**3. The forecast charges extra time before a contract begins.** Add a client with 40h a month from May 2027, at $100 an extra hour. On their Burndown, drag the pace to 5h a week.

- Right: no overrun. Work can't be dated before the contract, and 5h a week fits in May's 40h.
- Seen: "Short of hours from Mar 11", with $1,500.00 of extra time to come in March, and then $2,200.00 in April. Nothing that's saved is affected.

### For the owner to decide

These were all seen. README.md allows each, or is silent on it, but each could hurt.

- **Changing terms that are still to come can undo them.** Set 40h at $200 from June. Open Change terms again, choose June, and change only the step. The fields still hold March's terms, so June goes back to 20h at $100.
- **Importing a timesheet again bills corrected work twice.** Import a 3h row, edit the entry to 2h, and import the same text. The row is New, with no warning.
- **A restore that keeps a client can drop their consultants.** Sam joined as a senior after the backup was made. Acme was kept, but Sam left the team, so the next imported row with no grade was previewed at 2h and not 3h. The question doesn't mention the team.
- **A restore erases a sample client who has been renamed for real use,** with their issued statements. The question doesn't name them.
- **Without https, two tabs that save at the same instant lose an entry,** though both say "Logged". With the browser's locks taken away, that happened five times in five.
- **A block can't be given longer once a statement has shown it as expired,** even by a day. This is README.md's open question.
- **A new last day can contradict the client's last statement, with no correction.** February's carried forward 1h of Launch and 5h of rollover. After Launch was given until June, the client had 4h of Launch and 2h of rollover, and March's draft didn't say why.
- **An archived client goes on being granted hours.** One who was archived in March had 25h in hand in September, and 10h of work then drew on them and wasn't extra.
- **A backup whose currency was edited by hand is restored with no warning,** and the next statement is in pounds in place of dollars.

## 2027-01-09, a second review, of 83814e3

The code is the same as in the review above, whose bugs weren't tried again.

**What was tried,** all on the built site in Chromium:

- A restore, an import and a move between clients, with storage that was nearly full, and a reload in the middle of a restore. No client's records were lost or half saved.
- Editing earlier entries by key, shortcuts inside a form, typing on during a save, Back and Escape during an import, and a form left open while another tab saves.
- Timesheets with other line endings, encodings and byte order marks, several imports in a row, numbers typed in a German browser, printing in dark mode, odd addresses, and a clock that's set back.
- One client with ten years, 15,000 entries and 120 statements. A new last day for their oldest block took 3.8 s, and every other timed step took under 1 s. All of their export was "Already logged".
- A backup from the first version (0133d0e). It restored, with the same list of statements.

### Bugs, worst first

**1. A restore that fails for lack of space still replaces the team, and the page says that nothing was done.** Have a client Birch, with Ada and Sam both senior, at 150%. In another browser, make a backup with 10,000 entries (2 MB), whose team is just Ada, as standard. Limit the first browser's storage to 600,000 bytes, by `Storage.overrideQuotaForOrigin` before the first visit. Restore the backup there, and reload.

- Right: the team is as it was. README.md says that a change whose save fails is gone after a reload. The page says "it hasn't been done" and "All that came before is safe".
- Seen, three times in three: Birch is still there and the backup's client isn't, but Sam has left the team and Ada is standard. Importing 2h by each of them for Birch, with no grade, then charges 4h. Before the restore, the same rows were previewed at 6h.

**2. Mending the consultant's name in an entry changes what the work is charged.** On March 10, 2027, Acme counts senior time at 150%. Import these, and switch Sam to Senior under Settings:

    Day,Client,Consultant,Hours,Grade
    2027-03-01,Acme,Smaira,2,senior
    2027-01-06,Acme,Sam,2,standard

Edit the first entry, retype the name as `Samira`, and press Enter.

- Right: it's still senior time, and charged as 3h. "Senior time" was ticked when the form opened, nobody touched it, and no Samira on the team says otherwise.
- Seen: the box unticks itself as the name is typed. The entry is charged as 2h, and Samira joins the team as standard. The form's preview does follow, but nothing points out the change.
- It goes the other way too. With January's statement out, edit Sam's entry, type one letter after the name, delete it, and press Enter. Nothing should change: README.md says that saving an entry unchanged does nothing, and Settings says that a promotion doesn't affect logged work. But the entry becomes senior, and February's draft takes back 2h and charges 3h.

**3. Change terms undoes another tab's change, with no warning.** Acme has 10h a month at $100 an extra hour, and 15h of work this month. Open Change terms. In another tab, change the price to $200 from this month, and save. Back in the first tab, change only the hours to 12, and save.

- Right: 12h at $200, or a refusal, as there is for an entry or a block that has changed since its form was opened. README.md says that two tabs don't undo each other's work.
- Seen: the open form keeps $100 and saves it. The $200 is gone from the contract in both tabs, and the draft charges $300.00 for 3h of extra time, in place of $600.00. This was with the browser's locks, and the saves were two seconds apart.

### For the owner to decide

These were all seen. README.md allows each, or is silent on it, but each could hurt.

- **Names that look the same can bill work twice.** With 2h logged for "Ada Lo", the same row with two spaces in the name, or a no-break space, is New and not a repeat. The preview shows the name as "Ada Lo", and its only hint is that she "will join the team". `O’Neil` and `O'Neil` are two people too, each with a grade.
- **Two timesheets pasted together are both read by the first header.** If the first has Hours and the second has Minutes worked, a row of 20 minutes is New, at 20h. Only the second header's own row is refused, for its day.
- **An import's notice covers the next import's "Log" button.** In windows 1280 to 1440 pixels wide, one notice hides most of the button, and two hide all of it. They stay until they're dismissed, which gives up their Undo. Two imports of the same size also have notices that can't be told apart.
- **Escape doesn't call off work that's waiting to be saved.** With the lock held for 2.5 s, as by a busy tab, the form closed on Escape, and the work was then logged, with its usual notice. README.md says that a form stays open until its change is saved.
