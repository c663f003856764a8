# Reviews

## 2027-01-09, of 5c20ba9

**What was tried,** all on the built site in Chromium:

- About 450 random steps (work, edits, removals, imports, Undo, blocks, last days, terms and statements), with the draft statement, its draws, the hours in hand and the forecast compared with a separate model after each. They all agreed, as did every refusal of a last day. Issued statements stayed the same, and came back from a backup.
- Odd numbers and dates typed by key, double clicks, far time zones, a long printed statement, a backup cut short, a frozen tab, a tab brought back by Back, and a failed save while another tab issued a statement. Nothing went wrong.
- 20 clients with 43,800 entries over two years. No step that was timed took over 1.5 s.
- Timesheets with odd but ordinary content, and the gaps in README.md that are listed below.

### Bugs, worst first

Each was seen on March 10, 2027. Acme has 20h a month from January, rounded up to 15m.

**1. Ditto marks in pasted rows lose work, with no warning.** Paste these under Import work, with tabs between the cells. The notes on March 2 and 3 are each one `"`, for "same as above".

    Day	Client	Consultant	Hours	Note
    2027-03-01	Acme	Ada	1	Review
    2027-03-02	Acme	Ada	2	"
    2027-03-03	Acme	Ada	3	"
    2027-03-04	Acme	Ada	4	Call

- Right: four rows and 10h, or else a refusal or a warning. README.md takes rows pasted from a spreadsheet, and one of the tests says that a spreadsheet copies quotes as they are. A single unclosed quote is refused.
- Seen: the preview has three rows and 7h, with none refused. The notice says "Logged 3 rows, and skipped 0." March 3's 3h is never logged, and March 2's note becomes `2027-03-03 Acme Ada 3`.
- The same happens to all the rows from a note that begins with a quote to one that ends with one. Three rows with the notes `"Phoenix kickoff`, `Call` and `Screens, 27"` are previewed as one.

**2. Hours with a decimal comma lose their fraction if the note is blank.** Import this:

    Day,Client,Consultant,Hours,Note
    2027-03-02,Acme,Ada,1,5,
    2027-03-04,Acme,Ada,2,75,

- Right: both rows are refused, as each has six cells. README.md says "A row with more cells than the header is refused, since an unquoted `1,5` between commas would otherwise be read as one hour." The dialog itself offers `1,5` as a way to write hours.
- Seen: both are New, and are logged as 1h with the note "5" and 2h with the note "75". That's 3h for 4h 15m of work. With a note, as in `1,5,Review`, the row is refused as it should be.
- A row that leaves off its blank note, as README.md allows, is read as 1h too: `2027-03-01,Acme,Ada,1,5`.

**3. The forecast charges extra time before a contract begins.** Add a client with 40h a month from May 2027, at $100 an extra hour. On their Burndown, drag the pace to 5h a week.

- Right: no overrun. Work can't be dated before the contract, and 5h a week fits in May's 40h.
- Seen: "Short of hours from Mar 11", with $1,500.00 of extra time to come in March, and then $2,200.00 in April. Nothing that's saved is affected.

### For the owner to decide

These were all seen. README.md allows each, or is silent on it, but each could hurt.

- **Changing terms that are still to come can undo them.** Set 40h at $200 from June. Open Change terms again, choose June, and change only the step. The fields still hold March's terms, so June goes back to 20h at $100.
- **Importing a timesheet again bills corrected work twice.** Import a 3h row, edit the entry to 2h, and import the same text. The row is New, with no warning.
- **A restore that keeps a client can drop their consultants.** Sam joined as a senior after the backup was made. Acme was kept, but Sam left the team, so the next imported row with no grade was previewed at 2h and not 3h. The question doesn't mention the team.
- **A restore erases a sample client who has been renamed for real use,** with their issued statements. The question doesn't name them.
- **Without https, two tabs that save at the same instant lose an entry,** though both say "Logged". With the browser's locks taken away, that happened five times in five.
- **A block can't be given longer once a statement has shown it as expired,** even by a day. This is README.md's open question.
- **A new last day can contradict the client's last statement, with no correction.** February's carried forward 1h of Launch and 5h of rollover. After Launch was given until June, the client had 4h of Launch and 2h of rollover, and March's draft didn't say why.
- **An archived client goes on being granted hours.** One who was archived in March had 25h in hand in September, and 10h of work then drew on them and wasn't extra.
- **A backup whose currency was edited by hand is restored with no warning,** and the next statement is in pounds in place of dollars.
