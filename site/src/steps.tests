// What the page tests do in a tab, and what they read back from it. Those whose names begin with
// "saved" load the page afresh. The rest begin on the screen that's showing, and never reload it.
import test_tabs { BrowserTab, css }

pub fn click_through(tab: BrowserTab, controls: [Str]) {
  for control in controls { tab.click(control) }
}

// Opens the form on a client's screen and fills it in, without sending it.
pub fn fill_in_work(tab: BrowserTab, consultant: Str, date: Str, length: Str) {
  tab.click("Log work")
  tab.type("Consultant", consultant)
  tab.type("Day", date)
  tab.type("Time worked", length)
}

pub fn log_work(tab: BrowserTab, consultant: Str, date: Str, length: Str) {
  fill_in_work(tab, consultant, date, length)
  tab.click("Log it")
}

// Sends the form for a new client, whose contract begins this month.
pub fn add_client(tab: BrowserTab, name: Str, hours: Str = "5") {
  tab.click("Add client")
  tab.type("Name", name)
  tab.type("Hours a month", hours)
  tab.type("Price of an extra hour", "100")
  tab.click("Create client")
}

pub fn choose_from_menu(tab: BrowserTab, item: Str) { click_through(tab, ["More", item]) }

pub fn rename_client(tab: BrowserTab, name: Str) {
  choose_from_menu(tab, "Rename")
  tab.type("Name", name)
  tab.click("Save name")
}

pub fn delete_client(tab: BrowserTab) {
  choose_from_menu(tab, "Delete")
  tab.click("Delete client")
}

pub fn issue_statement(tab: BrowserTab) { click_through(tab, ["Issue statement", "Issue"]) }

pub const timesheet_header = "Day,Client,Consultant,Hours,Note"

pub fn preview_text(tab: BrowserTab, text: Str) {
  tab.click("Import work")
  tab.type("Or paste rows", text)
  tab.click("Preview")
}

pub fn preview_rows(tab: BrowserTab, lines: [Text], header: Str = timesheet_header) {
  preview_text(tab, "{header}\n{lines.join("\n")}")
}

pub fn drop_file(tab: BrowserTab, name: Str, media_type: Str, bytes: [u8]) {
  tab.add_file(name, media_type, bytes)
  tab.drop_files(css(".drop-zone"), [name])
}

pub fn download_backup(tab: BrowserTab) -> Text {
  tab.click("Download a backup")
  tab.downloads().last()?.text() else panic("nothing was downloaded")
}

// This gets as far as the question, if there is one.
pub fn offer_backup(tab: BrowserTab, contents: Str) {
  drop_file(tab, "backup.json", "application/json", contents.bytes)
}

pub fn restore_backup(tab: BrowserTab, contents: Str) {
  offer_backup(tab, contents)
  tab.click("Restore")
}

pub fn form_problems(tab: BrowserTab) -> List<Text> { tab.texts(css("form .alert")) }
pub fn table_rows(tab: BrowserTab) -> List<Text> { tab.texts(css("tbody tr")) }

// The rows of a statement's figures.
pub fn summary(tab: BrowserTab) -> List<Text> { tab.texts(css(".summary tbody tr")) }

// What a client's screen says is in hand, under its Burndown tab.
pub fn in_hand(tab: BrowserTab) -> List<Text> {
  tab.click(css("[role=tab]", text: "Burndown"))
  tab.texts(css(".queue h2"))
}

// Each client's name and hours in hand, in order of name.
pub fn saved_hours(tab: BrowserTab) -> List<Text> {
  tab.visit("/")
  (names, hours) = (tab.texts(css(".client h2")), tab.texts(css(".client .left")))
  List.filled_by(names.size, i => "{names[i]} {hours[i]}").sorted()
}

// Each member's name, and whether they're senior.
pub fn saved_team(tab: BrowserTab) -> List<(Text, Bool)> {
  tab.visit("/settings")
  tab.texts(css(".team .name")).map(name => (name, tab.is_checked("{name} is senior")))
}

// A statement's stamp, and the rows of all its tables.
pub fn saved_sheet(tab: BrowserTab, client_id: Str, month: Str) -> List<Text> {
  tab.visit("/clients/{client_id}/statements/{month}")
  tab.texts(css(".stamp, .sheet tbody tr"))
}
