// Helpers for the page tests.
import json
import test_tabs { BrowserTab, css, open_blank_tab, open_tab, role }
import ./rules/changes
import ./rules/helpers { ample_time }
import ./rules/lab { Lab }

// Opens the page on a lab whose plan has just been accepted.
pub fn open_lab(lab: Lab, time_zone: Str = "UTC") -> BrowserTab {
  var accepted = copy lab
  changes.accept(edit accepted, ample_time)
  tab = open_blank_tab()
  tab.set_time_zone(time_zone)
  tab.store(:local, "lab", json.encode(accepted))
  tab.visit("/")
  tab
}

pub fn choose_file(tab: BrowserTab, text: Str) {
  tab.add_file("lab.json", "application/json", text.bytes)
  tab.type(css("input[type=file]"), "lab.json")
}

// Saves the lab to a file, and returns the file's text.
pub fn save_to_file(tab: BrowserTab) -> Text {
  earlier = tab.downloads().size
  tab.click("More")
  tab.click("Save to a file")
  tab.downloads()[earlier].text()
}

// Opens a saved file in another browser, which has its own storage.
pub fn open_as_colleague(text: Str) -> BrowserTab {
  colleague = open_tab("/", browser: "colleague")
  choose_file(colleague, text)
  colleague.click("Replace")
  colleague
}

// Types each entry in the open form's field of that name, and saves the form.
pub fn save_form(tab: BrowserTab, entries: [(Str, Str)]) {
  for (field, entry) in entries { tab.type(role(:field, field), entry) }
  tab.click("Save")
}

pub fn set_allowance(tab: BrowserTab, hours: Int) {
  tab.click("Edit allowance")
  tab.type("Allowance", "{hours}")
  tab.click("Save")
}

pub fn paste(tab: BrowserTab, rows: Str) {
  tab.click("Timings")
  tab.click("Paste timings")
  tab.paste("Rows", rows)
  tab.click("Add them")
}

// The newest timing is in row 1.
pub fn correct_timing(tab: BrowserTab, row: Int, entries: [(Str, Str)]) {
  tab.click("Timings")
  tab.click(css("tbody tr:nth-child({row}) [data-tip=Edit]"))
  save_form(tab, entries)
}

pub fn start_merge(tab: BrowserTab, name: Str) {
  tab.click("Molecules")
  tab.click("Merge {name}")
}

pub fn merge_into_only_choice(tab: BrowserTab, name: Str) {
  start_merge(tab, name)
  tab.click("Merge")
  expect tab.count(css("dialog")) == 0 and not column_of(tab, 1).has(name)
}

// Submits a job, such as "water by High", as it's offered.
pub fn submit(tab: BrowserTab, job: Str) {
  tab.click("Jobs")
  tab.click("Mark submitted: {job}")
  tab.click("Save")
}

// Searches the first table on the screen, and returns the names of the molecules that it finds.
pub fn search(tab: BrowserTab, typed: Str) -> List<Text> {
  panel = if tab.count(css(".running-jobs")) > 0 { ".running-jobs" } else { ".panel" }
  tab.type(css("{panel} input[type=search]"), typed)
  tab.texts(css("{panel} tbody tr > :first-child b")).sorted()
}

// The figures under the allowance's bar, as they're shown. A "?" is the mark of an uncertain one.
pub data Shares {
  spent: Text = "0 h",
  running: Text = "0 h",
  planned: Text = "0 h",
  uncertain: Text = "0 h",
  free: Text = "0 h",
  reserve: Text = "0 h",
}

pub fn all_shares(tab: BrowserTab) -> Shares {
  [spent, running, planned, uncertain, free, reserve] =
    tab.texts(css(".shares dd")) else panic("the bar has six figures")
  Shares { spent, running, planned, uncertain, free, reserve }
}

// The same, where no job should be running.
pub fn shares(tab: BrowserTab) -> Shares {
  shown = all_shares(tab)
  expect shown.running == "0 h"
  shown
}

// The method of each comparison that isn't dropped.
pub fn chosen(tab: BrowserTab) -> List<Text> { tab.texts(css(".rung.chosen .method-name")) }

// The text of each cell in a table's column, where the first is number 1.
pub fn column_of(tab: BrowserTab, number: Int) -> List<Text> {
  tab.texts(css("tbody tr > :nth-child({number})"))
}

// Each running job's molecule, method, cores, time limit, core-hours and comparisons.
pub fn running_shown(tab: BrowserTab) -> List<Text> {
  cells = tab.texts(css(".running-jobs tbody tr > :not(:last-child)"))
  List.filled_by(cells.size / 6, row => cells[row * 6..row * 6 + 6].join(", "))
}

pub fn changes_shown(tab: BrowserTab) -> List<Text> { tab.texts(css(".change-bar li")) }
