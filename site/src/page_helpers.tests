import json
import test_tabs { BrowserTab, css, open_tab }
import ./rules/helpers

// The columns of the table of streams, in order.
pub type Column =
  | name
  | from
  | to
  | flow
  | flow_uncertainty
  | grade
  | grade_uncertainty
  | balanced_flow
  | balanced_grade
  | phosphate

// The columns of the table of wet readings, in order.
pub type WetColumn =
  | name
  | flow
  | basis
  | solids_percent
  | solids_uncertainty
  | density
  | metered
  | balanced_solids
  | water

// Opens the page on a saved sheet, whose lines are as for `sheet_of`.
pub fn open_sheet(lines: [Str]) -> BrowserTab {
  tab = open_tab("/")
  tab.store(:local, "sheet", json.encode(helpers.sheet_of(lines)))
  tab
}

pub fn import_table(tab: BrowserTab, table: Str) {
  tab.click("Import")
  tab.type("Cells", table)
  tab.click("Use this table")
}

pub fn open_table(table: Str) -> BrowserTab {
  tab = open_tab("/")
  import_table(tab, table)
  tab
}

pub const every_heading =
  "Stream,From,To,Flow t/h,Flow ±,P2O5 %,P2O5 ±,Product,Basis,Solids %,Solids ±,Ore density"

pub fn import_rows(tab: BrowserTab, rows: Str) { import_table(tab, "{every_heading}\n{rows}") }

pub fn open_rows(rows: Str) -> BrowserTab { open_table("{every_heading}\n{rows}") }

// The first stream is row 1.
pub fn cell(row: Int, column: Column) -> Text {
  css(".streams tr[aria-rowindex='{row + 1}'] > :nth-child({Int(column) + 1})")
}

pub fn column_texts(tab: BrowserTab, column: Column) -> List<Text> {
  tab.texts(css(".streams tbody tr[aria-rowindex] > :nth-child({Int(column) + 1})"))
}

pub fn enter(tab: BrowserTab, row: Int, column: Column, text: Str) {
  tab.double_click(cell(row, column))
  tab.type(css(".streams td input"), text)
  tab.press("enter")
}

pub fn wet_cell(row: Int, column: WetColumn) -> Text {
  css(".water tr[aria-rowindex='{row + 1}'] > :nth-child({Int(column) + 1})")
}

pub fn wet_texts(tab: BrowserTab, column: WetColumn) -> List<Text> {
  tab.texts(css(".water tbody tr[aria-rowindex] > :nth-child({Int(column) + 1})"))
}

pub fn enter_wet(tab: BrowserTab, row: Int, column: WetColumn, text: Str) {
  tab.double_click(wet_cell(row, column))
  tab.type(css(".water td input"), text)
  tab.press("enter")
}

// The verdict's title and its detail.
pub fn verdict(tab: BrowserTab) -> List<Text> { tab.texts(css(".verdict :is(h2, p)")) }

pub fn notes(tab: BrowserTab) -> List<Text> { tab.texts(css(".verdict li")) }

// The Distance column of the list of readings.
pub fn distances(tab: BrowserTab) -> List<Text> { tab.texts(css(".readings td:nth-child(4)")) }

// Each headline's figure, and after it its ± or the reason why it's blank. The recovery is first.
pub fn headlines(tab: BrowserTab) -> List<Text> { tab.texts(css(".headlines dd")) }

pub fn recovery(tab: BrowserTab) -> Text { tab.texts(css(".headlines .value"))[0] }

pub fn mass_yield(tab: BrowserTab) -> Text { tab.texts(css(".headlines .value"))[2] }
