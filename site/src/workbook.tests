import json
import random
import test_tabs { BrowserTab, css, open_tab }
import ./page_helpers { column_texts, enter, verdict }
import ./rules/helpers

with test_tabs

fn has_notice(tab: BrowserTab) -> Bool {
  tab.is_visible("Your saved sheet couldn't be read, so an example took its place.")
}

test "a saved sheet that's cut off has a notice and a download, until the notice is dismissed" {
  tab = open_tab("/")
  expect not has_notice(tab)
  cut_off = "{json.encode(helpers.sheet_of(["A | | M | 300", "B | M | | 310"])).first_bytes(60)}"
  tab.store(:local, "sheet", cut_off)
  tab.reload()
  expect verdict(tab)[0] == "Washed sand flow is suspect" and has_notice(tab)

  enter(tab, 1, :flow, "1000")
  tab.reload()
  expect column_texts(tab, :flow)[0] == "1000" and has_notice(tab)
  tab.click("Download the damaged text")
  expect tab.downloads()[0].body == cut_off.bytes

  tab.click("Dismiss")
  expect not has_notice(tab)
  tab.reload()
  expect column_texts(tab, :flow)[0] == "1000" and not has_notice(tab)
}

// Presses each of the notice's downloads.
fn offered_texts(tab: BrowserTab) -> List<Text> {
  before = tab.downloads().size
  for label in tab.texts(css(".damaged button")) {
    if label != "Dismiss" { tab.click(label) }
  }

  // A browser begins only so many downloads a second.
  test_tabs.wait(2s)
  tab.downloads()[before..].map(file => "{file.body.utf8() else panic("it was saved as text")}")
}

const damaged_texts: List<Text> = [
  "",
  "[1]",
  "\u{feff} \{\"title\":\"Débourbeur\r\n",
  `{"streams":[{"id":1,"typed":{"flow":"lots"}}]}`,
  `{"streams":[{"id":1,"typed":{}},{"id":1,"typed":{}}]}`,
]

test "whatever two tabs do, each offers every damaged text since the notice was last dismissed" {
  set_time_limit(300s)
  var rng = random.new(u64(each(0..6))), owed = Set<Text>()
  tabs = [open_tab("/"), open_tab("/")]
  for step in 0..12 {
    tab = tabs[rng.below(2)]
    match rng.below(7) {
      0 | 1 => {
        text = damaged_texts[rng.below(damaged_texts.size)]
        tab.store(:local, "sheet", text)
        owed.add(text)
      }
      2 => enter(tab, 1, :flow, "{1000 + step}")
      3 => {
        tab.click("New")
        tab.click("Blank sheet")
      }
      4 if tab.is_enabled("Undo") => tab.click("Undo")
      5 if has_notice(tab) => {
        tab.click("Dismiss")
        owed = Set()
      }
      else => tab.reload()
    }

    expect tabs.all(it => has_notice(it) != owed.is_empty())
    expect offered_texts(tabs[step % 2]).sorted() == owed.map(text => text).sorted()
  }
}

test "a notice that's dismissed before any edit comes back neither at a reload nor after an edit" {
  tab = open_tab("/")
  tab.store(:local, "sheet", "lost")
  tab.reload()
  tab.click("Dismiss")
  if each(false, true) { enter(tab, 1, :flow, "1000") }
  tab.reload()
  expect not has_notice(tab)
}

test "with no room for a copy, an edit doesn't cost the damaged text, nor Dismiss the edit" {
  tab = open_tab("/")
  tab.set_storage_full(true)
  tab.store(:local, "sheet", "lost")
  enter(tab, 1, :flow, "1000")
  expect tab.stored(:local, "sheet") == "lost" and tab.stored(:local, "sheet.unread") is none
  expect offered_texts(tab) == ["lost"]

  tab.set_storage_full(false)
  tab.click(css(".damaged button", text: "Dismiss"))
  expect column_texts(tab, :flow)[0] == "1000" and not has_notice(tab)
}
