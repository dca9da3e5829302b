import json
import test_tabs { BrowserTab, css, open_tab }
import ./page_helpers { column_texts, enter, verdict }
import ./rules/helpers

with test_tabs

fn has_notice(tab: BrowserTab) -> Bool {
  tab.is_visible("Your saved sheet couldn't be read, so an example took its place.")
}

test "a saved sheet that's cut off has a notice and a download, until the notice is dismissed" {
  tab = open_tab("/")
  expect not has_notice(tab)
  cut_off = "{json.encode(helpers.sheet_of(["A | | M | 300", "B | M | | 310"])).first_bytes(60)}"
  tab.store(:local, "sheet", cut_off)
  tab.reload()
  expect verdict(tab)[0] == "Washed sand flow is suspect" and has_notice(tab)

  enter(tab, 1, :flow, "1000")
  tab.reload()
  expect column_texts(tab, :flow)[0] == "1000" and has_notice(tab)
  tab.click("Download the damaged text")
  expect tab.downloads()[0].body == cut_off.bytes

  tab.click("Dismiss")
  expect not has_notice(tab)
  tab.reload()
  expect column_texts(tab, :flow)[0] == "1000" and not has_notice(tab)
}
