// The engineer's cases for Whole tons, from the import to what the page shows and exports.
import test_tabs { BrowserTab, css, open_tab }
import ./page_helpers { column_texts, headlines, import_rows, notes, verdict, wet_texts }

with test_tabs

fn open_whole(rows: Str) -> BrowserTab {
  tab = open_tab("/")
  expect not tab.is_checked("Whole tons")
  tab.click("Whole tons")
  import_rows(tab, rows)
  tab
}

fn feed(tab: BrowserTab) -> Text { column_texts(tab, :balanced_flow)[0] }

const washer = """
  Feed,Mine,Washer,1007,1%,24,0.3
  Sand,Washer,Stock,627,1%,31,0.2,yes
  Slimes,Washer,Pond,374,3%,12.3,0.3
  """

const faulty = """
  Feed,Mine,Washer,1012,1%,24,0.3
  Sand,Washer,Stock,630,1%,31,0.2,yes
  Slimes,Washer,Pond,483,3%,12.3,0.3
  """

test "flows are whole in the table, the machines, the flowsheet and the outlets" {
  set_time_limit(120s)
  tab = open_whole(washer)
  expect column_texts(tab, :balanced_flow) == ["−2 1005 ±8", "+1 628 ±6", "+3 377 ±8"]
  expect column_texts(tab, :phosphate) == ["241 ±3", "195 ±3", "46 ±2"]
  expect tab.texts(css(".machines tbody :is(th, td)"))
    == ["Washer", "+6", "1005", "1005", "241", "241"]
  expect tab.texts(css(".flowsheet .caption")).map(it => it.cut(' ').0) == ["1005", "628", "377"]
  expect tab.texts(css(".outlets tbody tr > :nth-child(2)")) == ["628", "377"]
  expect column_texts(tab, :balanced_grade)[0] == "−0.01 23.99 ±0.17"
  expect headlines(tab)[..2] == ["80.8%", "± 0.6"]

  tab.click("Whole tons")
  expect feed(tab) == "−2.3 1004.7 ±7.8"
}

// All that the switch has to leave alone.
fn judgment(tab: BrowserTab) -> List<Text> {
  tab.texts(css(".verdict, .headlines, .readings, .outlets tbody tr > :nth-child(n + 3)"))
    + column_texts(tab, :balanced_grade)
    + column_texts(tab, :flow)
}

test "the verdict, the readings, the grades and the headlines keep their digits" {
  set_time_limit(120s)
  tab = open_whole(faulty)
  expect tab.texts(css(".streams tbody tr > :nth-child(8) b")) == ["1039", "621", "418"]
  expect verdict(tab)[0] == "Slimes flow is suspect"
  expect verdict(tab)[1].contains("the other readings say 381.2 ± 10.8 t/h")
  expect headlines(tab)[..2] == ["78.8%", "± 0.6"]

  while_on = judgment(tab)
  tab.click("Whole tons")
  expect judgment(tab) == while_on
}

test "a balance stays impossible though whole tons are too coarse to show why" {
  set_time_limit(120s)
  rows = "Feed,Mine,Screen,300,0.01\nFines,Screen,Stock,300.3,0.01\nOversize,Screen,Dump"
  tab = open_whole(rows)
  expect column_texts(tab, :balanced_flow) == ["0 300 ±1", "0 300 ±1", "deduced 0 ±1"]
  expect verdict(tab)[0] == "This balance is impossible"
  expect notes(tab) == ["Oversize would have to run backward."]

  import_rows(tab, "{rows}\nSpill,Screen,Floor")
  expect column_texts(tab, :balanced_flow) == ["0 300 ±1", "0 300 ±1", "", ""]
  expect notes(tab)[0] == "The blank streams at Screen would have to carry negative solids."
}

test "wet flows, volumes and water are whole too" {
  set_time_limit(120s)
  tab = open_whole("""
    Feed,Mine,Scrubber,1000,1%,24,0.3,,wet,90
    Wash,Dam,Scrubber,500,2%,,,,water
    Pulp,Scrubber,Stock,950,2%,,,yes,m3,60
    """)
  expect column_texts(tab, :balanced_flow)[2] == "dry 901 ±12"
  expect column_texts(tab, :phosphate)[2].starts_with("216 ±")
  expect wet_texts(tab, :metered).map(cell => cell.cut_text(" ±").0)
    == ["+3 1003", "+5 505", "−21 929"]
  expect wet_texts(tab, :water) == ["102 ±9", "505 ±9", "607 ±11"]
  expect tab.texts(css(".machines tbody :is(th, td)"))
    == ["Scrubber", "−28", "901", "901", "216", "216", "607", "607"]
  expect wet_texts(tab, :balanced_solids)[2] == "−0.27 59.73 ±0.59"
  expect headlines(tab)[8..] == ["0.56", "± 0.01 m³/t"]
}

test "a small uncertainty doesn't read as none" {
  set_time_limit(120s)
  tab = open_whole("""
    Feed,Mine,Screen,300,0.2
    Fines,Screen,Stock,180,0.2,,,yes
    Oversize,Screen,Dump
    """)
  expect column_texts(tab, :balanced_flow) == ["0 300 ±1", "0 180 ±1", "deduced 120 ±1"]
  expect column_texts(tab, :flow_uncertainty) == ["0.2", "0.2", ""]
  expect headlines(tab)[4..6] == ["60.0%", "± 0.1"]
}

test "a small plant's streams are drawn as wide as ever" {
  set_time_limit(120s)
  tab = open_whole("Feed,Mine,Screen,1.4\nFines,Screen,Stock,1\nOversize,Screen,Dump")
  expect tab.texts(css(".flowsheet .caption")) == ["1", "1", "0"]
  oversize = css(".flowsheet .band:last-of-type")
  width = tab.attribute(oversize, "stroke-width")
  tab.click("Whole tons")
  expect width is not none and tab.attribute(oversize, "stroke-width") == width
}

test "Export has whole tons, but doesn't record the choice" {
  set_time_limit(120s)
  tab = open_whole(washer)
  tab.click("Export")
  tab.click("Whole tons")
  tab.click("Export")
  [whole, usual] = tab.downloads().map(file => file.text())[..] else panic("there are two files")
  expect whole.lines()[0] == usual.lines()[0]
  expect whole.lines()[1] == "Feed,Mine,Washer,1007,1%,24,0.3,,,1005,8,23.99,0.17,241,3,,,,,,,,,,"

  import_rows(tab, faulty)
  page_helpers.import_table(tab, whole)
  expect not tab.is_checked("Whole tons") and feed(tab) == "−2.3 1004.7 ±7.8"
}

test "the choice outlasts a reload, Import, Undo and New" {
  set_time_limit(120s)
  tab = open_whole(washer)
  tab.reload()
  expect tab.is_checked("Whole tons") and feed(tab) == "−2 1005 ±8"

  import_rows(tab, faulty)
  tab.click("Undo")
  expect tab.is_checked("Whole tons") and feed(tab) == "−2 1005 ±8"

  tab.click("New")
  tab.click("Blank sheet")
  expect tab.is_checked("Whole tons")

  tab.click("Whole tons")
  tab.click("Undo")
  expect not tab.is_checked("Whole tons") and feed(tab) == "−2.3 1004.7 ±7.8"
}

test "a browser's tabs share the choice, and another browser doesn't" {
  set_time_limit(120s)
  first = open_whole(washer)
  expect not open_tab("/", browser: "other").is_checked("Whole tons")
  second = open_tab("/")
  expect second.is_checked("Whole tons")

  second.click("Whole tons")
  expect not first.is_checked("Whole tons") and feed(first) == "−2.3 1004.7 ±7.8"
  expect first.is_enabled("Undo")
}

const why_decimals = ".streams header [role=status]"

test "decimals that an exact flow keeps are explained beside the checkbox, and in print" {
  set_time_limit(120s)
  tab = open_whole("Feed,Mine,Screen,300.4,exact\nFines,Screen,Stock,180,2\nOversize,Screen,Dump")
  reason = "Feed flow is exact and isn't a whole number. All flows keep their decimals, so that it doesn't move and the machines still add up."
  expect column_texts(tab, :balanced_flow)
    == ["exact 300.4", "0.0 180.0 ±2.0", "deduced 120.4 ±2.0"]
  expect tab.is_checked("Whole tons") and tab.texts(css(why_decimals)) == [reason]

  tab.set_printing(true)
  expect tab.is_visible(reason)
  tab.set_printing(false)

  tab.click("Whole tons")
  expect tab.texts(css(why_decimals)).join("") == ""
  tab.click("Whole tons")
  page_helpers.enter(tab, 1, :flow, "300")
  expect feed(tab) == "exact 300" and tab.texts(css(why_decimals)).join("") == ""
}
