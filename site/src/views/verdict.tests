import test_tabs { BrowserTab, css, open_tab }
import ../page_helpers {
  column_texts, enter, import_table, mass_yield, notes, open_sheet, open_table, recovery, verdict,
}

with test_tabs

// Four meters in a row, which should all read the same.
fn open_chain(third: Str = "320 | 2", fourth: Str = "301 | 2") -> BrowserTab {
  open_sheet([
    "A | | M | 300 | 2",
    "B | M | N | 302 | 2",
    "C | N | O | {third}",
    "D | O | | {fourth}",
  ])
}

test "the first visit points at the meter that was made faulty" {
  tab = open_tab("/")
  expect verdict(tab)[0] == "Washed sand flow is suspect"
  expect notes(tab) == ["The readings don't determine the flow of East mud and West mud."]
  tab.click("Set it aside")
  expect verdict(tab)[0] == "The readings agree"
}

test "a suspect is named and marked, and can be set aside and brought back" {
  tab = open_chain()
  expect verdict(tab) == [
    "C flow is suspect",
    "It reads 320 t/h, where the other readings say 301.0 ± 1.2 t/h. Without it, they agree.",
  ]
  expect tab.texts(css(".streams mark")) == ["320"]

  // The misfit left is 0.5 on two cross-checks, whose chance is e to the -0.25.
  tab.click("Set it aside")
  expect verdict(tab)[1].ends_with("at least this large 78% of the time.")
  expect tab.texts(css(".streams s")) == ["320"] and tab.count(css(".streams mark")) == 0
  expect column_texts(tab, :balanced_flow)[2] == "deduced 301.0 ±1.2"

  tab.click("Bring back C flow")
  expect verdict(tab)[0] == "C flow is suspect" and notes(tab) == []
}

test "a reading that's set aside and then corrected counts again" {
  tab = open_chain()
  tab.click("Set it aside")
  enter(tab, 3, :flow, "305")
  expect notes(tab) == [] and column_texts(tab, :balanced_flow)[2] == "−3.0 302.0 ±1.0"
}

test "a second fault is foretold, and a double click sets aside only the first" {
  tab = open_chain(third: "360 | 2", fourth: "280 | 2")
  expect verdict(tab)[1].ends_with("there may be a second fault.")
  tab.double_click("Set it aside")
  expect verdict(tab)[0] == "D flow is suspect"
  expect notes(tab) == ["C flow is set aside. Bring it back"]
}

test "an exact suspect is named, but can't be set aside" {
  tab = open_chain(third: "320 | exact")
  expect verdict(tab)[0] == "C flow is suspect" and not tab.is_visible("Set it aside")
}

test "readings that can't be told apart are all named" {
  tab = open_sheet(["A | | M | 300 | 2", "B | M | | 200 | 2", "C | M | | 70 | 2"])
  expect verdict(tab)[0] == "One of 3 readings is suspect"
  expect verdict(tab)[1].starts_with("A flow, B flow and C flow would each explain")
}

test "a conflict is reported with its gap, and no adjusted figure is shown until it's mended" {
  tab = open_chain(third: "320 | exact", fourth: "319.975 | exact")
  expect verdict(tab) == [
    "The exact readings conflict",
    "C flow and D flow leave 0.025 t/h of solids unaccounted for at O. Correct one of them, or give it an uncertainty.",
  ]
  expect tab.texts(css(".streams mark")) == ["320", "319.975"]
  expect column_texts(tab, :balanced_flow) == ["", "", "", ""]

  enter(tab, 4, :flow_uncertainty, "1%")
  expect column_texts(tab, :balanced_flow)[2] == "exact 320.000"
}

fn scatter_note(stream: Str) -> Text {
  "{stream} would have to run backward. But scatter alone may explain it, and measuring its flow well would settle it."
}

test "an impossible balance isn't passed off as a good one" {
  tab = open_sheet(["A | | M | 300", "B | M | | 320", "C | M |", "D | M | m"])
  expect verdict(tab)[0] == "This balance is impossible"
  expect notes(tab) == [scatter_note("C"), "Left out until From and To differ: D."]
}

fn open_washery(sand: Int, pulp: Int = 1005) -> BrowserTab {
  open_table("""
    Feed,Mine,Scrubber,1000,1%,24,0.3
    Pulp,Scrubber,Screen,{pulp},1%,24.1,0.3
    Oversize,Screen,Dump
    Undersize,Screen,Cyclone
    Sand,Cyclone,Stock,{sand},1%,31,0.2,yes
    Slimes,Cyclone,Pond
    """)
}

const washery_blanks = "The readings don't determine the flow of Oversize, Undersize and Slimes."

const washery_shortfall =
  "The blank streams at Screen and Cyclone would have to carry negative P₂O₅."

test "more phosphate can't leave than enters, though blank streams lie between" {
  tab = open_washery(sand: 900)
  expect verdict(tab)[0] == "This balance is impossible"
  expect notes(tab) == [washery_shortfall, washery_blanks]
  expect recovery(tab) == "115.7%"
  expect [2, 3, 5].all(row => column_texts(tab, :balanced_flow)[row] == "")
}

test "blank streams that have something to carry aren't short" {
  tab = open_washery(sand: 630)
  expect verdict(tab)[0] == "The readings agree" and recovery(tab) == "81.0%"
  expect notes(tab) == [washery_blanks]
}

test "a suspect comes before a shortfall, which is noted under it" {
  tab = open_washery(sand: 900, pulp: 1100)
  expect verdict(tab)[0] == "One of 2 readings is suspect"
  expect notes(tab) == [washery_shortfall, washery_blanks]
}

fn open_with_reclaim(sand: Int) -> BrowserTab {
  open_table("""
    Feed,Mine,Screen,100,exact
    Oversize,Screen,Dump
    Undersize,Screen,Cyclone
    Sand,Cyclone,Filter,{sand},exact
    Slimes,Cyclone,Pond
    Reclaim,Pile,Filter,200,exact
    Cake,Filter,Stock,,,,,yes
    Filtrate,Filter,Pond
    """)
}

const reclaim_blanks =
  "The readings don't determine the flow of Oversize, Undersize, Slimes, Cake and Filtrate."

test "part of a plant can be short while the whole has enough" {
  tab = open_with_reclaim(sand: 150)
  expect verdict(tab)[0] == "This balance is impossible"
  expect notes(tab) == [
    "The blank streams at Screen and Cyclone would have to carry negative solids.",
    reclaim_blanks,
  ]
}

test "blanks that come to exactly zero are possible" {
  tab = open_with_reclaim(sand: 100)
  expect verdict(tab)[0] == "Nothing is cross-checked" and notes(tab) == [reclaim_blanks]
}

test "assays alone can't give a share below 0% or above 100%" {
  tab = open_table("""
    Feed,Mine,Cell,,,32,0.3
    Concentrate,Cell,Stock,,,30,0.2,yes
    Tails,Cell,Pond,,,5,0.2
    """)
  expect verdict(tab)[0] == "This balance is impossible" and mass_yield(tab) == "108.0%"
  expect notes(tab) == [
    "The recovery is above 100%.",
    "The mass yield is above 100%.",
    "The share of P₂O₅ in Concentrate is above 100%.",
    "The share of P₂O₅ in Tails is below 0%.",
    "The readings don't determine the flow of Feed, Concentrate and Tails.",
  ]
  expect column_texts(tab, :balanced_flow) == ["", "", ""]
}

test "grades that can't give a split say which flows to measure" {
  tab = open_sheet([
    "Feed | | L | 1000 | 3% | 24.7",
    "A | L | M | | | 26.5",
    "B | M | | | | 25.4",
    "C | M | | | | 25.9 | 0.3",
  ])
  expect verdict(tab)[1].starts_with("The grades are too alike to fix the flows of B and C.")
}

test "a sheet with no machine, or no reading to spare, says so" {
  expect verdict(open_sheet([]))[0] == "There's no machine to balance yet"
  expect verdict(open_sheet(["A | | M | 300", "B | M |"]))[0] == "Nothing is cross-checked"
}

test "exact grades that stop an unmetered branch are reported, and a shut valve isn't" {
  tab = open_sheet(["A | | M | | | 20 | exact", "B | M | | | | 25 | exact", "C | M | | 0 | exact"])
  expect notes(tab) == ["The exact readings only hold if nothing flows in A and B."]
}

fn expect_oversize_aside(tab: BrowserTab) {
  expect verdict(tab)[0] == "The readings agree" and recovery(tab) == "95.0%"
  expect tab.texts(css(".streams s")) == ["0"]
  expect column_texts(tab, :balanced_flow)[2] == "deduced 99.6 ±12.4"
}

test "a dead meter isn't exact, and stays set aside through a reload, an export and an import" {
  set_time_limit(120s)
  tab = open_table("""
    Feed,Mine,Screen,1000,1%,24,0.3
    Undersize,Screen,Stock,900,1%,25.3,0.3,yes
    Oversize,Screen,Dump,0,5%,12,0.5
    """)
  expect verdict(tab)[0] == "Oversize flow is suspect"
  expect column_texts(tab, :balanced_flow)[2] == "held 0.0"
  expect tab.is_visible("Set aside Oversize flow")

  tab.click("Set it aside")
  expect_oversize_aside(tab)
  tab.reload()
  expect_oversize_aside(tab)

  tab.click("Export")
  exported = tab.downloads()[0].text()
  tab.click("New")
  tab.click("Blank sheet")
  import_table(tab, exported)
  expect_oversize_aside(tab)

  tab.click("Bring back Oversize flow")
  expect recovery(tab) == "100.0%"
}

fn open_screen(oversize: Str) -> BrowserTab {
  open_table("""
    Feed,Mine,Screen,1000,exact
    Undersize,Screen,Stock,900,exact,,,yes
    Oversize,Screen,Dump,{oversize}
    """)
}

fn offers(tab: BrowserTab) -> List<Text> { tab.texts(css(":is(.verdict, .readings) button")) }

test "a conflict with a meter that reads 0 says so, and offers to set just that one aside" {
  tab = open_screen(oversize: "0")
  expect verdict(tab) == [
    "The readings conflict",
    "Feed flow, Undersize flow and Oversize flow leave 100 t/h of solids unaccounted for at Screen. Oversize flow reads 0. If that's a dead meter, set it aside. Otherwise correct one of the readings.",
  ]
  expect offers(tab) == ["Set it aside"]

  tab.click("Set it aside")
  expect column_texts(tab, :balanced_flow)[2] == "deduced 100.0 ±0.0"
  expect mass_yield(tab) == "90.0%"
}

test "a 0 that's marked exact conflicts as any exact reading does" {
  tab = open_screen(oversize: "0,exact")
  expect verdict(tab)[0] == "The exact readings conflict" and offers(tab) == []
}

test "either of two meters that read 0 can be set aside" {
  tab = open_sheet(["A | | M | 300 | exact", "B | M | | 0", "C | M | | 0 | 2%"])
  expect verdict(tab)[1].contains("B flow and C flow each read 0.")
  expect offers(tab) == ["Set aside B flow", "Set aside C flow"]
  tab.click("Set aside C flow")
  expect column_texts(tab, :balanced_flow) == ["exact 300.0", "held 0.0", "deduced 300.0 ±0.0"]
}

test "a stream that a dead meter stops isn't blamed on exact readings" {
  tab = open_sheet(["A | | M | 0", "B | M |", "C | | N | 0 | exact", "D | N |"])
  expect notes(tab) == [
    "The exact readings only hold if nothing flows in D.",
    "The readings only hold if nothing flows in B.",
  ]
}

test "a stream into a loop with no way out is blamed on the routes, and not on exact readings" {
  tab = open_sheet(["A | | M | 100", "B | M | N | 130", "C | N | M"])
  expect notes(tab) == ["The routes only balance if nothing flows in A. A stream may be missing."]
}

test "exact readings that add up aren't said to be unchecked" {
  tab = open_sheet(["A | | M | 100 | exact", "B | M | | 60 | exact", "C | M | | 40 | exact"])
  expect verdict(tab) == ["The readings agree", "Every machine balances, with no adjustment."]
}

test "a product grade of 155% is impossible, though no one stream shows it" {
  tab = open_sheet(["F | | M | 100 | 1 | 20", "A* | M |", "B* | M |", "T | M | | 90 | 1 | 5"])
  expect tab.texts(css(".headlines .value"))[1] == "155.00%"
  expect verdict(tab)[0] == "This balance is impossible"
  expect notes(tab)[0] == "The product grade is above 100%."
}

test "a feed that's richer than all of its unmetered outlets isn't said to agree" {
  tab = open_table("""
    Feed,Mine,Scrubber,1000,1%,32,0.3
    Pulp,Scrubber,Cell,1005,1%,32.1,0.3
    Concentrate,Cell,Stock,,,30,0.2,yes
    Middlings,Cell,Pond,,,10,0.2
    Tails,Cell,Pond,,,5,0.2
    """)
  expect verdict(tab)[0] == "This balance is impossible"
  expect notes(tab) == [
    "The blank streams at Cell can't carry both the solids and the P₂O₅ at any likely grades.",
    "The readings don't determine the flow of Concentrate, Middlings and Tails.",
  ]
}

fn open_splitter(feed_grade: Str) -> BrowserTab {
  open_table("""
    Feed,Mine,Box,1000,1%,{feed_grade}
    A,Box,Line A,,,24,0.15
    B,Box,Line B,,,24.1,0.15
    C,Box,Line C,,,23.9,0.15
    """)
}

const splitter_blanks = "The readings don't determine the flow of A, B and C."

fn blend_note(machine: Str) -> Text {
  "The blank streams at {machine} can't carry both the solids and the P₂O₅ at any likely grades."
}

test "scatter in a metered feed's assay doesn't make a splitter impossible" {
  tab = open_splitter(each("24.7,0.5", "25.2,0.5"))
  expect verdict(tab)[0] == "Nothing is cross-checked" and notes(tab) == [splitter_blanks]
  expect column_texts(tab, :balanced_flow) == ["0.0 1000.0 ±10.0", "", "", ""]
}

test "a splitter is impossible if its feed's assay is too far off, or is exact" {
  tab = open_splitter(each("25.7,0.5", "24.7,exact"))
  expect verdict(tab)[0] == "This balance is impossible"
  expect notes(tab) == [blend_note("Box"), splitter_blanks]
}

fn open_washer(meters: Str) -> BrowserTab {
  open_table("""
    Feed,Mine,Washer,1000,{meters},23.4,0.3
    Sand,Washer,Stock,500,{meters},31,0.2,yes
    Oversize,Washer,Dump,,,12,0.5
    Slimes,Washer,Pond,,,13,0.3
    Tails,Washer,Dam,,,7.5,0.3
    """)
}

const washer_blanks = "The readings don't determine the flow of Oversize, Slimes and Tails."

test "a blend allows for scatter in the meters unless they're exact, and no figure moves for it" {
  rough = open_washer(meters: "5%")
  expect verdict(rough)[0] == "Nothing is cross-checked"
  expect notes(rough) == [washer_blanks] and recovery(rough) == "66.2%"

  exact = open_washer(meters: "exact")
  expect verdict(exact)[0] == "This balance is impossible"
  expect notes(exact) == [blend_note("Washer"), washer_blanks] and recovery(exact) == "66.2%"
}

test "a stream's flow and its grade may both be two deviations off at once" {
  // 980 t/h at 22.8%, less 510 at 31.4%, leaves 470 at 13.47%, which Slimes could carry.
  tab = open_washer(meters: "1%")
  expect verdict(tab)[0] == "Nothing is cross-checked" and notes(tab) == [washer_blanks]
}

fn open_close_grades(sand_flow: Int, slimes_grade: Int) -> BrowserTab {
  open_table("""
    Feed,Mine,Washer,1000,2%,24,0.3
    Sand,Washer,Stock,{sand_flow},2%,31,0.2,yes
    Oversize,Washer,Dump,,,12,0.5
    Slimes,Washer,Pond,,,{slimes_grade},0.3
    """)
}

test "a stream that runs backward within its scatter is still impossible, but its note says so" {
  tab = open_close_grades(sand_flow: 580, slimes_grade: 13)
  expect verdict(tab)[0] == "This balance is impossible" and recovery(tab) == "74.9%"
  expect column_texts(tab, :balanced_flow)[2] == "deduced -560.0 ±600.2"
  expect notes(tab) == [scatter_note("Oversize")]
}

test "a stream that runs backward beyond its scatter gets no such excuse" {
  tab = open_close_grades(sand_flow: 300, slimes_grade: 18)
  expect verdict(tab)[0] == "This balance is impossible"
  expect column_texts(tab, :balanced_flow)[2] == "deduced -350.0 ±82.3"
  expect notes(tab) == ["Oversize would have to run backward."]
}
