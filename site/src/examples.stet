// Plants to start from. Their figures are made up, but typical of a sedimentary phosphate washery.
import ./rules/sheet { Sheet, Typed }

pub table Example | label: Str {
  washery         | "Washing line with a faulty meter"
  flotation       | "Flows deduced from assays"
  conflict        | "Exact readings in conflict"
  wet             | "Wet readings and a water circuit"
}

// Each row is a stream's name, its two ends, and then its flow and grade, each with its
// uncertainty. The washed sand really runs at about 520 t/h.
const washery = [
  ["Run of mine", "Mine", "Scrubber", "1008", "1%", "23.9", "0.3"],
  ["Scrubbed pulp", "Scrubber", "Screen", "", "", "", ""],
  ["Rescrub", "Screen", "Scrubber", "80", "10%", "19.0", "0.8"],
  ["Oversize", "Screen", "Waste dump", "106", "5%", "12.3", "0.6"],
  ["Undersize", "Screen", "Classifier", "881", "2%", "25.6", "0.3"],
  ["Washed sand", "Classifier", "Filter", "588", "2%", "31.3", "0.2"],
  ["Fines", "Classifier", "Deslimer", "375", "3%", "17.3", "0.3"],
  ["Slimes", "Deslimer", "Thickener", "", "", "13.1", "0.3"],
  ["Float feed", "Deslimer", "Flotation", "178", "3%", "22.3", "0.3"],
  ["Float product", "Flotation", "Filter", "", "", "30.9", "0.2"],
  ["Float tails", "Flotation", "Thickener", "", "", "7.5", "0.3"],
  ["Concentrate", "Filter", "Stockpile", "632", "exact", "31.1", "0.15"],
  ["East mud", "Thickener", "East pond", "", "", "", ""],
  ["West mud", "Thickener", "West pond", "", "", "", ""],
]

const flotation = [
  ["Feed", "Conditioner", "Rougher", "240", "2%", "20.0", "0.3"],
  ["Rougher froth", "Rougher", "Tailings dam", "", "", "5.0", "0.2"],
  ["Rougher sinks", "Rougher", "Cleaner", "", "", "26.0", "0.3"],
  ["Cleaner froth", "Cleaner", "Rougher", "", "", "14.0", "0.3"],
  ["Concentrate", "Cleaner", "Stockpile", "", "", "30.0", "0.2"],
]

const conflict = [
  ["Trucked ore", "Weighbridge", "Scrubber", "500", "exact", "24.0", "0.3"],
  ["Scrubbed pulp", "Scrubber", "Cyclones", "", "", "", ""],
  ["Concentrate", "Cyclones", "Train", "340", "exact", "30.5", "0.2"],
  ["Slimes", "Cyclones", "Pond", "145", "exact", "10.4", "0.4"],
]

// These rows go on to a basis, a Solids % with its uncertainty, and a density.
const wet = [
  ["Run of mine", "Mine", "Scrubber", "1090", "1%", "24.0", "0.3", "wet", "92", "0.5", ""],
  ["Wash water", "Tank", "Scrubber", "2430", "2%", "", "", "water", "", "", ""],
  ["Pulp", "Scrubber", "Cyclone", "2850", "2%", "", "", "m3", "28.5", "", ""],
  ["Concentrate", "Cyclone", "Stockpile", "905", "1%", "31.0", "0.2", "wet", "70", "", ""],
  ["Slimes", "Cyclone", "Thickener", "2370", "2%", "12.2", "0.3", "m3", "14.3", "0.5", "2.6"],
  ["Mud", "Thickener", "Pond", "", "", "", "", "", "35", "", ""],
  ["Overflow", "Thickener", "Tank", "1540", "2%", "", "", "water", "", "", ""],
  ["Fresh water", "Dam", "Tank", "570", "1%", "", "", "water", "", "", ""],
  ["Pond return", "Pond", "Tank", "300", "2%", "", "", "water", "", "", ""],
]

pub fn Example.sheet(self) -> Sheet {
  match self {
    :washery => sheet_of("Washing line 2, night shift", washery.map(row => row[..]))
    :flotation => sheet_of("Reverse flotation, one meter", flotation.map(row => row[..]))
    :conflict => sheet_of("Monthly tonnage account", conflict.map(row => row[..]))
    :wet => sheet_of("Scrubbing line with its water", wet.map(row => row[..]))
  }
}

// The smallest plant worth balancing has a feed and two outlets.
pub fn blank_sheet() -> Sheet {
  var blank = Sheet()
  for _ in 0..3 { blank.add(Typed {}) }
  blank
}

// Whether this is an example or the blank sheet, with none of anyone's work in it.
pub fn is_untouched(sheet: Sheet) -> Bool {
  sheet.reads_as(blank_sheet()) or Example.all.any(example => sheet.reads_as(example.sheet()))
}

fn sheet_of(title: Str, rows: [[Str]]) -> Sheet {
  var sheet = Sheet(title: title)
  for row in rows {
    [name, from, to, flow, flow_uncertainty, grade, grade_uncertainty, ..] =
      row else panic("each has seven cells")
    var typed = Typed { name, from, to, flow, flow_uncertainty, grade, grade_uncertainty }
    if row[7..] is [basis, solids_percent, solids_uncertainty, density] {
      typed = Typed { ..typed, basis, solids_percent, solids_uncertainty, density }
    }

    sheet.add(typed, is_product: name == "Concentrate")
  }

  sheet
}
