// The table that the engineer fills in. It holds only what was typed, and never a result.
import fields { Fields }
import json { Json }
import ./entry { Amount, Basis, FlowText, FlowUncertaintyText, GradeText, GradeUncertaintyText }

// The work of testing every reading grows with the fourth power of this.
pub const max_streams = 100

// The three kinds of reading. `word` names one on the page, as in "Pulp solids", and in an export.
// `usual_uncertainty` stands in when a reading has been typed and its uncertainty hasn't.
pub table Quantity | word: Str | usual_uncertainty: Str {
  flow             | "flow"    | "5%"
  grade            | "grade"   | "0.5"
  solids_percent   | "solids"  | "1"
}

pub fn Quantity.read(self, text: Str) -> Amount? {
  if self == :flow { entry.read_amount(text) } else { entry.read_percent(text) }
}

// Names one reading, which is one instrument or one assay.
pub data Instrument { stream: Int, quantity: Quantity }
pub Instrument is Fields

// The cells of one row.
pub data Typed {
  name: Text = "",
  from: Text = "",
  to: Text = "",
  flow: FlowText = "",
  flow_uncertainty: FlowUncertaintyText = "",
  grade: GradeText = "",
  grade_uncertainty: GradeUncertaintyText = "",
  basis: entry.BasisText = "",
  solids_percent: entry.SolidsText = "",
  solids_uncertainty: entry.SolidsUncertaintyText = "",
  density: entry.DensityText = "",
}

pub Typed is Fields

// The two cells that a reading is typed in.
pub data Cells { value: Str, uncertainty: Str }

pub fn Typed.cells(self, quantity: Quantity) -> Cells {
  match quantity {
    :flow => Cells { value: @flow, uncertainty: @flow_uncertainty }
    :grade => Cells { value: @grade, uncertainty: @grade_uncertainty }
    :solids_percent => Cells { value: @solids_percent, uncertainty: @solids_uncertainty }
  }
}

fn Typed.has_same_reading(self, other: Typed, quantity: Quantity) -> Bool {
  @cells(quantity) == other.cells(quantity) and (quantity != :flow or @basis == other.basis)
}

pub fn Typed.flow_basis(self) -> Basis {
  entry.read_basis(@basis) else panic("the cell takes only a basis")
}

pub fn Typed.has_wet_cell(self) -> Bool {
  not (@basis.is_blank()
    and @solids_percent.is_blank()
    and @solids_uncertainty.is_blank()
    and @density.is_blank())
}

// Makes the same changes here that turned `before` into `after`. Another tab may have changed the
// row's other cells while one was being edited, and those changes are kept.
pub fn Typed.edited(self, before: Typed, after: Typed) -> Typed {
  claim if self == before { result == after }
  claim if before == after { result == self }

  Typed {
    name: newest(@name, before.name, after.name),
    from: newest(@from, before.from, after.from),
    to: newest(@to, before.to, after.to),
    flow: newest(@flow, before.flow, after.flow),
    flow_uncertainty: newest(@flow_uncertainty, before.flow_uncertainty, after.flow_uncertainty),
    grade: newest(@grade, before.grade, after.grade),
    grade_uncertainty: newest(
      @grade_uncertainty, before.grade_uncertainty, after.grade_uncertainty,
    ),
    basis: newest(@basis, before.basis, after.basis),
    solids_percent: newest(@solids_percent, before.solids_percent, after.solids_percent),
    solids_uncertainty: newest(
      @solids_uncertainty, before.solids_uncertainty, after.solids_uncertainty,
    ),
    density: newest(@density, before.density, after.density),
  }
}

fn newest(now: Str, before: Str, after: Str) -> Text {
  if after == before { now } else { after }
}

// A reading that's set aside stays in its cell, but the balance goes without it.
pub data Stream {
  key id: Int,
  typed: Typed,
  is_product: Bool = false,
  is_flow_aside: Bool = false,
  is_grade_aside: Bool = false,
  is_solids_aside: Bool = false,
}

pub fn Stream.label(self) -> Text {
  if @typed.name.is_blank() { "Stream {@id}" } else { @typed.name.trim() }
}

pub fn Stream.is_aside(self, quantity: Quantity) -> Bool {
  match quantity {
    :flow => @is_flow_aside
    :grade => @is_grade_aside
    :solids_percent => @is_solids_aside
  }
}

fn Stream.set_aside(edit self, quantity: Quantity, is_aside: Bool) {
  match quantity {
    :flow => @is_flow_aside = is_aside
    :grade => @is_grade_aside = is_aside
    :solids_percent => @is_solids_aside = is_aside
  }
}

pub type Sheet {
  pub title: Text = "",
  pub readonly streams: List<Stream> = [],
  // A sheet has a higher one than the sheet that it replaced. Edits don't change it.
  pub edition: Int = 0,
}
  claim @streams.size <= max_streams
  // The ids rise down the table, so no two streams share one.
  // allow(slow-guard): the claim above keeps the list short.
  claim every later in 0..@streams.size {
    every earlier in 0..later { @streams[earlier].id < @streams[later].id }
  }

pub Sheet is Json

pub fn Sheet.new(title: Str = "") -> Sheet { Sheet { title } }

pub fn Sheet.reads_as(self, other: Sheet) -> Bool {
  @title == other.title and @streams == other.streams
}

pub fn Sheet.is_full(self) -> Bool { @streams.size >= max_streams }

pub fn Sheet.stream(self, id: Int) -> Stream? { @streams.first_where(stream => stream.id == id) }

pub fn Sheet.label_of(self, id: Int) -> Text { @stream(id)?.label() else "A removed stream" }

pub fn Sheet.name_of(self, instrument: Instrument) -> Text {
  "{@label_of(instrument.stream)} {instrument.quantity.word}"
}

// A reading as it was typed, but for any spaces around it or percent sign after it.
pub fn Sheet.typed_text(self, instrument: Instrument) -> Text {
  typed = @stream(instrument.stream)?.typed else return ""
  typed.cells(instrument.quantity).value.replace("%", "").trim()
}

// A reading's unit, as it's written after a number.
pub fn Sheet.unit_of(self, instrument: Instrument) -> Text {
  if instrument.quantity != :flow { return "%" }
  typed = @stream(instrument.stream)?.typed else return ""
  " {typed.flow_basis().unit}"
}

// Adds a stream at the bottom, unless the sheet is full.
pub fn Sheet.add(edit self, typed: Typed, is_product: Bool = false) {
  claim @streams.size == min(old @streams.size + 1, max_streams)
  claim every i, stream in old @streams { @streams[i] == stream }
  claim if not old @is_full() { @streams[@streams.size - 1].typed == typed }

  if @is_full() { return }
  id = (@streams.last()?.id else 0) + 1
  @streams.push(Stream { id, typed, is_product })
}

pub fn Sheet.remove(edit self, id: Int) {
  claim every stream in @streams { stream.id != id }
  claim every stream in old @streams { stream.id == id or @streams.has(stream) }

  at = @streams.find_where(stream => stream.id == id) else return
  _ = @streams.remove(at)
}

// A reading that's retyped, or given another uncertainty or basis, is a new one, so it's no
// longer set aside.
pub fn Sheet.retype(edit self, id: Int, typed: Typed) {
  claim @streams.size == old @streams.size
  claim every i, stream in old @streams {
    if stream.id == id { @streams[i].typed == typed } else { @streams[i] == stream }
  }

  claim every i, stream in old @streams {
    (now, was) = (@streams[i].typed, stream.typed)
    is_same_flow = now.flow == was.flow
      and now.flow_uncertainty == was.flow_uncertainty
      and now.basis == was.basis
    is_same_grade = now.grade == was.grade and now.grade_uncertainty == was.grade_uncertainty
    is_same_solids =
      now.solids_percent == was.solids_percent and now.solids_uncertainty == was.solids_uncertainty
    @streams[i].is_flow_aside == (stream.is_flow_aside and is_same_flow)
      and @streams[i].is_grade_aside == (stream.is_grade_aside and is_same_grade)
      and @streams[i].is_solids_aside == (stream.is_solids_aside and is_same_solids)
      and @streams[i].is_product == stream.is_product
  }

  at = @streams.find_where(stream => stream.id == id) else return
  edit stream = @streams[at]
  for quantity in Quantity.all {
    if not typed.has_same_reading(stream.typed, quantity) { stream.set_aside(quantity, false) }
  }

  stream.typed = typed
}

pub fn Sheet.set_aside(edit self, instrument: Instrument, is_aside: Bool) {
  claim @streams.size == old @streams.size
  claim every i, stream in old @streams { @streams[i].typed == stream.typed }
  claim every i, stream in old @streams {
    @streams[i].is_product == stream.is_product and every quantity: Quantity {
      is_it = instrument == Instrument { stream: stream.id, quantity }
      @streams[i].is_aside(quantity) == if is_it { is_aside } else { stream.is_aside(quantity) }
    }
  }

  at = @streams.find_where(stream => stream.id == instrument.stream) else return
  @streams[at].set_aside(instrument.quantity, is_aside)
}

pub fn Sheet.mark_product(edit self, id: Int, is_product: Bool) {
  claim @streams.size == old @streams.size
  claim every i, stream in old @streams { @streams[i].typed == stream.typed }
  claim every i, stream in old @streams {
    @streams[i] == if stream.id == id { Stream { ..stream, is_product } } else { stream }
  }

  at = @streams.find_where(stream => stream.id == id) else return
  @streams[at].is_product = is_product
}
