// The sheets that were replaced by others, which are saved since Undo is forgotten at a reload.
import json { Json }
import ./sheet { Sheet }

pub const max_sheets = 10

// The latest comes first.
pub type Shelf { pub readonly sheets: List<Sheet> = [] }

pub Shelf is Json

pub fn Shelf.new() -> Shelf { Shelf {} }

// A sheet stays here even once it's opened again, since Undo may close it.
pub fn Shelf.keep(edit self, replaced: Sheet) {
  claim @sheets.first() == replaced and @sheets.size <= max_sheets

  // No other sheet is lost until the shelf is full.
  claim if (old @sheets).size < max_sheets {
    every earlier in old @sheets {
      any kept in @sheets { earlier.reads_as(kept) }
    }
  }

  @sheets = [copy replaced] + @sheets.filter(it => not it.reads_as(replaced))
  @sheets.truncate(max_sheets)
}
