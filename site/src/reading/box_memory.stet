// What the paste box remembers of its rows. A row's decimal mark, and whether it's a likely return,
// are shown by the rest of its paste, which may since have been added, mended or deleted.
//
// The two know a row again in different ways, since a wrong match has different costs. A row that's
// wrongly taken for a return is only refused, so `has_return` matches loosely. One that's wrongly
// given a mark is misread a thousandfold, so kept_marks.stet matches strictly. A row that keeps its
// reference, but has its time and quantity replaced at once, is still a likely return, though its
// number is read afresh.
import csv
import json { Json }
import ./kept_marks { Mark, MarkedText, box_rows }
import ./log_table { LogRow, LogTable }
import ./pasted { Pasted, Unreadable }

// `returns` are those that were found when some of this paste was last added.
pub data BoxMemory { marked: MarkedText = MarkedText {}, returns: List<LikelyReturn> = [] }

// A negative shipment that was pasted with a positive one. These are its cells, since it may have
// other faults that keep it from being read.
pub data LikelyReturn is Json { reference: Text, time: Text, sku: Text }

// It's still known once its reference, or else its other cells, have been mended.
pub fn BoxMemory.has_return(self, row: LikelyReturn) -> Bool {
  @returns.any(it => it.reference == row.reference or it.time == row.time and it.sku == row.sku)
}

// What's in the box, ready to read. Its `memory` is up to date with these rows.
pub data PastedLog {
  separator: csv.Separator,
  header: LogRow?,
  rows: List<LogRow>,
  memory: BoxMemory,
}

// Splits the `text` that the remembered rows have been edited into, and gives each row its mark.
pub fn BoxMemory.recall(self, text: Str, readers_mark: Str) -> PastedLog fails Unreadable {
  table = LogTable(text)
  (before, after) = (box_rows(LogTable(@marked.text)), box_rows(table))
  marked = @marked.edited(text, before, after, readers_mark)
  (header, rows) = table.name_cells(marked.decimal_marks(after, readers_mark))
  PastedLog {
    separator: table.pasted.separator,
    header,
    rows,
    memory: BoxMemory { marked, returns: @returns },
  }
}

// Gives the box that has just the rows with these numbers, under any header. Adding the others
// settles their marks, even those that were only assumed.
pub fn PastedLog.leaving(self, numbers: Set<Int>, returns: [LikelyReturn]) -> BoxMemory {
  var left = @rows.filter(row => numbers.has(row.source.number))
  if @header is some(header) and not left.is_empty() { left.insert(0, header) }
  marked = MarkedText {
    text: Pasted { separator: @separator, rows: left.map(row => row.source) }.text(),
    marks: left.map(row => Mark.settled(row.decimal_mark)),
  }

  BoxMemory { marked, returns }
}

pub fn BoxMemory.text(self) -> Str { @marked.text }
