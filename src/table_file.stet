// What the two input files share: both are CSV, and report a mistake by its line.
import csv

// A mistake in an input file. It has no line if it's about the file as a whole.
pub data Mistake { line: Int?, message: Text }

pub data Row { line: Int, cells: List<Text> }

pub fn Row.mistake(self, message: Str) -> Mistake { Mistake { line: @line, message } }

// Returns the rows that aren't blank, with the spaces around each cell trimmed.
pub fn rows(text: Str) -> List<Row> {
  var reader = csv.reader(text, ','), found = List<Row>()
  loop {
    has_row = reader.next() catch e { fail Mistake { line: e.line, message: "{e.kind.message()}" } }
    if not has_row { return found }
    row = Row { line: reader.line, cells: reader.row.map(cell => "{cell.trim()}") }
    if row.cells != [""] { found.push(row) }
  }
}

expect rows("a, b\r\n\n  \n\"c,d\",\n")
  == [Row { line: 1, cells: ["a", "b"] }, Row { line: 4, cells: ["c,d", ""] }]

expect rows("a\n\"b") fails Mistake { line: some(2), .. }
