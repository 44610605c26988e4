// Splits pasted text into a spreadsheet's rows and cells. Stet's `clipboard_text.read` won't do for
// names. It drops some apostrophes, and after one stray quotation mark it makes a row of each line
// of a cell.

// `unquoted` is what it says if it's a quoted cell, which has its own quotation marks doubled.
data Cell { written: Text, unquoted: Text? }

// A blank line is a row with one empty cell.
pub fn read(text: Str) -> List<List<Text>> {
  rows = split_rows(text)
  is_sparing = seems_to_quote_sparingly(rows)
  rows.map(row => row.map(cell => match cell.unquoted {
    some(unquoted) if not is_sparing or unquoted.bytes.find_in(needs_quoting) is not none =>
      unquoted
    else => cell.written
  }))
}

// The cell `"old friend"` can be read two ways. Its marks may be the spreadsheet's quoting, or part
// of what was typed there, and the cell can't show which. So this guesses from the whole paste. If
// any cell has a bare quotation mark, as in `Al "B"`, the spreadsheet is taken for one that quotes
// only where it has to, and the marks around a cell that didn't need them are kept. A typed line,
// which has one cell, says nothing about the spreadsheet.
fn seems_to_quote_sparingly(rows: [List<Cell>]) -> Bool {
  rows.any(row => row.size > 1 and row.any(it => it.unquoted is none and it.written.has('"')))
}

const needs_quoting = ascii_set("\t\n\"")
const cell_ends = ascii_set("\t\n")

fn split_rows(text: Str) -> List<List<Cell>> {
  var rows = List<List<Cell>>(), row = List<Cell>(), rest: Str = text
  loop {
    cell = quoted_cell(rest) else Cell { written: up_to_cell_end(rest), unquoted: none }
    rest = rest[cell.written.size..].trim_start_chars("\r")
    row.push(cell)
    if not rest.starts_with("\t") { rows.push(replace(edit row, [])) }
    if rest.is_empty() { return rows }
    rest = rest[1..]
  }
}

fn up_to_cell_end(text: Str) -> Str {
  text[..text.bytes.find_in(cell_ends) else text.size].trim_end_chars("\r")
}

// This is none unless `text` starts with a quotation mark that's closed just where a cell ends.
fn quoted_cell(text: Str) -> Cell? {
  var rest = try text.strip_prefix("\"")
  loop {
    rest = try rest.cut('"').1
    rest = rest.strip_prefix("\"") else break
  }

  if not up_to_cell_end(rest).is_empty() { return none }
  size = text.size - rest.size
  Cell { written: text[..size], unquoted: text[1..size - 1].replace("\"\"", "\"") }
}
