// CSV takes all that's between two quotes for one cell, so two stray quotes, such as ditto marks,
// can make a row vanish. These are the two ways in which that shows.

pub const message = "a stray quote may have joined two rows"

const line_breaks = ascii_set("\r\n")

pub fn spans_lines(cells: [Text]) -> Bool {
  cells.any(text => text.find_in(line_breaks) is not none)
}

// A row that's swallowed by a cell leaves its commas there. These two lines read as one row, with
// as many commas inside its cells as between them:
//
//     C1,70,"
//     C2,70,"
pub fn may_hold_a_row_in_cells(cells: [Text]) -> Bool {
  spans_lines(cells) and cells.sum(text => text.count(",")) >= cells.size - 1
}

// A header can also take a row's cells for more columns, which leaves no comma inside a cell. These
// two lines read as a header of five columns, and no row:
//
//     cabinet,limit_kw,"note
//     C1",70,ok
//
// Any whole row of three cells after that would be refused as too short. So this only has to catch
// a file that, with its quotes ignored, is a narrower table with one row on each line.
pub fn may_hold_a_row_as_columns(header: [Text], file: Str, needed_columns: Size) -> Bool {
  if not spans_lines(header) { return false }
  widths = file.split_in(line_breaks).map(line => line.count(",") + 1).filter(width => width > 1)

  // That table has a column for the stray quote, as well as the needed ones.
  widths.all(width => width == widths[0] and needed_columns < width < header.size)
}
