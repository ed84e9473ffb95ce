// Reads the planner's CSV files.
import csv
import ./depot { Bus, Cabinet, Kilo, SignedWatts, Slot }
import ./stray_quotes

pub data InputError { line: Int, message: Text }

type Row { line: Int, names: [Text], cells: [Text] }

// Calls `handle` for each row, once the header is known to have each of these columns just once.
// csv.named_reader would refuse a line of spaces, and two other columns with the same name.
fn each_row(text: Str, columns: [Str], handle: fn(Row) fails InputError) {
  {
    strict = without_spaces_around_quotes(text)
    var reader = csv.reader(strict, ',')
    names = read_header(edit reader, text, columns)
    while next_row(edit reader) {
      row = Row { line: reader.line, names, cells: reader.row }
      check_cells(row)
      handle(row)
    }
  } catch csv.ParseError(e) {
    fail InputError { line: e.line, message: "{e.kind.message()}" }
  }
}

fn without_spaces_around_quotes(text: Str) -> Text {
  csv.repair(text, ',', csv.Leniency { trim_around_quotes: true })
}

// Moves to the next row that isn't a blank line. Returns false if there's none.
fn next_row(edit reader: csv.Reader) -> Bool {
  while reader.next() {
    if not is_blank_line(reader.row) { return true }
  }

  false
}

// A line break between two quotes is a blank cell, but not a blank line.
fn is_blank_line(cells: [Text]) -> Bool {
  cells is [only] and only.is_blank() and not stray_quotes.spans_lines(cells)
}

// Returns the names of all the file's columns. `text` is the whole file.
fn read_header(edit reader: csv.Reader, text: Str, needed: [Str]) -> List<Text> {
  var cells = List<Text>()
  if next_row(edit reader) { cells = reader.row }
  names = cells.map(name => name.trim().lower_ascii())
  header = Row { line: reader.line, names, cells }
  if stray_quotes.may_hold_a_row_in_cells(cells)
      or stray_quotes.may_hold_a_row_as_columns(cells, text, needed.size) {
    fail invalid(header, stray_quotes.message)
  }

  check_columns(header, needed)
  names
}

fn check_columns(header: Row, needed: [Str]) {
  for column in needed {
    count = header.names.count(name => name == column)
    if count == 0 { fail invalid(header, "there's no column named {column}") }
    if count > 1 { fail invalid(header, "two columns are named {column}") }
  }
}

// A stray quote is looked for first, since it can be why the number of cells is wrong.
fn check_cells(row: Row) {
  if stray_quotes.may_hold_a_row_in_cells(row.cells) { fail invalid(row, stray_quotes.message) }
  if row.cells.size != row.names.size {
    fail invalid(row, "a row has a different number of cells than the header")
  }
}

fn invalid(row: Row, message: Str) -> InputError { InputError { line: row.line, message } }

fn cell(row: Row, column: Str) -> Str {
  at = row.names.find_where(name => name == column) else panic("each_row has checked the header")
  row.cells[at].trim()
}

// Returns a cell that's in kW or kWh as W or Wh. A finer number is refused and not rounded.
fn amount(row: Row, column: Str, lowest: SignedWatts = 0) -> SignedWatts {
  if Kilo.read(cell(row, column)) is some(value) and lowest <= value.units <= depot.max_amount {
    return value.units
  }

  range = "from {lowest / 1000} to {depot.max_amount / 1000}"
  fail invalid(row, "{column} must be a number {range}, with at most 3 decimal places")
}

fn slot_boundary(row: Row, column: Str, slot_count: Size) -> Size {
  if cell(row, column).to_int() is some(slot) and 0 <= slot <= slot_count { return slot }
  fail invalid(row, "{column} must be a whole number from 0 to {slot_count}, the number of slots")
}

pub fn read_slots(text: Str) -> List<Slot> {
  var slots = List<Slot>()
  each_row(text, ["slot", "capacity_kw", "other_load_kw"], row => {
    if cell(row, "slot").to_int() != slots.size {
      fail invalid(row, "expected slot {slots.size}, as slots count up from 0")
    }

    slots.push(Slot {
      capacity: amount(row, "capacity_kw"),
      other_load: amount(row, "other_load_kw", lowest: -depot.max_amount),
    })
  })

  slots
}

// Returns the name of a bus or a cabinet, which no earlier row may have.
fn new_name(row: Row, column: Str, edit lines_by_name: Map<Text, Int>) -> Text {
  name = cell(row, column)
  if name.is_empty() { fail invalid(row, "the {column} has no name") }
  if lines_by_name.get(name) is some(line) {
    fail invalid(row, "the {column} on line {line} has the same name")
  }

  lines_by_name[name] = row.line
  name
}

pub fn read_cabinets(text: Str) -> List<Cabinet> {
  var cabinets = List<Cabinet>(), lines_by_name = Map<Text, Int>()
  each_row(text, ["cabinet", "limit_kw"], row => {
    name = new_name(row, "cabinet", edit lines_by_name)
    cabinets.push(Cabinet { name, limit: amount(row, "limit_kw") })
  })

  cabinets
}

// Without a file of cabinets the column isn't needed, so a row may have any number of such cells.
fn named_cabinet(row: Row) -> Str? {
  for at, column in row.names {
    name = row.cells[at].trim()
    if column == "cabinet" and not name.is_empty() { return name }
  }

  none
}

// `cabinets` is none if there's no file of them.
pub fn read_buses(text: Str, slot_count: Size, cabinets: List<Cabinet>? = none) -> List<Bus> {
  var columns: List<Str> = ["bus", "arrival_slot", "departure_slot", "energy_kwh", "charger_kw"]
  var cabinets_by_name = Map<Text, Size>(), if_unlisted = "needs the option --cabinets"
  if cabinets is some(listed) {
    columns.push("cabinet")
    for c, cabinet in listed { cabinets_by_name[cabinet.name] = c }
    if_unlisted = "isn't in the file of cabinets"
  }

  var buses = List<Bus>(), lines_by_name = Map<Text, Int>()
  each_row(text, columns, row => {
    name = new_name(row, "bus", edit lines_by_name)
    arrival = slot_boundary(row, "arrival_slot", slot_count)
    departure = slot_boundary(row, "departure_slot", slot_count)
    if departure < arrival { fail invalid(row, "departure_slot is before arrival_slot") }
    energy = amount(row, "energy_kwh")
    var bus = Bus { name, arrival, departure, energy, limit: amount(row, "charger_kw") }
    if named_cabinet(row) is some(cabinet) {
      bus.cabinet =
        cabinets_by_name.get(cabinet) else fail invalid(row, "the bus's cabinet {if_unlisted}")
    }

    buses.push(bus)
  })

  buses
}
