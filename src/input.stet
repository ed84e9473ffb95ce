// Reads the planner's two CSV files.
import csv
import ./depot { Bus, Kilo, SignedWatts, Slot }

pub data InputError { line: Int, message: Text }

// Calls `handle` for each row, once the header is known to have all of these columns.
fn each_row(text: Str, columns: [Str], handle: fn(csv.Reader) fails InputError) {
  {
    var reader = csv.named_reader(text, ',')
    reader.rename_columns(name => name.trim().lower_ascii())
    for column in columns {
      if not reader.names.any(name => name == column) {
        fail InputError { line: 1, message: "there's no column named {column}" }
      }
    }

    while reader.next() { handle(reader) }
  } catch csv.ParseError(e) {
    fail InputError { line: e.line, message: "{e.kind.message()}" }
  }
}

fn invalid(row: csv.Reader, message: Str) -> InputError { InputError { line: row.line, message } }

fn cell(row: csv.Reader, column: Str) -> Str {
  (row.get(column) else panic("each_row has checked the header")).trim()
}

// Returns a cell that's in kW or kWh as W or Wh. A finer number is refused and not rounded.
fn amount(row: csv.Reader, column: Str, lowest: SignedWatts = 0) -> SignedWatts {
  if Kilo.read(cell(row, column)) is some(value) and lowest <= value.units <= depot.max_amount {
    return value.units
  }

  range = "from {lowest / 1000} to {depot.max_amount / 1000}"
  fail invalid(row, "{column} must be a number {range}, with at most 3 decimal places")
}

fn slot_boundary(row: csv.Reader, column: Str, slot_count: Size) -> Size {
  if cell(row, column).to_int() is some(slot) and 0 <= slot <= slot_count { return slot }
  fail invalid(row, "{column} must be a whole number from 0 to {slot_count}, the number of slots")
}

pub fn read_slots(text: Str) -> List<Slot> {
  var slots = List<Slot>()
  each_row(text, ["slot", "capacity_kw", "other_load_kw"], row => {
    if cell(row, "slot").to_int() != slots.size {
      fail invalid(row, "expected slot {slots.size}, as slots count up from 0")
    }

    slots.push(Slot {
      capacity: amount(row, "capacity_kw"),
      other_load: amount(row, "other_load_kw", lowest: -depot.max_amount),
    })
  })

  slots
}

pub fn read_buses(text: Str, slot_count: Size) -> List<Bus> {
  var buses = List<Bus>(), lines_by_name = Map<Text, Int>()
  each_row(text, ["bus", "arrival_slot", "departure_slot", "energy_kwh", "charger_kw"], row => {
    name = cell(row, "bus")
    if name.is_empty() { fail invalid(row, "the bus has no name") }
    if lines_by_name.get(name) is some(line) {
      fail invalid(row, "the bus on line {line} has the same name")
    }

    lines_by_name[name] = row.line
    arrival = slot_boundary(row, "arrival_slot", slot_count)
    departure = slot_boundary(row, "departure_slot", slot_count)
    if departure < arrival { fail invalid(row, "departure_slot is before arrival_slot") }
    energy = amount(row, "energy_kwh")
    buses.push(Bus { name, arrival, departure, energy, limit: amount(row, "charger_kw") })
  })

  buses
}
