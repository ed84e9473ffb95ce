import random

const bus_header = "bus,arrival_slot,departure_slot,energy_kwh,charger_kw\n"
pub const site_header = "slot,capacity_kw,other_load_kw\n"
const cabinet_header = "cabinet,limit_kw\n"

fn bus_error(rows: Str) -> Text {
  _ = read_buses(bus_header + rows, 4) catch e { return "{e.line}: {e.message}" }
  "accepted"
}

pub fn site_error(text: Str) -> Text {
  _ = read_slots(text) catch e { return "{e.line}: {e.message}" }
  "accepted"
}

pub fn cabinet_error(text: Str) -> Text {
  _ = read_cabinets(text) catch e { return "{e.line}: {e.message}" }
  "accepted"
}

// Reads a bus for each of `cells`, which end its row as `columns` ends the header.
fn cabinets_of(columns: Str, cells: [Str], cabinets: List<Cabinet>?) -> List<Size?> {
  var text = bus_header.replace("\n", "{columns}\n")
  for b, ending in cells { text.add("B{b},0,1,1,1{ending}\n") }
  read_buses(text, 4, cabinets).map(bus => bus.cabinet)
}

fn kilo_text(units: Int) -> Text {
  sign = if units < 0 { "-" } else { "" }
  "{sign}{units.abs() / 1000}.{(units.abs() % 1000).zero_pad(3)}"
}

test "reads kilowatts as exact watts" {
  expect read_slots(site_header + "0,500,120.5\n1,0.001,-30\n")
    == [Slot { capacity: 500_000, other_load: 120_500 }, Slot { capacity: 1, other_load: -30_000 }]
  expect read_buses(bus_header + "A,1,4,80.25,150\n", 4)
    == [Bus { name: "A", arrival: 1, departure: 4, energy: 80_250, limit: 150_000 }]
}

test "reads a spreadsheet's export, with other columns and in another order" {
  text = "\u{feff}Time, Other_Load_kW ,slot,capacity_kw\r\n22:00, 2 ,0,5\r\n\r\n"
  expect read_slots(text) == [Slot { capacity: 5000, other_load: 2000 }]
}

test "blank lines are ignored anywhere, even with spaces in them" {
  blank = each("", " ", " \t ") + each("\n", "\r\n")
  text = blank + site_header + blank + "0,5,2\n" + blank + "1,6,3\n" + blank + "  "
  expect read_slots(text)
    == [Slot { capacity: 5000, other_load: 2000 }, Slot { capacity: 6000, other_load: 3000 }]
}

test "a blank line still counts in a line number" {
  expect bus_error(" \nA,2,1,1,1") == "3: departure_slot is before arrival_slot"
  expect site_error("\n \nslot,capacity_kw") == "3: there's no column named other_load_kw"
}

test "spaces are ignored around a quoted cell too" {
  expect read_buses(bus_header + ` "A, rear" ,0, "1",2 ,3`, 4)
    == [Bus { name: "A, rear", arrival: 0, departure: 1, energy: 2000, limit: 3000 }]
  expect site_error("\u{feff} \"slot\" ,capacity_kw,other_load_kw") == "accepted"
}

test "only a column that's ignored may be repeated" {
  expect site_error("note,slot,capacity_kw,other_load_kw,note\na,0,1,1,b") == "accepted"
  expect site_error("slot,capacity_kw,other_load_kw,Slot") == "1: two columns are named slot"
}

test "the columns may come in any order, among others" (seed: u32) {
  var columns = [
    ("Bus", "A"),
    ("arrival_slot", "1"),
    ("DEPARTURE_SLOT", "2"),
    ("energy_kWh", "3"),
    ("charger_kW", "4"),
    ("route", "5"),
  ]
  var rng = random.new(seed)
  rng.shuffle(edit columns)
  text =
    columns.map(column => column.0).join(",") + "\n" + columns.map(column => column.1).join(",")
  expect read_buses(text, 4)
    == [Bus { name: "A", arrival: 1, departure: 2, energy: 3000, limit: 4000 }]
}

test "every amount in range is read to the watt" (capacity: depot.Watts, other_load: SignedWatts) {
  expect read_slots("{site_header}0,{kilo_text(capacity)},{kilo_text(other_load)}")
    == [Slot { capacity, other_load }]
}

test "refuses a bus that makes no sense, and says where" {
  expect bus_error(" ,0,1,1,1") == "2: the bus has no name"
  expect bus_error("A,0,1,1,1\nA,2,3,1,1") == "3: the bus on line 2 has the same name"
  expect bus_error("A,2,1,1,1") == "2: departure_slot is before arrival_slot"
  expect bus_error("A,0,{each("5", "-1", "1.5", "")},1,1")
    == "2: departure_slot must be a whole number from 0 to 4, the number of slots"
}

test "refuses an amount that it can't hold exactly" {
  expect bus_error("A,0,1,{each("-1", "0.0001", "1000000.001", "1e99", "nan", "")},1")
    == "2: energy_kwh must be a number from 0 to 1000000, with at most 3 decimal places"
}

test "refuses a site file with a missing slot, column or cell" {
  expect site_error(site_header + "0,1,1\n2,1,1") == "3: expected slot 1, as slots count up from 0"
  expect site_error("slot,capacity_kw\n") == "1: there's no column named other_load_kw"
  expect site_error("") == "1: there's no column named slot"
  expect site_error(site_header + each("0", "0,1", "0,1,1,1", " , "))
    == "2: a row has a different number of cells than the header"
}

test "a damaged file is read or refused, without a panic" (position: u8, new_byte: u8?) {
  var bytes = copy (bus_header + "A,0,4,80.25,150\n\"B, rear\",1,3,1e2,50\n").bytes
  at = Int(position) % bytes.size
  if new_byte is some(byte) { bytes[at] = byte } else { bytes.truncate(at) }
  buses = read_buses(bytes.utf8_lossy(), 4) catch _ { return }
  expect buses.all(bus => bus.departure <= 4)
}

test "cabinets are read by the same rules as the other files" {
  expect read_cabinets("\u{feff}Limit_kW,note, CABINET\r\n\r\n150.5,x, C1 \r\n0,y,\"c1\"\r\n")
    == [Cabinet { name: "C1", limit: 150_500 }, Cabinet { name: "c1", limit: 0 }]
  expect read_cabinets(cabinet_header).is_empty()
  expect cabinet_error("cabinet\n") == "1: there's no column named limit_kw"
  expect cabinet_error(cabinet_header + "C1,{each("-1", "0.0001", "1000000.001", "")}")
    == "2: limit_kw must be a number from 0 to 1000000, with at most 3 decimal places"
}

test "refuses a cabinet with an empty or repeated name" {
  expect cabinet_error(cabinet_header + " ,1") == "2: the cabinet has no name"
  expect cabinet_error(cabinet_header + "C1,1\n C1 ,2")
    == "3: the cabinet on line 2 has the same name"
}

test "a bus names a listed cabinet exactly, or none" {
  listed = read_cabinets(cabinet_header + "C1,1\nC2,1")
  expect cabinets_of(",Cabinet", [", C2 ", ",", ",C1", ", "], listed) == [1, none, 0, none]
  expect cabinets_of(",cabinet", [",C1", each(",c1", ",C3", ",C 1")], listed) fails InputError {
    line: 3,
    message: "the bus's cabinet isn't in the file of cabinets",
  }
}

test "with a file of cabinets, even an empty one, the buses need the column just once" {
  expect cabinets_of("", [""], List<Cabinet>()) fails InputError {
    line: 1,
    message: "there's no column named cabinet",
  }

  expect cabinets_of(",cabinet,cabinet", [",,"], List<Cabinet>()) fails InputError {
    line: 1,
    message: "two columns are named cabinet",
  }
}

test "without a file of cabinets, only a bus that names one is refused" {
  expect cabinets_of(",cabinet,cabinet", [", ,"], none) == [none]
  expect cabinets_of(",cabinet,Cabinet", [",,", each(",C1,", ",,C1")], none) fails InputError {
    line: 3,
    message: "the bus's cabinet needs the option --cabinets",
  }
}
