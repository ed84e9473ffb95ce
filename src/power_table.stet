// Writes a schedule as the CSV table that the chargers' controller loads.
import ./depot { Depot }
import ./schedule { Schedule }
import ./steps { step }

// Kilowatts, whose `units` are steps.
type Setting = Decimal(1)

// The text is the table of a schedule that gives every bus its energy within every limit.
pub spec fn is_true_of(text: [u8], depot: Depot) -> Bool {
  opaque

  any plan: Schedule {
    steps.is_table(depot, plan) and text == lines_of(depot, plan, depot.buses.size)
  }
}

// The header, and the rows of the first `count` buses.
spec fn lines_of(depot: Depot, plan: Schedule, count: Int) -> [u8] {
  decreases count

  bus = depot.buses.get(count - 1) else return "bus,slot,power_kw\n".bytes
  lines_of(depot, plan, count - 1) + rows_of(depot, plan, count - 1, bus.departure)
}

// Bus b's rows for the slots of its stay before `end`.
spec fn rows_of(depot: Depot, plan: Schedule, b: Int, end: Int) -> [u8] {
  decreases end

  bus = depot.buses.get(b) else return []
  if end <= bus.arrival { return [] }
  rows_of(depot, plan, b, end - 1)
    + row_of(bus.name, end - 1, schedule.power_at(depot, plan, b, end - 1))
}

spec fn row_of(name: [u8], slot: Int, watts: Int) -> [u8] {
  if slot < 0 or watts < 0 { return [] }
  kilowatts = decimal(watts / 1000) + ['.'] + ["0123456789".bytes[watts % 1000 / 100]]
  cell_of(name) + [','] + decimal(slot) + [','] + kilowatts + ['\n']
}

spec fn cell_of(name: [u8]) -> [u8] {
  is_plain = not (name.has(',') or name.has('"') or name.has('\r') or name.has('\n'))
  if is_plain { name } else { ['"'] + name.replace(`"`, `""`) + ['"'] }
}

pub fn write(depot: Depot, plan: Schedule) -> Text {
  proved require steps.is_table(depot, plan)
  claim is_true_of(result.bytes, depot)

  var text = "bus,slot,power_kw\n"
  for b, bus in depot.buses {
    invariant text.bytes == lines_of(depot, plan, b)

    name = name_cell(bus.name)
    for k, watts in plan.power[b] {
      invariant text.bytes == lines_of(depot, plan, b) + rows_of(depot, plan, b, bus.arrival + k)

      line = "{name},{bus.arrival + k},{Setting.units(watts / step)}\n"
      prove line.bytes == row_of(bus.name, bus.arrival + k, watts)
      text.add(line)
    }
  }

  text
}

// csv's writers would also quote a name that starts with a byte-order mark.
fn name_cell(name: Str) -> Text {
  claim result.bytes == cell_of(name)

  if not name.bytes.any(byte => byte is ',' | '"' | '\r' | '\n') { return name }
  doubled = name.replace(`"`, `""`)
  "\"{doubled}\""
}
