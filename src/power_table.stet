// Writes a schedule as the CSV table that the chargers' controller loads.
import ./depot { Depot }
import ./schedule { Schedule }
import ./steps { step }

// Kilowatts, whose `units` are steps.
type Setting = Decimal(1)

pub fn write(depot: Depot, plan: Schedule) -> Text {
  var text = "bus,slot,power_kw\n"
  for b, bus in depot.buses {
    name = name_cell(bus.name)
    for k, watts in plan.power[b] {
      text.add("{name},{bus.arrival + k},{Setting.units(watts / step)}\n")
    }
  }

  text
}

// csv's writers would also quote a name that starts with a byte-order mark.
fn name_cell(name: Str) -> Text {
  if not name.bytes.any(byte => byte is ',' | '"' | '\r' | '\n') { return name }
  doubled = name.replace(`"`, `""`)
  "\"{doubled}\""
}
