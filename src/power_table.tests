import csv
import ./depot { Bus }
import ./samples { bus, hourly }

fn one_bus(name: Str, arrival: Size, powers: [Int]) -> Text {
  departure = arrival + powers.size
  only = Bus { ..bus(arrival, departure, energy: 0, limit: depot.max_amount), name }
  job = hourly([only], List.filled(departure, (depot.max_amount, 0)))
  write(job, Schedule { power: [powers] })
}

test "every power has one decimal place, and its slot is the site's" {
  expect one_bus("A", 999, [0, 100, 12_500, 1_000_000_000])
    == "bus,slot,power_kw\nA,999,0.0\nA,1000,0.1\nA,1001,12.5\nA,1002,1000000.0\n"
}

test "a name with a comma, a double quote or a line break is quoted" {
  expect name_cell("a,b") == `"a,b"`
  expect name_cell(`"a"b`) == `"""a""b"`
  expect name_cell("a\nb") == "\"a\nb\""
  expect name_cell("a\rb") == "\"a\rb\""
}

test "a name with no comma, double quote or line break isn't quoted" {
  name = each("E 3", "a\tb", "a;b", "it's", "=1+1", "007", "Zoë", "\u{feff}a")
  expect name_cell(name) == name
}

test "any name reads back" (before: Text, after: Text) {
  name = before + each("", ",", `"`, "\r\n") + after
  expect csv.rows(one_bus(name, 0, [500]), ',') == [["bus", "slot", "power_kw"], [name, "0", "0.5"]]
}
