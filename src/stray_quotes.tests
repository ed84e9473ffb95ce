import random
import ./input { cabinet_error, read_cabinets, site_error, site_header }

// A file as it might be typed by hand, with a header and `row_count` rows of a line each. Some of
// its cells have a stray quote.
fn with_stray_quotes(edit rng: random.Rng, row_count: Size) -> Text {
  var columns: List<Str> = ["cabinet", "limit_kw"]
  columns.grow_by(rng.between(1, 2), "note")
  rng.shuffle(edit columns)
  var lines = List.filled_by(1 + row_count, r => {
    columns.map(column => if r == 0 { "{column}" } else { "{r}" })
  })

  for _ in 0..rng.between(1, 4) {
    edit typed = lines[rng.below(lines.size)][rng.below(columns.size)]
    typed = [`"`, ` " `, `"` + typed, typed + `"`][rng.below(4)]
  }

  ending = ["\n", "\r\n", "\n\n", "\r"][rng.below(4)]
  lines.map(cells => cells.join(",")).join(ending) + if rng.chance(0.5) { ending } else { "" }
}

test "wherever stray quotes are, a file is refused or all of its rows are read" (seed: u32) {
  var rng = random.new(seed)
  for _ in 0..200 {
    row_count = rng.between(1, 4)
    text = with_stray_quotes(edit rng, row_count)
    cabinets = read_cabinets(text) catch _ { continue }
    expect (text, cabinets.size) == (text, row_count)
  }
}

test "a row of several lines is refused if half of its commas are inside its cells" {
  (commas, line_break) = (each(0..7), each("\n", "\r\n", "\r"))
  in_first = each(0..=commas)
  (first, second) = (",".repeat(in_first), ",".repeat(commas - in_first))
  notes = "\"a{line_break}b{first}\",\"c{second}\""
  header = "slot,capacity_kw,other_load_kw,"
  expect site_error("{header}a,b\n\n0,1,1,{notes}\n")
    == if commas >= 4 { "3: {message}" } else { "accepted" }
  expect site_error("\n{header}{notes}\n0,1,1,a,b\n")
    == if commas >= 4 { "2: {message}" } else { "accepted" }
  expect site_error("{header}a,b\n0,1,1,{notes.replace(line_break, " ")}\n") == "accepted"
}

test "a joined row is named as one, whatever else is wrong with it" {
  expect site_error("slot,\"capacity_kw,other_load_kw\n0,1,1\"\n") == "1: {message}"
  expect site_error(site_header + each("0,\"1,1\n1,1,1\"", "\"\n\"")) == "2: {message}"
}

test "a header can't take a row's cells for more columns" {
  header = "cabinet,limit_kw,\"note\nC1\",70,ok\n"
  expect cabinet_error(header + each("", "C2,70,\"\nC3\",70,ok\n")) == "1: {message}"
  expect cabinet_error(header + "C2,70,a,b,c\n") == "accepted"
  expect cabinet_error(each("cabinet,limit_kw,\"a\nb\"", "cabinet,\"a\nb\",limit_kw")) == "accepted"
}
