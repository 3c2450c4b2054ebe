// Reads a printed plan back, as the dock would. It panics at any line that it doesn't expect.
import ./temperature { Degrees }
import ./trailer { Meters }
import ./unit { Percent }

pub data Compartment {
  wall_in_front: Meters?,  // From the nose.
  length: Meters,
  rows: List<List<Text>>,  // What each slot says.
}

// A compartment's line in a table. If there's no column for `heating`, it's none.
pub data Line {
  safe_range: (Degrees, Degrees)?,
  thermostat: Degrees?,
  heats_at: Degrees?,
  settles_at: Degrees,
  cooling: Int,
  heating: Int?,
  share: Percent,
}

pub data Table { weather: Degrees, lines: List<Line>, total: Percent, available: Percent }

pub data LeftBehind { name: Text, pallets: Int, reasons: List<Text> }

pub data Page {
  loaded: Int,
  pallets: Int,
  hottest: Degrees,
  coldest: Degrees,
  compartments: List<Compartment>,
  tables: List<Table>,  // For the forecast's high, and then perhaps its low.
  left_behind: List<LeftBehind>,
}

// The names of the compartment's pallets, row by row.
pub fn Compartment.pallets(self) -> List<Text> {
  @rows.flat_map(row => row.filter(slot => slot != "(empty)"))
}

// Returns the line's nth number, counting from 0.
fn number<D: Decimal>(line: Str, nth: Int = 0) -> D {
  numbers = line.words().filter_map(word => D.read(word.trim_chars("%").replace(",", "")))
  numbers.get(nth) else panic("too few numbers in: {line}")
}

fn count(line: Str, nth: Int = 0) -> Int { number<Degrees>(line, nth).to_int(:down) }

fn after(prefix: Str, line: Str) -> Text {
  line.strip_prefix(prefix) else panic("expected {prefix}, but got: {line}")
}

// Two or more spaces end a column.
fn columns(line: Str) -> List<Text> {
  line.split_text("  ").filter(cell => not cell.is_blank()).map(cell => Text(cell.trim()))
}

fn compartments(floor: [Str], how_many: Int) -> List<Compartment> {
  var found = List<Compartment>(), at = 0, row_number = 0
  for index in 0..how_many {
    if index == 0 and floor[at] != "=== Nose ===" { panic("the nose comes first") }
    wall_in_front: Meters? = if index == 0 {
      none
    } else {
      number<Meters>(after("=== Wall, ", floor[at]))
    }

    length = number<Meters>(after("Compartment {index + 1}, ", floor[at + 1]))
    at += 2

    var rows = List<List<Text>>()
    while not floor[at].starts_with("===") {
      row_number += 1
      rows.push(columns(after("  Row {row_number} ", floor[at])))
      at += 1
    }

    found.push(Compartment { wall_in_front, length, rows })
  }

  if floor[at..] != ["=== Doors ==="] { panic("the doors come last") }
  found
}

fn left_behind(lines: [Str]) -> List<LeftBehind> {
  if lines == ["Left behind: nothing"] { return [] }
  if lines[0] != "Left behind:" or lines.size == 1 { panic("nothing says what's left behind") }

  var found = List<LeftBehind>()
  for line in lines[1..] {
    if line.strip_prefix("    ") is some(reason) {
      found[found.size - 1].reasons.push(reason)
    } else {
      name = line.cut_text(" of ").1 else panic("no name in: {line}")
      found.push(LeftBehind { name, pallets: count(line), reasons: [] })
    }
  }

  found
}

// Each cell is found by the heading of its column.
fn table_line(headings: [Text], text: Str) -> Line {
  cells = columns(text)
  if cells.size != headings.size { panic("not a cell for each column: {text}") }

  by_heading = Map.of(List.filled_by(cells.size, at => at), at => (headings[at], cells[at]))
  range = by_heading["Safe range"]
  Line {
    safe_range: if range == "(empty)" {
      none
    } else {
      (number<Degrees>(range), number<Degrees>(range, 1))
    },
    thermostat: setting(by_heading["Thermostat"]),
    heats_at: if by_heading.get("Heats at") is some(cell) { setting(cell) } else { none },
    settles_at: number<Degrees>(by_heading["Settles at"]),
    cooling: count(by_heading["Cooling"]),
    heating: by_heading.get("Heating").map(cell => count(cell)),
    share: number<Percent>(by_heading["Running time"]),
  }
}

fn setting(cell: Str) -> Degrees? {
  if cell == "off" { none } else { number<Degrees>(cell) }
}

fn duty_table(end: Str, lines: [Str], compartment_count: Int) -> Table {
  if lines.size != compartment_count + 4 { panic("the headline miscounts the compartments") }

  Table {
    weather: number<Degrees>(after("At the forecast's {end} of ", lines[0])),
    lines: List.filled_by(compartment_count, index => {
      table_line(columns(after("Compartment ", lines[1])), after("{index + 1} ", lines[index + 2]))
    }),
    total: number<Percent>(after("Total ", lines[lines.size - 2])),
    available: number<Percent>(after("Available ", lines[lines.size - 1])),
  }
}

pub fn read(text: Str) -> Page {
  parts = text.split_text("\n\n").map(part => part.lines())
  [top, floor, high, next, ..] = parts else panic("a page has four parts or more")
  [headline, hottest, coldest] = top else panic("a page starts with three lines")
  how_many = count(headline, 2)
  var tables: List<Table> = [duty_table("high", high, how_many)]
  if not next[0].starts_with("Left behind") { tables.push(duty_table("low", next, how_many)) }

  Page {
    loaded: count(headline),
    pallets: count(headline, 1),
    hottest: number<Degrees>(after("Hottest weather: ", hottest)),
    coldest: number<Degrees>(after("Coldest weather: ", coldest)),
    compartments: compartments(floor, how_many),
    left_behind: left_behind(parts[2 + tables.size]),
    tables,
  }
}
