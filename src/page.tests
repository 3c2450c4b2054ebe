// Reads a printed plan back, as the dock would. It panics at any line that it doesn't expect.
import ./temperature { Degrees }
import ./trailer { Meters }
import ./unit { Percent }

pub data Compartment {
  wall_in_front: Meters?,  // From the nose.
  length: Meters,
  rows: List<List<Text>>,  // What each slot says.
  safe_range: (Degrees, Degrees)?,
  thermostat: Degrees?,
  settles_at: Degrees,
  watts: Int,
  share: Percent,
}

pub data LeftBehind { name: Text, pallets: Int, reasons: List<Text> }

pub data Page {
  loaded: Int,
  pallets: Int,
  hottest: Degrees,
  coldest: Degrees,
  high: Degrees,  // The weather that the shares are for.
  compartments: List<Compartment>,
  total: Percent,
  available: Percent,
  left_behind: List<LeftBehind>,
}

// The names of the compartment's pallets, row by row.
pub fn Compartment.pallets(self) -> List<Text> {
  @rows.flat_map(row => row.filter(slot => slot != "(empty)"))
}

// Returns the line's nth number, counting from 0.
fn number<D: Decimal>(line: Str, nth: Int = 0) -> D {
  numbers = line.words().filter_map(word => D.read(word.trim_chars("%").replace(",", "")))
  numbers.get(nth) else panic("too few numbers in: {line}")
}

fn count(line: Str, nth: Int = 0) -> Int { number<Degrees>(line, nth).to_int(:down) }

fn after(prefix: Str, line: Str) -> Text {
  line.strip_prefix(prefix) else panic("expected {prefix}, but got: {line}")
}

// Two or more spaces end a column.
fn columns(line: Str) -> List<Text> {
  line.split_text("  ").filter(cell => not cell.is_blank()).map(cell => Text(cell.trim()))
}

// Takes the floor plan and the lines of the cooling table that are about compartments.
fn compartments(floor: [Str], cooling: [Str]) -> List<Compartment> {
  var found = List<Compartment>(), at = 0, row_number = 0
  for index, line in cooling {
    if index == 0 and floor[at] != "=== Nose ===" { panic("the nose comes first") }
    wall_in_front: Meters? = if index == 0 {
      none
    } else {
      number<Meters>(after("=== Wall, ", floor[at]))
    }

    length = number<Meters>(after("Compartment {index + 1}, ", floor[at + 1]))
    at += 2

    var rows = List<List<Text>>()
    while not floor[at].starts_with("===") {
      row_number += 1
      rows.push(columns(after("  Row {row_number} ", floor[at])))
      at += 1
    }

    cells = columns(after("{index + 1} ", line))
    [range, setting, settles_at, watts, share] = cells else panic("not five columns: {line}")
    found.push(Compartment {
      wall_in_front,
      length,
      rows,
      safe_range: if range == "(empty)" {
        none
      } else {
        (number<Degrees>(range), number<Degrees>(range, 1))
      },
      thermostat: if setting == "off" { none } else { number<Degrees>(setting) },
      settles_at: number<Degrees>(settles_at),
      watts: count(watts),
      share: number<Percent>(share),
    })
  }

  if floor[at..] != ["=== Doors ==="] { panic("the doors come last") }
  found
}

fn left_behind(lines: [Str]) -> List<LeftBehind> {
  if lines == ["Left behind: nothing"] { return [] }
  if lines[0] != "Left behind:" or lines.size == 1 { panic("nothing says what's left behind") }

  var found = List<LeftBehind>()
  for line in lines[1..] {
    if line.strip_prefix("    ") is some(reason) {
      found[found.size - 1].reasons.push(reason)
    } else {
      name = line.cut_text(" of ").1 else panic("no name in: {line}")
      found.push(LeftBehind { name, pallets: count(line), reasons: [] })
    }
  }

  found
}

pub fn read(text: Str) -> Page {
  parts = text.split_text("\n\n").map(part => part.lines())
  [top, floor, cooling, left, ..] = parts else panic("a page has four parts")
  [headline, hottest, coldest] = top else panic("a page starts with three lines")
  last = cooling.size - 1
  if count(headline, 2) != last - 3 { panic("the headline miscounts the compartments") }

  Page {
    loaded: count(headline),
    pallets: count(headline, 1),
    hottest: number<Degrees>(after("Hottest weather: ", hottest)),
    coldest: number<Degrees>(after("Coldest weather: ", coldest)),
    high: number<Degrees>(after("At the forecast's high of ", cooling[0])),
    compartments: compartments(floor, cooling[2..last - 1]),
    total: number<Percent>(after("Total ", cooling[last - 1])),
    available: number<Percent>(after("Available ", cooling[last])),
    left_behind: left_behind(left),
  }
}
