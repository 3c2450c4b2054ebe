// Writes the loading plan for the dispatcher.
import unicode
import ./cooling { Duty, Trouble, running_time }
import ./found { Found }
import ./job { empty_label }
import ./leftovers { Outcome }
import ./loading { Loading }
import ./obstacle { Obstacle }
import ./plan { Plan }
import ./rejected { Rejected }
import ./temperature { Celsius, Setting }
import ./trailer { Meters }
import ./unit { Unit }

fn meters(length: Meters) -> Text { "{length.text().without_trailing_zeros()} m" }

fn name_of(loading: Loading, goods: Size) -> Text { loading.job.goods[goods].printed_name() }

fn headline(loading: Loading) -> Text {
  total = loading.job.goods.sum(goods => goods.pallets)
  "Loaded {loading.pallet_count()} of {total.with_noun("pallet", "pallets")}, "
    + "in {loading.compartments.size.with_noun("compartment", "compartments")}.\n"
}

fn describe_trouble(trouble: Trouble) -> Text {
  match trouble {
    :overchilled(zone, reached) => "compartment {zone + 1} would be overchilled, to {reached} °C"
    :overloaded(time) => "the unit would have to run {time}% of the time"
    :no_capacity(zone) => "the table has no capacity for compartment {zone + 1} at that temperature"
  }
}

fn describe_obstacle(obstacle: Obstacle) -> Text {
  match obstacle {
    :no_free_slot => "there's no free slot"
    :no_overlap => "the temperature ranges don't overlap"
    :no_setting(range) => "the dial has no setting from {range.min} to {range.max} °C"
    :weather(trouble, outside) => "{describe_trouble(trouble)}, in weather of {outside} °C"
  }
}

// Says what goes wrong just outside the weather that the plan withstands.
fn beyond(plan: Plan, outside: Celsius) -> Text {
  _ = plan.loading.load().hold(plan.loading.job.unit, outside) catch trouble {
    return "At {outside} °C, {describe_trouble(trouble)}."
  }

  panic("a plan's weather is widened until something goes wrong")
}

fn weather(plan: Plan) -> Text {
  range = plan.withstands
  hottest = if range.max >= plan.loading.job.unit.hottest_rated() {
    "at least {range.max} °C, where the capacity table ends."
  } else {
    "{range.max} °C. {beyond(plan, range.max + 0.1)}"
  }

  coldest = if range.min == temperature.lowest {
    "at least as low as {range.min} °C."
  } else {
    "{range.min} °C. {beyond(plan, range.min - 0.1)}"
  }

  "Hottest weather: {hottest}\nColdest weather: {coldest}\n"
}

fn setting(temperature: Setting?) -> Text { temperature.map(degrees => "{degrees} °C") else "off" }

// Returns a cell that's only there if the unit has a heater.
fn if_heated(unit: Unit, cell: Str) -> List<Text> {
  if unit.can_heat() { [cell] } else { [] }
}

fn duty_table(loading: Loading, duties: [Duty]) -> Text {
  unit = loading.job.unit
  load = loading.load()
  var rows = List<List<Text>>()
  rows.push(
    ["Compartment", "Safe range", "Thermostat"]
      + if_heated(unit, "Heats at")
      + ["Settles at", "Cooling"]
      + if_heated(unit, "Heating")
      + ["Running time"]
  )
  for index, zone in load.zones {
    duty = duties[index]
    safe_range = zone.range.map(range => "{range.min} to {range.max} °C") else empty_label
    rows.push(
      ["{index + 1}", safe_range, setting(zone.thermostat(unit))]
        + if_heated(unit, setting(load.heats_at(unit, index)))
        + ["{duty.temperature} °C", "{duty.cooling} W"]
        + if_heated(unit, "{duty.heating} W")
        + ["{duty.share}%"]
    )
  }

  columns = rows[0].size
  blanks = List.filled(columns - 2, Text(""))
  rows.push(["Total"] + blanks + ["{running_time(duties)}%"])
  rows.push(["Available"] + blanks + ["{unit.running_time}%"])
  unicode.format_table(rows, List.filled_by(columns, column => if column == 0 {
    :left
  } else {
    :right
  }))
}

fn duty_tables(plan: Plan) -> Text {
  job = plan.loading.job
  at_high =
    "At the forecast's high of {job.forecast.max} °C:\n" + duty_table(plan.loading, plan.duties)
  if not job.unit.can_heat() { return at_high }

  "{at_high}\nAt the forecast's low of {job.forecast.min} °C:\n"
    + duty_table(plan.loading, plan.low_duties)
}

// Has a line for each row of slots, from left to right, and one for each wall.
fn floor_plan(loading: Loading) -> Text {
  across = loading.job.trailer.pallets_per_row
  var rows = List<List<Text>>()
  for compartment in loading.compartments {
    for row in 0..compartment.rows {
      slots = List.filled_by(across, slot => {
        compartment.pallets.get(row * across + slot).map(goods => name_of(loading, goods))
          else empty_label
      })

      rows.push(["Row {rows.size + 1}"] + slots)
    }
  }

  // The rows are laid out together, so that they line up from one compartment to the next.
  table_text = unicode.format_table(rows, [])
  lines = table_text.lines()
  var text = "", first_row = 0
  for index, compartment in loading.compartments {
    span = compartment.span
    text.add(
      if index == 0 {
        "=== Nose ===\n"
      } else {
        "=== Wall, {meters(loading.compartments[index - 1].span.to)} from the nose ===\n"
      }
    )
    text.add("Compartment {index + 1}, {meters(span.to - span.from)} long\n")
    for line in lines[first_row..first_row + compartment.rows] { text.add("  {line}\n") }
    first_row += compartment.rows
  }

  text + "=== Doors ===\n"
}

fn reasons(obstacles: [Obstacle]) -> Text {
  if obstacles.all(obstacle => obstacle == obstacles[0]) {
    return "    Not in any compartment: {describe_obstacle(obstacles[0])}.\n"
  }

  var text = ""
  for index, obstacle in obstacles {
    text.add("    Not in compartment {index + 1}: {describe_obstacle(obstacle)}.\n")
  }

  text
}

fn left_behind(outcome: Outcome) -> Text {
  loading = outcome.plan.loading
  if loading.left_behind.all(count => count == 0) { return "Left behind: nothing\n" }

  var text = "Left behind:\n"
  for goods, count in loading.left_behind {
    if count == 0 { continue }
    text.add("  {count.with_noun("pallet", "pallets")} of {name_of(loading, goods)}\n")
    text.add(reasons(outcome.obstacles[goods]))
  }

  text
}

fn describe_rejected(rejected: Rejected) -> Text {
  loading = rejected.loading
  contents = loading.compartments.map(compartment => {
    names = Set.of(compartment.pallets).keys().map(goods => name_of(loading, goods))
    if names.is_empty() { empty_label } else { names.join(", ") }
  })

  "\nRejected: {loading.pallet_count().with_noun("pallet", "pallets")}, as {contents.join(" | ")}\n"
    + "  In that plan, {describe_obstacle(rejected.obstacle)}.\n"
}

fn caution(found: Found) -> Text {
  doubt = found.doubt else return ""
  if doubt is :less_time {
    return "\nThere were too many plans to try them all, so another may need less running time.\n"
  }

  if found.outcome.plan.loading.job.unit.can_heat() {
    return "\nThere were too many plans to try them all, so another may take more pallets.\n"
  }

  "\nThere were too many mixes of produce to try them all, so another plan may take more pallets.\n"
}

pub fn text(found: Found) -> Text {
  plan = found.outcome.plan
  [
    headline(plan.loading) + weather(plan),
    floor_plan(plan.loading),
    duty_tables(plan),
    left_behind(found.outcome) + (found.rejected.map(describe_rejected) else "") + caution(found),
  ].join("\n")
}
