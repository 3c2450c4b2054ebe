import random

const summer: [u8] = embed "../examples/summer.json"

// Returns what's wrong with the example after one change to its text.
fn complaint(original: Str, replacement: Str) -> Text {
  expect summer.contains(original)
  _ = read(summer.replace(original, replacement)) catch e { return "{e}" }
  "nothing"
}

test "reads the example" {
  job = read(summer)
  expect job.goods[2]
    == Goods { name: "bananas", pallets: 6, range: Range { min: 13.0, max: 14.5 }, heat: 45.0 }
  expect job.goods[0].heat == 0.0
  expect job.trailer == Trailer {
    length: 13.4,
    width: 2.5,
    height: 2.6,
    row_length: 1.0,
    pallets_per_row: 2,
    wall_thickness: 0.1,
    insulation: trailer.Insulation { body: 0.5, doors: 0.8, walls: 1.5 },
  }

  expect job.unit.evaporators[1].capacity[2][0] == 1100
}

test "a mistake in the goods is refused, with its place" {
  expect complaint(`"min": 1,`, `"min": 5,`) == `"goods[1].range_c": has its min above its max`
  expect complaint(`"pallets": 8`, `"pallets": -1`) == `"goods[1].pallets": must be 0 to 1000000`
  expect complaint("14.5", "14.55")
    == `"goods[2].range_c.max": must have at most 1 digits after the point`
  expect complaint("heat_w", "heat")
    == `"goods[2]": line 6: heat isn't allowed here. Did you mean heat_w?`
  expect complaint("milk", "bananas ") == `"goods": has the same name twice`
  expect complaint("milk", each(" ", `\u00ad`)) == `"goods[1].name": can't be blank`
}

test "names that would mislead the dock are refused" {
  expect complaint("milk", each("(empty)", " (empty) "))
    == `"goods[1].name": can't be (empty), which marks a slot with no pallet`

  // Every control character is printed as the same mark.
  twins = summer.replace("milk", `lot\t7`).replace("bananas", `lot\n7`)
  _ = read(twins) catch e {
    expect "{e}" == `"goods": has the same name twice`
    return
  }

  panic("both names were accepted")
}

test "a name that's pasted with a no-break space is the same name" {
  expect complaint("milk", each(`frozen\u00a0fish`, `bananas\u00a0`))
    == `"goods": has the same name twice`
  expect complaint("milk", `(empty)\u00a0`)
    == `"goods[1].name": can't be (empty), which marks a slot with no pallet`
}

// The ways to type each character of a name, in JSON, that all look the same on the page.
const look_alikes: List<List<Text>> = [
  ["a"],
  ["A"],
  ["e"],
  [`\u00e9`, `e\u0301`],
  [`\ud55c`, `\u1112\u1161\u11ab`],
  [" ", `\u00a0`, `\u202f`],
]

const invisibles: List<Text> = ["", `\u200b`, `\u2060`, `\ufeff`]
const margins: List<Text> = ["", " ", `\u00a0`, `\u3000`]

type Letter = Int where 0 <= it < 6

fn typed(letters: [Letter], seed: Int) -> Text {
  var rng = random.new(seed)
  parts = letters.map(letter => pick(look_alikes[letter], edit rng) + pick(invisibles, edit rng))
  "{pick(margins, edit rng)}<{parts.join("")}>{pick(margins, edit rng)}"
}

fn pick(choices: [Text], edit rng: random.Rng) -> Text { choices[rng.below(choices.size)] }

test "two names are the same just when they look the same, however they're typed" (
  letters: List<Letter>,
  others: List<Letter>,
  seeds: (Int, Int),
) {
  second = each(letters, others)
  source =
    summer.replace("milk", typed(letters, seeds.0)).replace("bananas", typed(second, seeds.1))
  if second == letters { expect read(source) fails _ } else { expect read(source) succeeds }
}

test "(empty) is refused however it's typed" {
  expect complaint("milk", "{each(margins)}(emp{each(invisibles)}ty){each(margins)}")
    == `"goods[1].name": can't be (empty), which marks a slot with no pallet`
}

test "a mistake in the trailer or the unit is refused, with its place" {
  expect complaint("13.4", "1340") == `"trailer.length_m": must be 0.4 to 30.0`
  expect complaint("13.4", "0.9") == `"trailer": is shorter than one row of pallets`
  expect complaint("[20, 35, 50]", "[20, 50, 35]")
    == `"unit.outside_c": must list one or more temperatures, from cold to warm`
  expect complaint("[20, 35, 50]", "[]")
    == `"unit.outside_c": must list one or more temperatures, from cold to warm`
  expect complaint("3000, 4400,", "3000,")
    == `"unit": needs a row in each capacity_w for each outside_c, with a number for each inside_c`
  expect complaint(`"max": 32`, `"max": 50.1`).starts_with("forecast_c.max is above the last")
}

test "an evaporator has a heater of 0 to 1,000,000 whole watts, or none" {
  expect not read(summer).unit.can_heat()

  table_end = "5300, 6400]]"
  watts = each(0, 1, 1_000_000)
  unit = read(summer.replace(table_end, "{table_end}, \"heating_w\": {watts}")).unit
  expect unit.evaporators.map(evaporator => evaporator.heating) == [watts, 0, 0]
  expect unit.can_heat() == (watts > 0)
}

test "any other heating_w is refused, with its place" {
  table_end = "5300, 6400]]"
  value = each("-1", "1000001", "2.5", "null", "true", `"3000"`)
  expect complaint(table_end, "{table_end}, \"heating_w\": {value}")
    .starts_with(`"unit.evaporators[0].heating_w": `)
}

test "the dial's step is 0.1 to 5 °C, and 0.1 if it's left out" {
  expect read(summer).unit.thermostat_step == 0.1

  step = temperature.Degrees.units(each(1, 5, 10, 50))
  source = summer.replace(`"unit": {`, `"unit": {"thermostat_step_c": ` + "{step},")
  expect read(source).unit.thermostat_step == step
}

test "any other thermostat_step_c is refused, with its place" {
  value = each("0", "-1", "5.1", "0.25", "0.05", "null", "true", `"0"`, `"fine"`)
  expect complaint(`"unit": {`, `"unit": {"thermostat_step_c": ` + "{value},")
    .starts_with(`"unit.thermostat_step_c": `)
}

test "a capacity table with a temperature twice, or a number too many, is refused" {
  expect complaint("[20, 35, 50]", "[20, 35, 35]")
    == `"unit.outside_c": must list one or more temperatures, from cold to warm`

  misshapen =
    `"unit": needs a row in each capacity_w for each outside_c, with a number for each inside_c`
  expect complaint("[20, 35, 50]", "[20, 50]") == misshapen
  expect complaint("3000, 4400,", "3000, 3000, 4400,") == misshapen
}

test "a damaged job is read or refused, without a panic" (position: u16, new_byte: u8?) {
  var input = copy summer
  index = Int(position) % input.size
  if new_byte is some(byte) { input[index] = byte } else { input.truncate(index) }
  damaged = read(input) catch e {
    expect not "{e}".is_empty()
    return
  }

  expect damaged.goods.size == 3
}
