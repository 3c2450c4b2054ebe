// Lemmas about heaters that aren't needed.
part of cooling

proof fn balances_with_heaters(load: Load, unit: Unit, outside: Celsius, zone: Size) {
  require zone < load.zones.size <= unit.evaporators.size
  require stays_in_range(load, unit.without_heaters(), outside, zone)

  spec heated = load.network(unit, outside)
  spec unheated = load.network(unit.without_heaters(), outside)
  spec at = unheated.settle()
  claim heat_into(heated, at, zone) == heat_into(unheated, at, zone)
    and heat_into(heated, at, zone) >= 0
  claim is_balanced(heated, at, zone)
}

proof fn is_left_alone(load: Load, unit: Unit, outside: Celsius, zone: Size, share: Percent) {
  require zone < load.zones.size <= unit.evaporators.size

  spec bare = unit.without_heaters()
  spec heated = load.network(unit, outside)
  spec unheated = load.network(bare, outside)

  require every other in 0..load.zones.size { stays_in_range(load, bare, outside, other) }
  require keeps_up(bare, unheated, zone, share)

  claim stays_in_range(load, unit, outside, zone) and not lacks_capacity(unit, heated, zone)
  claim least_share(unit, heated, zone) <= share.units

  was = unheated.settle()
  now = heated.settle()
  prove every other in 0..load.zones.size { is_balanced(heated, was, other) } by {
    balances_with_heaters(load, unit, outside, other)
  }

  balances_with_heaters(load, unit, outside, zone)
  balance.is_what_settles(heated, was, zone)
  prove stays_in_range(load, bare, outside, zone)
  if load.zones[zone].range is some(range) { is_as_warm(was, now, zone, range) }

  capacity = capacity_for(unit, heated, zone)
  prove capacity == capacity_for(bare, unheated, zone)
  is_as_much(
    heat_into(unheated, was, zone),
    was.scale,
    heat_into(heated, now, zone),
    now.scale,
    share.units * capacity,
  )
  no_less_keeps_up(unit, heated, zone, share)
}

proof fn is_as_warm(was: Temperatures, now: Temperatures, zone: Size, range: Range) {
  require zone < 3 and now.scale > 0 and is_within(was, zone, range)
  require now.scaled[zone] * was.scale == was.scaled[zone] * now.scale
  claim is_within(now, zone, range)
}

proof fn is_as_much(heat: Int, scale: Int, same_heat: Int, other_scale: Int, removed: Int) {
  require scale > 0 and other_scale > 0 and same_heat * scale == heat * other_scale
  require 0 <= heat <= removed * scale
  claim 0 <= same_heat <= removed * other_scale
}
