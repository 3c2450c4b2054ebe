// Lemmas about steady temperatures.
part of balance

// Takes how much warmer each compartment is, and gives how much more heat this one loses for that.
spec fn extra_loss(network: Network, front: Int, own: Int, rear: Int, index: Int) -> Int {
  cell = network.cells.get(index) else return 0
  cell.to_outside * own
    + (if index > 0 { network.wall * (own - front) } else { 0 })
    + (if index + 1 < network.cells.size { network.wall * (own - rear) } else { 0 })
}

proof fn heat_follows_excess(network: Network, one: Temperatures, other: Temperatures, index: Int) {
  require 0 <= index < network.cells.size
  claim heat_into(network, other, index) * one.scale - heat_into(network, one, index) * other.scale
    == extra_loss(
      network,
      excess(one, other, index - 1),
      excess(one, other, index),
      excess(one, other, index + 1),
      index,
    )
}

// The compartment that's warmer by the most would lose more heat, outside and to its neighbors.
proof fn warmest_loses_more(network: Network, front: Int, own: Int, rear: Int, index: Int) {
  require 0 <= index < network.cells.size
  claim if own > 0
      and (index == 0 or own >= front)
      and (index + 1 == network.cells.size or own >= rear) {
    extra_loss(network, front, own, rear, index) > 0
  }
}

// If each compartment is either no warmer or gains no less heat, then none is warmer.
proof fn none_is_warmer(network: Network, one: Temperatures, other: Temperatures) {
  require one.scale > 0 and other.scale > 0
  require every index in 0..network.cells.size {
    excess(one, other, index) <= 0
      or heat_into(network, one, index) >= 0 >= heat_into(network, other, index)
  }

  claim every index in 0..network.cells.size { excess(one, other, index) <= 0 }

  is_not_the_warmest(network, one, other, 0)
  if network.cells.size > 1 { is_not_the_warmest(network, one, other, 1) }
  if network.cells.size > 2 { is_not_the_warmest(network, one, other, 2) }
}

proof fn is_not_the_warmest(network: Network, one: Temperatures, other: Temperatures, index: Int) {
  require one.scale > 0 and other.scale > 0 and 0 <= index < network.cells.size
  require excess(one, other, index) <= 0
    or heat_into(network, one, index) >= 0 >= heat_into(network, other, index)
  claim excess(one, other, index) <= 0
    or (index > 0 and excess(one, other, index) < excess(one, other, index - 1))
    or (index + 1 < network.cells.size
      and excess(one, other, index) < excess(one, other, index + 1))

  heat_follows_excess(network, one, other, index)
  warmest_loses_more(
    network,
    excess(one, other, index - 1),
    excess(one, other, index),
    excess(one, other, index + 1),
    index,
  )
}

proof fn steady_is_no_warmer(network: Network, one: Temperatures, other: Temperatures) {
  require one.scale > 0 and other.scale > 0
  require every index in 0..network.cells.size {
    is_balanced(network, one, index) and is_balanced(network, other, index)
  }

  claim every index in 0..network.cells.size { excess(one, other, index) <= 0 }

  none_is_warmer(network, one, other)
}
