import ./samples { carrying, goods, summer }

test "a pallet moves from the dock to a slot, with its range and its heat" {
  var loading = Loading(Frozen.of(summer()), [5, 4, 4])
  loading.put(2, 1)
  loading.put(2, 1)
  expect loading.left_behind == [10, 8, 4]
  expect loading.compartments.map(each => each.pallets) == [[], [2, 2], []]
  expect loading.load().zones[1] == Zone {
    to_outside: 20_400,
    produce: 90 * heat_per_watt,
    range: Range { min: 13.0, max: 14.5 },
  }
}

test "a full compartment takes no more" {
  var loading = Loading(Frozen.of(summer()), [1, 12])
  loading.put(0, 0)
  loading.put(0, 0)
  expect loading.put(0, 0) fails :no_free_slot
}

test "goods have to overlap with all that's in the compartment" {
  manifest = [goods("wine", 1, 2.0, 16.0), goods("milk", 1, 1.0, 4.0), goods("limes", 1, 9.0, 12.0)]
  var loading = Loading(Frozen.of(carrying(copy manifest[..])), [13])
  loading.put(0, 0)
  loading.put(1, 0)
  expect loading.compartments[0].zone.range == Range { min: 2.0, max: 4.0 }
  expect loading.put(2, 0) fails :no_overlap
  expect loading.left_behind == [0, 0, 1]
}
