import ./samples { goods }
import ./temperature { Celsius }

fn room(slots: Size, anchor: Size?, thermostat: Celsius) -> Room {
  Room { slots, anchor, temperatures: Range { min: thermostat, max: thermostat } }
}

fn filled(manifest: [Goods], rooms: [Room], order: [Size]) -> List<[Size; 3]> {
  var draft = Draft(rooms, manifest.size)
  draft.fill(manifest, order, List.filled_by(rooms.size, index => index))
  draft.counts
}

test "goods that come first win the last slots, but an anchor keeps its own" {
  manifest = [goods("milk", 5, 1.0, 4.0), goods("cheese", 5, 2.0, 8.0)]
  expect filled(manifest, [room(6, 0, 4.0)], [0, 1]) == [[5, 0, 0], [1, 0, 0]]
  expect filled(manifest, [room(4, 0, 4.0)], [1, 0]) == [[1, 0, 0], [3, 0, 0]]
}

test "a room with no anchor stays empty" {
  manifest = [goods("milk", 5, 1.0, 4.0)]
  expect filled(manifest, [room(9, none, 4.0), room(2, 0, 4.0)], [0]) == [[0, 2, 0]]
}

test "tolerant goods move along through two rooms to make space" {
  manifest = [
    goods("milk", 2, 1.0, 4.0),
    goods("limes", 1, 8.0, 10.0),
    goods("bananas", 1, 13.0, 14.0),
    goods("beer", 1, 2.0, 12.0),
    goods("wine", 1, 8.0, 16.0),
  ]
  rooms = [room(2, 0, 4.0), room(2, 1, 10.0), room(2, 2, 14.0)]
  expect filled(manifest, rooms, [3, 4, 0, 1, 2])
    == [[2, 0, 0], [0, 1, 0], [0, 0, 1], [0, 1, 0], [0, 0, 1]]
}

type Few = Int where 0 <= it <= 4

test "a Supply predicts how many pallets are loaded" (
  anchors: [(Few, Few); 3],
  others: List<(Few, Few, Few)>,
  slots: [Few; 3],
  is_used: [Bool; 3],
) {
  // The first three goods are the anchors, for thermostats at 1, 2 and 3 °C. Each may have more
  // pallets, and may stand the colder rooms too.
  var manifest = List<Goods>(), rooms = List<Room>()
  for index, (spare, width) in anchors {
    thermostat = Celsius.units(10 * (index + 1))
    manifest.push(goods("anchor", 1 + spare, thermostat - Celsius.units(10 * width), thermostat))
    rooms.push(room(1 + slots[index], if is_used[index] { index } else { none }, thermostat))
  }

  for (pallets, low, width) in others {
    manifest.push(
      goods("other", pallets, Celsius.units(10 * low), Celsius.units(10 * (low + width)))
    )
  }

  var draft = Draft(rooms, manifest.size)
  draft.fill(manifest, List.filled_by(manifest.size, index => Size(index)), [0, 1, 2])
  expect Supply(manifest, rooms).most_pallets([rooms[0].slots, rooms[1].slots, rooms[2].slots])
    == draft.pallet_count()
}
