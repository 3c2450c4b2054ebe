// Sets of rooms. A room is a compartment that a search is still filling, and is known by its
// position: 0 at the nose, then 1 and 2. loading.Compartment says how it relates to a zone and a
// cell.

// A table that has an entry for each set is an array of 8, and `index` is the set's place in it. It
// has a bit for each room.
pub type RoomSet { pub readonly index: Int } where 0 <= index < 8

pub const no_rooms = RoomSet { index: 0 }
pub const all_rooms = RoomSet { index: 7 }
pub const every_set: [RoomSet; 8] = make_every_set()

fn make_every_set() -> [RoomSet; 8] {
  var sets = [no_rooms; 8]
  for index, edit set in sets { set = RoomSet { index } }
  sets
}

// Returns the set that has just this room.
pub fn only(room: Int) -> RoomSet { RoomSet { index: 1 << room } }

// Returns each set that has some of the first `count` rooms, and no others.
pub fn sets_within(count: Int) -> [RoomSet] { every_set[1..1 << count] }

pub fn RoomSet.has(self, room: Int) -> Bool { (@index & (1 << room)) != 0 }

pub fn RoomSet.overlaps(self, other: RoomSet) -> Bool { (@index & other.index) != 0 }

pub fn RoomSet.union(self, other: RoomSet) -> RoomSet { RoomSet { index: @index | other.index } }

pub fn RoomSet.intersection(self, other: RoomSet) -> RoomSet {
  RoomSet { index: @index & other.index }
}

pub fn RoomSet.minus(self, other: RoomSet) -> RoomSet { RoomSet { index: @index & ~other.index } }

pub fn RoomSet.add(edit self, room: Int) { self = @union(only(room)) }

pub fn RoomSet.remove(edit self, room: Int) { self = @minus(only(room)) }

// Takes an amount for each room, and returns the table of each set's total.
pub fn totals(amounts: [Int; 3]) -> [Int; 8] {
  [a, b, c] = amounts
  [0, a, b, a + b, c, a + c, b + c, a + b + c]
}

test "a set's entry in the totals adds up just the rooms that it has" {
  amounts = [1, 10, 100]
  set = each(every_set)
  expect totals(amounts)[set.index]
    == [0, 1, 2].filter(room => set.has(room)).sum(room => amounts[room])
}

test "sets combine room by room" {
  one = each(every_set)
  other = each(every_set)
  room = each(0..3)
  expect one.union(other).has(room) == (one.has(room) or other.has(room))
  expect one.intersection(other).has(room) == (one.has(room) and other.has(room))
  expect one.minus(other).has(room) == (one.has(room) and not other.has(room))
  expect one.overlaps(other) == (one.intersection(other) != no_rooms)
}
