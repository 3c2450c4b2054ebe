// Fills compartments with as many pallets as their slots and temperatures allow. A draft only
// counts pallets, so that the search can make a great many.
import ./job { Goods }
import ./rooms { RoomSet, every_set, no_rooms, only }
import ./temperature { Range }

// A compartment for by_anchors to fill. The anchor is the goods whose range sets its thermostat, so
// one pallet of them always stays there. Any goods may join it that can stand all of
// `temperatures`.
pub data Room { slots: Size, anchor: Size?, temperatures: Range }

// A room with no anchor stays empty.
pub fn Room.admits(self, goods: Goods) -> Bool {
  @anchor is not none
    and goods.range.min <= @temperatures.min
    and @temperatures.max <= goods.range.max
}

pub type Draft {
  pub readonly rooms: List<Room>,
  pub readonly counts: List<[Size; 3]>,  // For each of the goods, its pallets in each room.
  used: [Size; 3],
}

// Returns a draft that has only the anchors. There has to be a pallet for each.
pub fn Draft.new(rooms: [Room], goods_count: Size) -> Draft {
  var draft = Draft { rooms, counts: List.filled(goods_count, [0; 3]), used: [0; 3] }
  for index, room in rooms {
    if room.anchor is some(anchor) { draft.add(anchor, index) }
  }

  draft
}

pub fn Draft.pallet_count(self) -> Int { @used.sum() }

fn Draft.add(edit self, goods: Size, room: Size) {
  @counts[goods][room] += 1
  @used[room] += 1
}

pub fn Draft.can_remove(self, goods: Size, room: Size) -> Bool {
  @counts[goods][room] > if @rooms[room].anchor == goods { 1 } else { 0 }
}

pub fn Draft.remove(edit self, goods: Size, room: Size) {
  require @can_remove(goods, room)

  @counts[goods][room] -= 1
  @used[room] -= 1
}

// Adds one pallet, and if the rooms that admit it are full, moves others along to make space. It
// skips the rooms that are `stuck`, and adds to those the ones that it searches.
fn Draft.place(
  edit self,
  manifest: [Goods],
  goods: Size,
  by_preference: [Size],
  edit stuck: [Bool; 3],
) -> Bool {
  for room in by_preference {
    if @used[room] < @rooms[room].slots and @rooms[room].admits(manifest[goods]) {
      @add(goods, room)
      return true
    }
  }

  for room in by_preference {
    if stuck[room] or not @rooms[room].admits(manifest[goods]) { continue }

    stuck[room] = true
    for other in 0..manifest.size {
      if @can_remove(other, room) and @place(manifest, other, by_preference, edit stuck) {
        @remove(other, room)
        @add(goods, room)
        return true
      }
    }
  }

  false
}

// Adds as many pallets as can be added. Where not all fit, goods that come earlier in `order` win.
// Each goes in the first room of `by_preference` that it can.
pub fn Draft.fill(edit self, manifest: [Goods], order: [Size], by_preference: [Size]) {
  var stuck = [false; 3]
  for goods in order {
    for _ in @counts[goods].sum()..manifest[goods].pallets {
      if not @place(manifest, goods, by_preference, edit stuck) { break }
      stuck = [false; 3]
    }
  }
}

// Says how many pallets `fill` would load, without placing any. For each set of rooms, it has the
// number of pallets that any of them admits.
pub data Supply { admitted: [Int; 8] = [0; 8] }

// Adds pallets that can go in any room of the set `rooms`.
pub fn Supply.add(edit self, rooms: RoomSet, pallets: Int) {
  for set in every_set {
    if set.overlaps(rooms) { @admitted[set.index] += pallets }
  }
}

// The rooms' slots don't matter here, so one Supply serves every position of the walls.
pub fn Supply.new(manifest: [Goods], rooms: [Room]) -> Supply {
  var supply = Supply {}
  for position, goods in manifest {
    var admitting = no_rooms, movable = goods.pallets
    for index, room in rooms {
      if room.admits(goods) { admitting.add(index) }
      if room.anchor == position {
        supply.add(only(index), 1)
        movable -= 1
      }
    }

    supply.add(admitting, movable)
  }

  supply
}

// Some set of rooms runs out of pallets, and the rest run out of slots (Hall's theorem).
pub fn Supply.most_pallets(self, slots: [Int; 3]) -> Int {
  var most = Int.max_value()
  for set in every_set {
    var pallets = @admitted[set.index]
    for room, count in slots {
      if not set.has(room) { pallets += count }
    }

    most = min(most, pallets)
  }

  most
}
