// A mix is a trailer that a search is loading one pallet at a time. It knows each pallet only by
// its kind, so that goods which differ only in name aren't tried in each other's places.
import ./cooling { Load }
import ./job { Goods, Job }
import ./layout { Layout }
import ./loading { Loading, with_pallets }
import ./rooms { RoomSet, no_rooms }
import ./temperature { Range }

// Goods that differ only in name. `heat` is one pallet's, in a zone's units, and `lines` has their
// positions in the job.
pub data Kind { range: Range, heat: Int, pallets: Int, lines: List<Size> }

// Returns them from the coolest to the hottest.
pub fn kinds(manifest: [Goods]) -> List<Kind> {
  List
    .filled_by(manifest.size, line => Size(line))
    .filter(line => manifest[line].pallets > 0)
    .group_by(line => (manifest[line].range, manifest[line].pallet_heat()))
    .map(((range, heat), lines) => {
      Kind { range, heat, pallets: lines.sum(line => manifest[line].pallets), lines }
    })
    .sorted_by(kind => kind.heat)
}

// For each room, the temperatures that goods have to stand to go there. It's none if the room stays
// empty.
pub type Exposures = [Range?; 3]

pub fn Kind.stands(self, exposure: Range?) -> Bool {
  exposure is some(range) and @range.min <= range.min and range.max <= @range.max
}

// Returns the rooms that this kind can go in.
pub fn Kind.rooms(self, exposures: Exposures) -> RoomSet {
  var rooms = no_rooms
  for room, exposure in exposures {
    if @stands(exposure) { rooms.add(room) }
  }

  rooms
}

pub data Pallet { kind: Size, room: Size }

// `free` has each room's free slots.
pub data Mix { load: Load, free: [Int; 3], aboard: List<Pallet> = [] }

pub fn Mix.with_pallet(self, pallet: Pallet, manifest: [Goods], kinds: [Kind]) -> Mix {
  var next = Mix { ..self, aboard: @aboard + [pallet] }
  edit zone = next.load.zones[pallet.room]
  zone = with_pallets(zone, manifest[kinds[pallet.kind].lines[0]], 1)
    else panic("a pallet only goes in a room whose temperatures it stands")
  next.free[pallet.room] -= 1
  next
}

// Loads the pallets in this order. Each comes from the first line of its kind that has any left.
pub fn loading(job: Frozen<Job>, kinds: [Kind], layout: Layout, pallets: [Pallet]) -> Loading {
  claim identical(result.job, job)

  var loaded = Loading(job, layout.rows)
  for pallet in pallets {
    line = kinds[pallet.kind].lines.first_where(each => loaded.left_behind[each] > 0)
      else panic("a mix keeps to the job's pallets")
    loaded.put(line, pallet.room) catch _ { panic("a mix keeps to its slots and ranges") }
  }

  loaded
}
