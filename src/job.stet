// All that the dispatcher enters.
import json { Json }
import printf
import unicode
import ./balance { heat_per_watt }
import ./temperature { Range }
import ./trailer { Trailer }
import ./unit { Unit }

// What the plan prints where there's no pallet.
pub const empty_label = "(empty)"

pub type Name = Text
  where not it.is_blank() and not appearance(it).is_empty(), "can't be blank",
    appearance(it.trim()) != empty_label, "can't be (empty), which marks a slot with no pallet"

pub type PalletCount = Int where 0 <= it <= 1_000_000

// The watts that one pallet of produce gives off.
pub type ProduceWatts = Decimal(1) where 0.0 <= it <= 10_000.0

// Pallets that are all alike.
pub data Goods { name: Name, pallets: PalletCount, range: Range, heat: ProduceWatts = 0.0 }

pub type Manifest = List<Goods> where has_distinct_names(it), "has the same name twice"

pub data Job { forecast: Range, goods: Manifest, trailer: Trailer, unit: Unit }
  where forecast.max <= unit.hottest_rated(),
    "forecast_c.max is above the last of unit.outside_c, so the unit's capacity isn't known"

pub Goods is Json {
  range as "range_c"
  heat as "heat_w"
}

pub Job is Json { forecast as "forecast_c" }

pub fn Job.has_produce(self) -> Bool { @goods.any(goods => goods.heat > 0.0) }

pub fn Job.without_heaters(self) -> Job { Job { ..self, unit: @unit.without_heaters() } }

// Returns what one pallet gives off, in the units of a balance.ProduceHeat.
pub fn Goods.pallet_heat(self) -> Int { @heat.units * (heat_per_watt / 10) }

pub fn Goods.printed_name(self) -> Text { printf.replace_control_chars(@name) }

// What can be seen of a printed name. That leaves out invisible characters, the kind of each space,
// any spaces at the ends, and whether an accent was typed apart from its letter.
fn appearance(name: Str) -> Text {
  var visible = ""
  for char in printf.replace_control_chars(name).chars {
    if not unicode.is_default_ignorable(char) {
      visible.push_char(if char.is_space() { ' ' } else { char })
    }
  }

  unicode.nfc(visible.trim())
}

// Names are compared as they're printed too, since that's all that the dock sees.
fn has_distinct_names(goods: [Goods]) -> Bool {
  Set.of(goods.map(each => each.name.trim())).size == goods.size
    and Set.of(goods.map(each => appearance(each.name))).size == goods.size
}

// An unknown field is refused, since a misspelled heat_w would otherwise count as no heat.
pub fn read(source: [u8]) -> Job { json.decode_strict<Job>(source) }
