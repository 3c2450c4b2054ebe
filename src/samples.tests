// Jobs that several modules' tests share.
import ./job { Goods, Job, Manifest, PalletCount, ProduceHeat }
import ./temperature { Celsius, Range }

const summer_json: [u8] = embed "../examples/summer.json"

// Frozen fish, milk and bananas, in a trailer with 13 rows of 2 slots.
pub fn summer() -> Job {
  job.read(summer_json) catch _ { panic("the example is a valid job") }
}

pub fn goods(
  name: Str,
  pallets: PalletCount,
  min: Celsius,
  max: Celsius,
  heat: ProduceHeat = 0.0,
) -> Goods {
  Goods { name, pallets, range: Range { min, max }, heat }
}

// The example's trailer, unit and forecast, with other goods.
pub fn carrying(take manifest: Manifest) -> Job { Job { ..summer(), goods: manifest } }
