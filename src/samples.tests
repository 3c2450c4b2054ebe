// Jobs and plans that several modules' tests share.
import ./exhaustive { Score }
import ./job { Goods, Job, Manifest, PalletCount, ProduceWatts }
import ./loading { Loading }
import ./plan { Plan }
import ./search
import ./temperature { Celsius, Range }

const summer_json: [u8] = embed "../examples/summer.json"
const winter_json: [u8] = embed "../examples/winter.json"

// Frozen fish, milk and bananas, in a trailer with 13 rows of 2 slots.
pub fn summer() -> Job {
  job.read(summer_json) catch _ { panic("the example is a valid job") }
}

// The same in frost, with a heater in each compartment.
pub fn winter() -> Job {
  job.read(winter_json) catch _ { panic("the example is a valid job") }
}

pub fn goods(
  name: Str,
  pallets: PalletCount,
  min: Celsius,
  max: Celsius,
  heat: ProduceWatts = 0.0,
) -> Goods {
  Goods { name, pallets, range: Range { min, max }, heat }
}

// The example's trailer, unit and forecast, with other goods.
pub fn carrying(take manifest: Manifest) -> Job { Job { ..summer(), goods: manifest } }

// A trailer that has only its walls, with this many rows in each compartment. With no rows given,
// it has no walls either.
pub fn empty_plan(given: Job, rows: [Size] = []) -> Plan {
  all_rows: List<Size> = if rows.is_empty() { [given.trailer.rows(1)] } else { rows }
  plan.approve(Loading(Frozen.of(given), all_rows)) catch _ { panic("an empty trailer holds") }
}

pub fn planned(job: Job) -> Plan { search.run(Frozen.of(job)).outcome.plan }

// Lower is better.
pub fn score(plan: Plan) -> Score { (-plan.loading.pallet_count(), plan.time) }
