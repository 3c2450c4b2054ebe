// The places where the walls can stand.
import ./cooling { Load }
import ./job { Job }
import ./loading { Loading }

// One position of the walls, with nothing loaded yet. Past its compartments, `slots` has 0.
pub data Layout { rows: List<Size>, slots: [Int; 3], empty: Load }

// Returns each way to divide `rows` among `count` compartments, so that each has at least one.
fn divisions(rows: Size, count: Int) -> List<List<Size>> {
  if count == 1 {
    return if rows > 0 { [[rows]] } else { [] }
  }

  var all = List<List<Size>>()
  for last in 1..rows {
    for front in divisions(rows - last, count - 1) { all.push(front + [last]) }
  }

  all
}

// Returns each layout that has this many compartments.
pub fn layouts(job: Frozen<Job>, count: Int) -> List<Layout> {
  divisions(job.trailer.rows(count), count).map(rows => {
    var slots = [0; 3]
    for index, length in rows { slots[index] = length * job.trailer.pallets_per_row }
    Layout { rows, slots, empty: Loading(job, rows).load() }
  })
}
