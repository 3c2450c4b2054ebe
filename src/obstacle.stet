// Why a pallet stays behind, or a whole loading is rejected.
import ./cooling { Trouble }
import ./temperature { Celsius, Range }

// The cases are in the order that they're checked: the first two by `Loading.put`, and the other
// two by `plan.approve`.
pub type Obstacle =
  | no_free_slot
  | no_overlap
  | no_setting(Range)  // The dial has none in this safe range.
  | weather(trouble: Trouble, outside: Celsius)
