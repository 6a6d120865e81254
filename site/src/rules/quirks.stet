// What is wrong with the hotel.
import json { Json }

// `first_week` is when the trouble starts, and `odds` is the percentage of guests who run into it
// without looking for it. Repairs are in pounds.
pub table Quirk | first_week: Int | odds: Int | repair_cost: Int {
  towels        | 0               | 85        | 800
  pipes         | 0               | 60        | 1200
  gulls         | 1               | 55        | 500
  wifi          | 2               | 70        | 700
  pool          | 4               | 65        | 1000
  lift          | 6               | 35        | 1400
}

pub Quirk is Json

pub type Condition = sound | faulty | mended

// Whatever has been mended stays mended.
pub fn Quirk.condition(self, week: Int, mended: [Quirk]) -> Condition {
  if mended.has(self) { :mended } else if week >= @first_week { :faulty } else { :sound }
}

test "the pool is sound until it turns, and then faulty until it's mended" {
  expect Quirk.pool.condition(3, []) == :sound
  expect Quirk.pool.condition(4, [:lift]) == :faulty
  expect Quirk.pool.condition(9, [:pool]) == :mended
}
