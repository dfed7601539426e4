// A sign's range, and its middle. A card's label, its place in the hand and its sign's place in the
// chart all come from here, so they agree.
import ./cipher { Value }

// The least and the most that a sign could be worth.
pub data ValueRange { low: Value, high: Value }

// The values have to be in rising order, as the notebook gives them.
pub fn range_of(values: [Value]) -> ValueRange {
  require not values.is_empty()

  ValueRange { low: values[0], high: values[values.size - 1] }
}

// This is the middle as a whole number, for putting ranges in order.
pub fn ValueRange.twice_the_middle(self) -> Int { @low + @high }

pub fn ValueRange.middle(self) -> F64 { F64(@twice_the_middle()) / 2.0 }

expect range_of([2, 3, 7]) == ValueRange { low: 2, high: 7 }
expect (range_of([2, 3, 7]).middle(), range_of([4]).middle()) == (4.5, 4.0)
