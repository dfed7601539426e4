import ./cipher { all_values }

expect range_label([4]) == "4"
expect range_label([2, 3, 7]) == "2–7"
expect range_label([1, 2, 8, 9]) == "?"

expect values_in_full([4]) == "4"
expect values_in_full([8, 9]) == "8 or 9"
expect values_in_full([1, 2, 3, 5, 7, 8, 9]) == "1–3, 5 or 7–9"

expect wager_outcome(1, 3) == "2 too many"

expect final_verdict([:you]) == "You win the match!"
expect final_verdict(Seat.all) == "You, Okoro and Vance share the match."

// Reads "1–3, 5 or 7" as a player would.
fn values_named_by(text: Str) -> List<Value> {
  ranges = text.replace(" or ", ", ").split_text(", ").list().map(part => {
    (low, high) = part.cut_text("–")
    (number_in(low), number_in(high else low))
  })

  all_values.filter(value => ranges.any(((low, high)) => low <= value <= high))
}

fn number_in(text: Str) -> Int { text.to_int() else panic("that isn't a number") }

test "each of the 511 sets of values reads back from its words, and its ends from its label" {
  for bits in 1..512 {
    values = all_values.filter(value => ((bits >> (value - 1)) & 1) == 1)
    expect values_named_by(values_in_full(values)) == values

    labeled = values_named_by(range_label(values).replace("?", "1–9"))
    expect (labeled.min(), labeled.max()) == (values.min(), values.max())
  }
}

test "several guesses that are settled at once are all named" {
  erased = [
    Erasure { sign: 0, value: 5, cause: :ruled_out },
    Erasure { sign: 1, value: 4, cause: :confirmed },
    Erasure { sign: 2, value: 6, cause: :ruled_out },
    Erasure { sign: 5, value: 1, cause: :confirmed },
  ]
  expect settled_news(erased)
    == "You were right: Cross is 4 and Mill is 1. "
      + "Your guesses of 5 for Gate and 6 for Tent are ruled out, and rubbed out."
  expect pencil_news(erased) == ""
}
