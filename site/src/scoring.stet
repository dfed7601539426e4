// What a deal is worth to a scholar.
pub const exact_bonus = 10
pub const near_bonus = 3

// Each win is a point, and there's a bonus for a wager that's exact or just one off.
pub fn points(wager: Size, wins: Size) -> Int {
  bonus = match (wins - wager).abs() {
    0 => exact_bonus
    1 => near_bonus
    else => 0
  }

  wins + bonus
}

expect [0, 1, 2, 3, 4].map(wins => points(2, wins)) == [0, 4, 12, 6, 4]
expect points(0, 0) == 10
