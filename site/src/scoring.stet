// What a deal is worth to a scholar.
import ./deals { deal_count, rounds_in }

pub const exact_bonus = 10
pub const near_bonus = 3

// Each win is a point, and there's a bonus for a wager that's exact or just one off.
pub fn points(wager: Size, wins: Size) -> Int {
  claim result
    == wins
      + if wins == wager { 10 } else if wins == wager + 1 or wins == wager - 1 { 3 } else { 0 }

  bonus = match (wins - wager).abs() {
    0 => exact_bonus
    1 => near_bonus
    else => 0
  }

  wins + bonus
}

// Nobody is better off for missing a wager, even by winning every round of the longest deal.
pub proof fn an_exact_wager_pays_best(wager: Size, wins: Size) {
  require wins != wager, wins <= rounds_in(deal_count)

  claim points(wager, wins) < points(wager, wager)
}

expect [0, 1, 2, 3, 4].map(wins => points(2, wins)) == [0, 4, 12, 6, 4]
expect points(0, 0) == 10
