expect range_label([4]) == "4"
expect range_label([2, 3, 7]) == "2–7"
expect range_label([1, 2, 8, 9]) == "?"

expect values_in_full([4]) == "4"
expect values_in_full([8, 9]) == "8 or 9"
expect values_in_full([1, 2, 3, 5, 7, 8, 9]) == "1–3, 5 or 7–9"

expect wager_outcome(1, 3) == "2 too many"

expect final_verdict([:you]) == "You win the match!"
expect final_verdict(Seat.all) == "You, Okoro and Vance share the match."
