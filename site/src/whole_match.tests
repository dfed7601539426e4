// Long sessions on the page: a match from its first move to its last, and steps at random.
import test_tabs { css, open_tab }
import ./opening { open_at }
import ./steps { all_cards, play_deal, score_row, translate_first_ready, wait_out_second_tap }

with test_tabs

test "a fresh match can be played to its end" {
  set_time_limit(120s)
  tab = open_tab("/")
  for rounds in 4..=7 {
    translate_first_ready(tab)
    tab.click("Wager {rounds}")
    for round in 1..=rounds {
      tab.click(css(".hand button:last-child"))
      tab.click(if round == rounds { "Score the deal" } else { "Next round" })
    }

    expect tab.count(all_cards()) == 2
    wait_out_second_tap()
    tab.click(if rounds == 7 { "On to the reading" } else { "Next deal" })
  }

  tab.click("Seal my reading")
  expect Set.of(tab.texts(css(".carving text"))).size == 27
}

test "the whole sample match, with its cards wherever they lie, ends as it always has" {
  set_time_limit(120s)
  tab = open_at(1, :translating)
  deals: List<(Str, List<Str>)> = [
    ("Rake", ["Rake", "Tree", "Wave", "Reed"]),
    ("Tent", ["Tent", "Tree", "Moon", "Knot", "Crown"]),
    ("Fish", ["Tent", "Fish", "Moon", "Wave", "Boat", "Knot"]),
    ("Flag", ["Tent", "Flag", "Eye", "Moon", "Jar", "Crown", "Moth"]),
  ]
  for (translated, cards) in deals {
    play_deal(tab, translated, cards)
    tab.click("Score the deal")
    wait_out_second_tap()
    tab.click(if cards.size == 7 { "On to the reading" } else { "Next deal" })
  }

  tab.click("Seal my reading")
  expect score_row(tab, "Total") == "58 | 82 | 74"
}

test "random clicks break nothing" {
  set_time_limit(120s)
  open_at(each(1, 4), :playing).run_random_steps(80)
}
