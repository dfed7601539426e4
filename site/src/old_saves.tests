// The sample match, as the page saved it before there were guesses, readings or sorted hands.
import test_tabs { css }
import ./opening { open_page }
import ./steps { hand_of, score_row }

with test_tabs

const at_last_scores: Str = embed "golden/before_readings_scored.json"
const at_inscription: Str = embed "golden/before_readings_revealed.json"
const in_last_deal: Str = embed "golden/before_sorted_hands.json"

test "a match that was saved at the last deal's scores goes on to the reading" {
  tab = open_page(at_last_scores)
  expect tab.is_visible("Deal 4 is over.")
  expect tab.texts(css(".score")) == ["42 points", "34 points", "41 points"]
  tab.click("On to the reading")
  expect tab.texts(css(".counts dd")) == ["12", "0", "15"] and tab.count(css(".stele")) == 0
  tab.click("Seal my reading")
  expect score_row(tab, "Reading").starts_with("24 12 right, 0 wrong |")
  expect tab.texts(css(".total"))[0] == "58"
}

test "a match that was finished keeps its totals and its winner, and has no Reading row" {
  tab = open_page(at_inscription)
  expect tab.texts(css(".results tbody tr > :first-child"))
    == ["Deal 1", "Deal 2", "Deal 3", "Deal 4", "Total"]
  expect tab.texts(css(".total")) == ["34", "42", "41"]
  expect tab.is_visible("Okoro wins the match.")
  expect tab.count(css(".gilded")) == 12 and tab.count(css(".correction, .stele [role='tab']")) == 0
}

test "a match that was saved before hands were sorted opens with its hand in order" {
  expect hand_of(open_page(in_last_deal)) == ["Tent", "Dart", "Flag", "Eye", "Crown"]
}
