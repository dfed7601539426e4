// The sample match, as the page saved it before there were guesses or readings.
import test_tabs { BrowserTab, css, open_blank_tab }

with test_tabs

const at_last_scores: Str = embed "golden/before_readings_scored.json"
const at_inscription: Str = embed "golden/before_readings_revealed.json"

fn open_saved(saved: Str) -> BrowserTab {
  tab = open_blank_tab()
  tab.store(:local, "match", saved)
  tab.visit("/")
  tab
}

test "a match that was saved at the last deal's scores goes on" {
  tab = open_saved(at_last_scores)
  expect tab.is_visible("Deal 4 is over.")
  expect tab.texts(css(".score")) == ["42 points", "34 points", "41 points"]
}

test "a match that was finished keeps its totals and its winner, and has no Reading row" {
  tab = open_saved(at_inscription)
  expect tab.texts(css(".results tbody tr > :first-child"))
    == ["Deal 1", "Deal 2", "Deal 3", "Deal 4", "Total"]
  expect tab.texts(css(".total")) == ["34", "42", "41"]
  expect tab.is_visible("Okoro wins the match.")
  expect tab.count(css(".gilded")) == 12
}
