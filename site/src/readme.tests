// Follows the README's example, with the save and the verdicts that are printed there.
import json
import test_tabs { css }
import ./game { Game }
import ./opening { open_page }
import ./steps { card, hand_of }

with test_tabs

const readme: Str = embed "../../README.md"

fn pasted_save() -> Str {
  rest = readme.cut_text(`localStorage.setItem("match", '`).1 else panic("the README has no save")
  rest.cut('\'').0
}

test "the README's save is the sample match" {
  expect json.try_decode<Game>(pasted_save()) == Game(1)
}

test "the README's first deal runs as shown" {
  tab = open_page(pasted_save())
  expect hand_of(tab) == ["Rake", "Tree", "Wave", "Jar", "Dart", "Reed"]
  tab.click("Translate Rake, worth 1–8")
  expect tab.is_visible("Rake, worth 3")
  tab.click("Wager 2")
  for name in ["Rake", "Tree", "Wave", "Reed"] {
    tab.click(card(name))
    expect readme.contains("| {name} | {tab.texts(css(".prompt h3"))[0]} |")
    tab.click(if name == "Reed" { "Score the deal" } else { "Next round" })
  }

  // The scores lie as the scholars sit: Okoro, you and Vance.
  expect tab.texts(css(".score")) == ["5 points", "12 points", "12 points"]
}
