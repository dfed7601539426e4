import test_tabs { css }
import ./sample_match { open_at }

with test_tabs

test "one card is translated, and its value is ruled out for the rest of its script" {
  tab = open_at(1, :translating)
  expect tab.texts(css(".hand .nickname")) == ["Rake", "Tree", "Wave", "Reed", "Jar", "Dart"]
  expect tab.texts(css(".hand .worth")) == ["1–8", "1–8", "?", "7", "?", "5"]

  tab.click("Translate Rake, worth 1–8")
  tab.click(css(".hand button", showing: "Wave"))
  expect tab.texts(css(".hand .worth")) == ["3", "1–8", "?", "7", "?", "5"]
  expect tab.count(css(".hand button:nth-child(2) .gauge .possible")) == 7
  expect tab.count(css(".hand button:nth-child(2) .gauge .possible:nth-child(3)")) == 0
}
