// What the rivals say, and how they look, as a deal goes their way or doesn't.
import test_tabs { css, role }
import ./opening { laptop, open_at }
import ./steps { play_deal }

with test_tabs

test "the rivals take a deal well or badly, by their wagers" {
  tab = open_at(1, :scored)
  expect tab.is_visible(role(:img, "Okoro, looking vexed"))
  expect tab.is_visible(role(:img, "Vance, looking pleased"))
  expect tab.texts(css(".remark")) == ["A most instructive failure.", "I shall publish at once!"]
}

test "a rival who has just enough wins is glad to lose the last round, and one who's over is silent" {
  tab = open_at(1, :translating, :mouse, laptop)
  play_deal(tab, "Rake", ["Rake", "Tree", "Wave", "Reed"])
  expect tab.texts(css(".okoro .stake, .vance .stake")) == ["Won 2, wagered 1", "Won 2, wagered 2"]
  expect tab.texts(css(".vance .remark")) == ["Lost on purpose, naturally."]
  expect tab.count(css(".okoro .remark")) == 0
}

test "a rival who ends one short blames the scribe" {
  tab = open_at(4, :translating, :mouse, laptop)
  play_deal(tab, "Flag", ["Tent", "Flag", "Eye", "Moon", "Jar", "Crown", "Moth"])
  expect tab.texts(css(".vance .stake")) == ["Won 1, wagered 2"]
  expect tab.texts(css(".vance .remark")) == ["The scribe was plainly drunk."]
  expect tab.texts(css(".okoro .remark")) == ["Just as my notes predicted."]
}
