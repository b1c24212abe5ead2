// Tagging a fish, and what its card says.
import shading { vec2 }
import test_tabs { becomes_true, css }
import ../life/staging { far_right_site, open_water }
import ./colors { colors_in, is_white_hot, look }
import ./helpers { figures_in, open_lagoon, open_paused_lagoon, pass_time, press_at, swim_to }

with test_tabs

test "tagging rings the nearest fish, and shows what it thinks of its home" {
  set_time_limit(12m)
  tab = open_paused_lagoon()
  tab.click("Tag a fish")
  pass_time(tab, 3s)
  expect tab.texts(css(".tag-card dt")) == ["Cathedral (home)"]
  expect [34, 58, 82].has(figures_in(tab, ".tag-card dd")[0])
  expect tab.is_visible("As things stand, it will stay. Another shelter must lead by more than 30.")
  look(tab)
  expect colors_in(tab, 432, 160, 48, 48).count(is_white_hot) >= 4

  tab.press("f")
  look(tab)
  expect tab.count(css(".tag-card")) == 0
  expect not colors_in(tab, 432, 160, 48, 48).any(is_white_hot)
}

test "a disturbed fish's card names its next home, and later a shelter that it's forgetting" {
  set_time_limit(12m)
  tab = open_lagoon()
  swim_to(tab, vec2(48, 75), time: 4s)
  tab.click("Tag a fish")
  tab.click("Months")
  expect becomes_true(60s, () => tab.has_text(css(".tag-card"), "it will move"))
  best = tab.texts(css(".tag-card dt"))[0]
  expect tab.texts(css(".tag-card p")).last()
    == "As things stand, it will move to {best} at dawn, unless other fish move first."
  expect becomes_true(60s, () => tab.texts(css(".tag-card dd")).last() == "forgotten by dawn")

  // This is the card at its widest.
  tab.click("Pause")
  tab.resize(667, 300)
  pass_time(tab, 250ms)
  rows = tab.bounding_boxes(css(".tag-card dl div"))
  expect tab.is_visible("forgotten by dawn") and rows.all(row => row.height < 20.0)
}

test "a fish that the torch has won over is shown as fond of its home, on one line on a phone" {
  set_time_limit(12m)
  tab = open_lagoon()
  swim_to(tab, far_right_site, time: 8s)
  for key in ["c", "h", "3"] { tab.press(key) }
  press_at(tab, open_water)
  expect becomes_true(60s, () => tab.texts(css(".date")) == ["Day 12 · Dusk"])
  tab.click("Pause")
  swim_to(tab, vec2(175, 48), time: 8s)
  tab.click("Tag a fish")
  pass_time(tab, 500ms)
  expect tab.texts(css(".tag-card .home dt")) == ["Diver's Cairn (home)"]
  expect tab.texts(css(".tag-card .fond")) == tab.texts(css(".tag-card .home .fond"))
  expect tab.texts(css(".tag-card .fond")) == ["fond +40"]

  for (width, height) in [(375, 700), (667, 300)] {
    tab.resize(width, height)
    pass_time(tab, 250ms)
    expect tab.bounding_boxes(css(".tag-card dl div")).all(row => row.height < 20.0)
  }
}
