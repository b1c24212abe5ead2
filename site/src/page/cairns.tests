// Building a cairn, and taking one back with U. The logbook's button for that is in
// take_back_button.tests.
import shading { vec2 }
import test_tabs { becomes_true, css }
import ../life/staging { cairn_sites, far_left_site, middle_site, over_lone_rock }
import ./colors { colors_near, is_stone, look }
import ./helpers {
  answer_to, build_at, first_shelters, labeled_shelters, let_messages_go, messages, open_lagoon,
  open_paused_lagoon, open_with_two_cairns, pass_time, swim_to, texts_under,
}

with test_tabs

test "a cairn appears under the diver, but not beside another shelter" {
  set_time_limit(12m)
  tab = open_lagoon()
  swim_to(tab, middle_site, time: 4s)
  tab.click("Build a cairn")
  pass_time(tab, 500ms)
  expect tab.is_visible(
    "You've built Diver's Cairn. No fish will shelter there until it has seen it."
  )
  expect labeled_shelters(tab).last() == "Diver's Cairn"

  tab.press("c")
  pass_time(tab, 3s)
  expect tab.is_visible("That's too near Diver's Cairn. Swim out over open seabed.")
  expect tab.count(css(".labels li")) == 6
  look(tab)
  expect colors_near(tab, 90.0, 70.5, 3.0).count(is_stone) >= 15
}

test "in a new lagoon, there's no cairn to take back" {
  set_time_limit(12m)
  tab = open_paused_lagoon()
  expect answer_to(tab, "u") == "You have no cairn to take back."
  expect labeled_shelters(tab) == first_shelters
  tab.click("Logbook")
  expect tab.texts(css(".choices button")) == ["Back to the water"]
}

test "with no cairn to take back, U leaves the torch hanging and switched on" {
  set_time_limit(12m)
  tab = open_paused_lagoon()
  swim_to(tab, over_lone_rock)
  expect answer_to(tab, "h") == "Your torch is hanging on Lone Rock."
  expect answer_to(tab, "u") == "You have no cairn to take back."
  expect tab.attribute("Torch", "aria-pressed") == "true" and tab.is_visible("Take the torch")
  expect answer_to(tab, "h") == "You have your torch again."
}

test "a cairn that's taken back leaves the picture and the logbook, and makes way for another" {
  set_time_limit(12m)
  tab = open_paused_lagoon()
  _ = build_at(tab, middle_site)
  expect build_at(tab, vec2(84, 58)) == "That's too near Diver's Cairn. Swim out over open seabed."
  look(tab)
  expect colors_near(tab, 90.0, 70.5, 3.0).count(is_stone) >= 15

  expect answer_to(tab, "u") == "You've taken back Diver's Cairn."
  look(tab)
  expect not colors_near(tab, 90.0, 70.5, 3.0).any(is_stone)
  expect labeled_shelters(tab) == first_shelters
  tab.click("Logbook")
  expect texts_under(tab, "Shelter") == first_shelters

  tab.click("Back to the water")
  expect answer_to(tab, "c")
    == "You've built Diver's Cairn. No fish will shelter there until it has seen it."
}

test "four cairns are taken back newest first, and then four can be built again, but no fifth" {
  set_time_limit(12m)
  tab = open_paused_lagoon()
  names = ["Diver's Cairn", "Lantern Cairn", "Pilgrim Cairn", "Last Cairn"]
  for site in cairn_sites { _ = build_at(tab, site) }
  expect tab.is_disabled("Build a cairn")
  for _, name in reverse names {
    expect answer_to(tab, "u") == "You've taken back {name}."
    expect not tab.is_disabled("Build a cairn")
  }

  expect answer_to(tab, "u") == "You have no cairn to take back."
  for k, site in cairn_sites {
    expect build_at(tab, site).starts_with("You've built {names[k]}.")
  }

  expect tab.is_disabled("Build a cairn")
  expect build_at(tab, vec2(190, 61)) == "You have no stones left."
}

test "the torch comes back with its own cairn, from afar, and its switch stays as it was" {
  set_time_limit(12m)
  tab = open_paused_lagoon()
  _ = build_at(tab, middle_site)
  tab.press("h")
  _ = build_at(tab, far_left_site)
  is_on = each(true, false)
  if not is_on { tab.press("t") }
  expect answer_to(tab, "u") == "You've taken back Lantern Cairn."
  expect answer_to(tab, "h") == "Your torch is on Diver's Cairn. Swim back for it."

  swim_to(tab, vec2(160, 80))
  expect answer_to(tab, "u") == "You've taken back Diver's Cairn."
  expect tab.attribute("Torch", "aria-pressed") == "{is_on}" and tab.is_visible("Hang the torch")
}

test "two quick presses of U take back two cairns" {
  set_time_limit(12m)
  tab = open_with_two_cairns()
  let_messages_go(tab)
  tab.set_frame_rate(60)
  tab.press("u")
  pass_time(tab, 100ms)
  tab.press("u")
  pass_time(tab, 500ms)
  expect messages(tab) == ["You've taken back Diver's Cairn.", "You've taken back Lantern Cairn."]
  expect labeled_shelters(tab) == first_shelters
}

test "U, H, T and 3 do nothing while the logbook or the guide is open, nor once it's closed" {
  set_time_limit(12m)
  tab = open_with_two_cairns()
  let_messages_go(tab)
  tab.click(each("Logbook", "Guide"))
  for key in ["u", "h", "t", "3"] { tab.press(key) }
  expect not becomes_true(5s, () => not messages(tab).is_empty())

  expect answer_to(tab, "escape") == "" and tab.count(css("dialog")) == 0
  expect labeled_shelters(tab).size == 7
  expect tab.attribute("Torch", "aria-pressed") == "false" and tab.is_visible("Hang the torch")
  expect tab.attribute("Pause", "aria-pressed") == "true"
  expect tab.texts(css(".date")) == ["Day 1 · Daytime"]
  expect answer_to(tab, "u") == "You've taken back Lantern Cairn."
}
