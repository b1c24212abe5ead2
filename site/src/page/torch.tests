// The torch on the page: its switch, hanging it and taking it, and how it looks.
import shading { vec2 }
import test_tabs { BoundingBox, css }
import ../life/staging { middle_site }
import ./colors { colors_in, colors_near, is_snapper, is_wetsuit, is_white_hot, look }
import ./helpers {
  answer_to, build_at, figures_in, label_of, open_lagoon, open_paused_lagoon, pass_time, swim_to,
  zoom,
}

with test_tabs

test "the torch stays on while its key is held down" {
  set_time_limit(12m)
  tab = open_lagoon()
  tab.key_down("t")
  tab.key_repeat("t")
  expect tab.attribute("Torch", "aria-pressed") == "true"
}

test "while time is paused, the torch is hung on a cairn and taken back only from beside it" {
  set_time_limit(12m)
  tab = open_paused_lagoon()
  swim_to(tab, middle_site)
  nutrients = figures_in(tab, ".nutrients dd")
  expect answer_to(tab, "h") == "Swim nearer to a shelter to hang your torch."
  expect tab.attribute("Torch", "aria-pressed") == "false" and tab.is_visible("Hang the torch")

  _ = answer_to(tab, "c")
  expect answer_to(tab, "h") == "Your torch is hanging on Diver's Cairn."
  expect tab.attribute("Torch", "aria-pressed") == "true" and tab.is_visible("Take the torch")

  swim_to(tab, vec2(160, 80))
  expect answer_to(tab, "h") == "Your torch is on Diver's Cairn. Swim back for it."
  tab.press("t")
  expect tab.attribute("Torch", "aria-pressed") == "false" and tab.is_visible("Take the torch")

  swim_to(tab, middle_site)
  tab.click("Take the torch")
  pass_time(tab, 500ms)
  expect tab.is_visible("You have your torch again.") and tab.is_visible("Hang the torch")
  expect tab.attribute("Torch", "aria-pressed") == "false"
  expect figures_in(tab, ".nutrients dd") == nutrients
}

test "a diver who's sent to Far Rock by a press on it hangs the torch there, and takes it back" {
  set_time_limit(12m)
  tab = open_paused_lagoon()
  swim_to(tab, vec2(62, 53))
  expect answer_to(tab, "h") == "Your torch is hanging on Far Rock."
  expect answer_to(tab, "h") == "You have your torch again."
}

test "by night the torch lights the meadow ahead of the diver, and draws snappers into it" {
  set_time_limit(12m)
  tab = open_lagoon()
  tab.click("Torch")
  swim_to(tab, vec2(104, 66), time: 40s)
  look(tab)
  (ahead, behind) = (colors_near(tab, 127.0, 73.0, 8.0), colors_near(tab, 84.0, 62.0, 8.0))
  expect ahead.sum(color => color.g) > 2 * behind.sum(color => color.g)
  expect ahead.count(is_snapper) >= 8
}

test "a hung torch shows in front of a full reef, and by night it glows while the diver is dark" {
  set_time_limit(12m)
  tab = open_paused_lagoon()
  swim_to(tab, vec2(48, 75))
  tab.press("h")
  swim_to(tab, vec2(104, 66))
  tab.press("t")
  look(tab)
  expect colors_in(tab, 181, 324, 3, 16, stride: 1).count(is_wetsuit) >= 24

  tab.press("t")
  tab.click("Days")
  pass_time(tab, 9s)
  tab.click("Pause")
  look(tab)
  expect colors_near(tab, 48.0, 84.2, 0.5).all(is_white_hot)
  (ahead, behind) = (colors_near(tab, 127.0, 73.0, 8.0), colors_near(tab, 84.0, 62.0, 8.0))
  expect ahead.sum(color => color.g) < 3 * behind.sum(color => color.g) / 2

  tab.press("t")
  look(tab)
  expect not colors_near(tab, 48.0, 84.2, 0.5).any(is_white_hot)
}

test "no label covers a torch that hangs on a cairn just below Far Rock" {
  set_time_limit(12m)
  tab = open_paused_lagoon()
  x = each(F32(60), 64)
  _ = build_at(tab, vec2(x, 53))
  swim_to(tab, vec2(x, 64))
  cairn = tab.bounding_box(label_of("Diver's Cairn"))
  torch = BoundingBox {
    x: cairn.x + cairn.width / 2.0 - 2.5 * zoom,
    y: 56.0 * zoom,
    width: 4.0 * zoom,
    height: 5.0 * zoom,
  }

  expect tab.bounding_boxes(css(".labels li")).any(label => label.overlaps(torch))
  expect answer_to(tab, "h") == "Your torch is hanging on Diver's Cairn."
  expect not tab.bounding_boxes(css(".labels li")).any(label => label.overlaps(torch))
}
