// The logbook's button that takes back a cairn, and the presses that it has to ignore.
import test_tabs { css }
import ./helpers {
  first_shelters, let_messages_go, messages, open_with_two_cairns, pass_time, texts_under,
}

with test_tabs

// The button's label changes with the cairn that it names, so this finds it by its place.
const take_back_button = css(".choices button:last-child")

test "on a phone, the logbook's button takes back each cairn by name, and no message covers it" {
  set_time_limit(12m)
  tab = open_with_two_cairns()
  tab.resize(375, 700)
  tab.click("Logbook")
  for (name, rows_left) in [("Lantern Cairn", 6), ("Diver's Cairn", 5)] {
    (button, table) = (tab.bounding_box("Take back {name}"), tab.bounding_box(css(".data-table")))
    expect button.y >= table.y + table.height and button.x + button.width <= 375.0
    expect not tab.bounding_boxes(css(".toast")).any(toast => toast.overlaps(button))
    for part in ["html", ".logbook", ".data-table"] {
      expect not tab.overflows_horizontally(css(part))
    }

    tab.click("Take back {name}")
    pass_time(tab, 500ms)
    expect tab.is_visible("You've taken back {name}.")
    expect texts_under(tab, "Shelter").size == rows_left
  }

  expect tab.texts(css(".choices button")) == ["Back to the water"]
  expect tab.is_focused(css(".choices"))
}

test "a double click takes back one cairn whenever it comes, and a later press takes the next" {
  set_time_limit(12m)
  (width, height, gap) = each((1280, 720, 100ms), (667, 375, 300ms))
  tab = open_with_two_cairns()
  tab.resize(width, height)

  // The button's name is brought up to date five times a second.
  for delay in [300ms, 370ms, 440ms] {
    tab.set_frame_rate(4)
    let_messages_go(tab)
    tab.set_frame_rate(60)
    tab.press("l")
    pass_time(tab, delay)
    tab.click("Take back Lantern Cairn")
    pass_time(tab, gap)
    tab.click(take_back_button)
    pass_time(tab, 1s)
    expect messages(tab) == ["You've taken back Lantern Cairn."]
    expect texts_under(tab, "Shelter").size == 6
    if delay < 440ms {
      for key in ["escape", "c"] { tab.press(key) }
    }

    pass_time(tab, 50ms)
  }

  tab.click("Take back Diver's Cairn")
  pass_time(tab, 250ms)
  expect tab.is_visible("You've taken back Diver's Cairn.")
  expect texts_under(tab, "Shelter") == first_shelters
}

test "a double tap takes back one cairn, and a tap one second later takes the next" {
  set_time_limit(12m)
  tab = open_with_two_cairns(has_touch_screen: true)
  tab.resize(375, 700)
  let_messages_go(tab)
  tab.set_frame_rate(60)
  tab.tap("Logbook")
  tab.tap("Take back Lantern Cairn")
  pass_time(tab, each(100ms, 300ms))
  tab.tap(take_back_button)
  pass_time(tab, 1s)
  expect messages(tab) == ["You've taken back Lantern Cairn."]
  expect texts_under(tab, "Shelter").size == 6

  tab.tap("Take back Diver's Cairn")
  pass_time(tab, 250ms)
  expect messages(tab).first() == "You've taken back Diver's Cairn."
  expect texts_under(tab, "Shelter") == first_shelters
}

test "the half second after a press is a real one, even while months go by" {
  set_time_limit(12m)
  tab = open_with_two_cairns()
  let_messages_go(tab)
  tab.set_frame_rate(20)
  for key in ["3", "l"] { tab.press(key) }
  tab.click("Take back Lantern Cairn")
  pass_time(tab, 480ms)
  tab.click("Take back Diver's Cairn")
  pass_time(tab, 300ms)
  expect messages(tab) == ["You've taken back Lantern Cairn."]

  // The press that was ignored didn't start another half second.
  tab.press("enter")
  pass_time(tab, 300ms)
  expect texts_under(tab, "Shelter") == first_shelters
}

test "the logbook's button takes nothing if the cairn that it named has gone in the meantime" {
  set_time_limit(12m)
  tab = open_with_two_cairns()
  let_messages_go(tab)

  // No frame comes between these.
  for key in ["u", "l"] { tab.press(key) }
  tab.click("Take back Lantern Cairn")
  pass_time(tab, 1s)
  expect messages(tab) == ["You've taken back Lantern Cairn."]
  expect texts_under(tab, "Shelter").size == 6
}

test "a second press that's held while the button changes its name takes nothing" {
  set_time_limit(12m)
  tab = open_with_two_cairns()
  tab.resize(667, 375)
  let_messages_go(tab)
  tab.press("l")
  is_by_key = each(false, true)
  tab.click("Take back Lantern Cairn")
  if is_by_key { tab.key_down("space") } else { tab.pointer_down() }
  pass_time(tab, 1s)
  expect tab.is_visible("Take back Diver's Cairn")
  if is_by_key { tab.key_up("space") } else { tab.pointer_up() }
  pass_time(tab, 500ms)
  expect messages(tab) == ["You've taken back Lantern Cairn."]
  expect texts_under(tab, "Shelter").size == 6
}

test "a press that's let go over the other button does nothing, and the next click still works" {
  set_time_limit(12m)
  tab = open_with_two_cairns()
  let_messages_go(tab)
  tab.click("Logbook")
  tab.hover("Take back Lantern Cairn")
  tab.pointer_down()
  tab.point_at("Back to the water", 20.0, 10.0)
  tab.pointer_up()
  pass_time(tab, 1s)
  expect messages(tab).is_empty() and tab.is_visible(css(".logbook"))
  expect texts_under(tab, "Shelter").size == 7

  tab.click("Take back Lantern Cairn")
  pass_time(tab, 500ms)
  expect messages(tab) == ["You've taken back Lantern Cairn."]
  expect texts_under(tab, "Shelter").size == 6
}
