// Swimming by the pointer, the keys and fingers, and the close view.
import shading { vec2 }
import test_tabs { BrowserTab, css }
import ./colors { colors_in, colors_near, is_snapper, is_wetsuit, look }
import ./helpers { label_of, open_lagoon, open_paused_lagoon, pass_time, swim_to }

with test_tabs

// The close view follows the diver, so while time is paused only swimming moves the labels.
fn zoom_in(tab: BrowserTab) {
  tab.click("Close up")
  pass_time(tab, 3s)
}

// How many pixels to the right the diver goes in the next two seconds.
fn watch_swim(tab: BrowserTab) -> F64 {
  label = label_of("Old Thicket")
  before = tab.bounding_box(label).x
  pass_time(tab, 2s)
  before - tab.bounding_box(label).x
}

test "the diver swims to a press, parts the school there, and leaves by the arrow keys" {
  set_time_limit(12m)
  tab = open_lagoon()
  look(tab)
  expect colors_near(tab, 99.5, 36.0, 1.0).count(is_wetsuit) >= 12

  swim_to(tab, vec2(48, 75), time: 7s)
  look(tab)
  expect not colors_near(tab, 99.5, 36.0, 1.0).any(is_wetsuit)
  expect colors_near(tab, 47.5, 75.0, 1.0).count(is_wetsuit) >= 12
  expect not colors_near(tab, 48.0, 75.0, 7.0).any(is_snapper)

  tab.key_down("up")
  pass_time(tab, 8s)
  tab.key_up("up")
  look(tab)
  expect colors_near(tab, 47.5, 9.0, 1.0).count(is_wetsuit) >= 12
}

test "the close view shows the diver larger, in the middle of the window" {
  set_time_limit(12m)
  tab = open_lagoon()
  tab.scroll_by(css("canvas"), 0.0, -100.0)
  pass_time(tab, 4s)
  look(tab)
  expect tab.attribute("Close up", "aria-pressed") == "true"
  expect colors_in(tab, 396, 222, 24, 6).count(is_wetsuit) >= 12
}

test "a finger still steers after another has brushed the screen" {
  set_time_limit(12m)
  tab = open_paused_lagoon(has_touch_screen: true)
  zoom_in(tab)
  tab.finger_down(css("canvas"), 400.0, 225.0)
  tab.finger_down(css("canvas"), 400.0, 260.0, finger: 2)
  tab.finger_up(finger: 2)
  tab.finger_move(css("canvas"), 550.0, 225.0)
  expect watch_swim(tab) > 100.0
}

test "whichever of two fingers is lifted, the other steers until it's lifted too" {
  set_time_limit(12m)
  tab = open_paused_lagoon(has_touch_screen: true)
  zoom_in(tab)
  for (lifted, left) in [(1, 2), (2, 1)] {
    for finger in 1..=2 { tab.finger_down(css("canvas"), 400.0, 225.0, finger: finger) }
    tab.finger_up(finger: lifted)
    tab.finger_move(css("canvas"), if left == 1 { 550.0 } else { 250.0 }, 225.0, finger: left)
    expect watch_swim(tab) * (if left == 1 { 1.0 } else { -1.0 }) > 100.0

    tab.finger_up(finger: left)
    pass_time(tab, 5s)
    expect watch_swim(tab).abs() < 5.0
  }
}
