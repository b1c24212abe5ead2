// That each kind of thing in the lagoon shows in the picture. The torch and the cairns are looked
// for in their own files.
import shading { vec2 }
import test_tabs
import ./colors {
  colors_in, colors_near, is_coral, is_grass, is_sand, is_silver, is_snapper, is_stone, is_turtle,
  is_water, is_white_hot, look,
}
import ./helpers { open_lagoon, pass_time, press_at, swim_to }

with test_tabs

test "the first picture has water, a meadow, three reefs on sand, and a bare rock" {
  set_time_limit(12m)
  tab = open_lagoon()
  look(tab)
  expect colors_near(tab, 30.0, 20.0, 4.0).all(is_water)
  expect colors_near(tab, 95.0, 76.0, 4.0).count(is_grass) >= 18
  expect colors_near(tab, 68.0, 103.0, 3.0).count(is_sand) >= 18
  for (x, y) in [(48.0, 87.0), (126.0, 56.0), (160.0, 90.0)] {
    expect colors_near(tab, x, y, 8.0).count(is_coral) >= 6
  }

  expect colors_near(tab, 104.0, 93.5, 3.0).count(is_stone) >= 18
  expect not colors_near(tab, 104.0, 89.0, 6.0).any(is_coral)
}

test "the meadow has blades, which stand out from the turf between them" {
  set_time_limit(12m)
  tab = open_lagoon()
  look(tab)
  greens = colors_in(tab, 330, 310, 30, 15).map(color => color.g).sorted()
  expect greens[45] > greens[5] + 25
}

test "snappers cover their reef by day, and are out over the dark meadow by night" {
  set_time_limit(12m)
  tab = open_lagoon()
  look(tab)
  expect colors_near(tab, 48.0, 75.0, 12.0).count(is_snapper) >= 8
  expect not colors_near(tab, 100.0, 82.0, 22.0).any(is_snapper)

  pass_time(tab, 36s)
  look(tab)
  expect colors_near(tab, 30.0, 20.0, 4.0).all(color => color.g < 80)
  expect colors_near(tab, 48.0, 75.0, 12.0).count(is_snapper) <= 2
  meadow = [88.0, 94.0, 100.0, 106.0, 112.0].flat_map(x => colors_near(tab, x, x - 18.0, 22.0))
  expect meadow.count(is_snapper) >= 3
}

test "sparks fall from a resting school into its coral" {
  set_time_limit(12m)
  tab = open_lagoon()
  pass_time(tab, 3s)
  look(tab)
  expect colors_in(tab, 150, 280, 84, 84).count(is_white_hot) >= 2

  tab.click("Pause")
  pass_time(tab, 3s)
  look(tab)
  expect not colors_in(tab, 150, 280, 84, 84).any(is_white_hot)
}

test "bubbles rise from the diver, and by night the stirred water and each bite sparkle" {
  set_time_limit(12m)
  tab = open_lagoon()
  tab.click("Close up")
  swim_to(tab, vec2(170, 24), time: 9500ms)
  look(tab)
  expect colors_in(tab, 550, 100, 60, 60).count(color => color.r > 165) >= 3
  expect not colors_in(tab, 650, 130, 60, 60).any(color => color.r > 165)

  pass_time(tab, 19s)
  look(tab)
  expect colors_in(tab, 440, 140, 60, 60).any(color => color.g > color.r + 70 and color.b > 170)
  expect colors_in(tab, 300, 345, 480, 90, stride: 7)
    .any(color => color.g > max(color.r, color.b) + 20 and color.g > 170)
}

test "the diver casts a shadow on the sand" {
  set_time_limit(12m)
  tab = open_lagoon()
  swim_to(tab, vec2(48, 36), time: 6s)
  look(tab)
  clear = colors_near(tab, 68.0, 104.0, 2.0).sum(color => color.r)

  press_at(tab, vec2(68, 93))
  tab.click("Pause")
  pass_time(tab, 6s)
  look(tab)
  expect colors_near(tab, 68.0, 104.0, 2.0).sum(color => color.r) < clear * 9 / 10
}

test "a barracuda swims in over the meadow on the second day" {
  set_time_limit(12m)
  tab = open_lagoon()
  tab.click("Days")
  pass_time(tab, 17250ms)
  tab.click("Pause")
  look(tab)
  expect colors_near(tab, 21.0, 33.0, 2.0).count(is_silver) >= 4
  expect not colors_near(tab, 21.0, 44.0, 3.0).any(is_silver)
}

test "a turtle rows through the open water" {
  set_time_limit(12m)
  tab = open_lagoon()
  look(tab)
  expect colors_near(tab, 143.5, 23.5, 1.5).count(is_turtle) >= 20

  // A drifting speck is as pale as the turtle, and can cover a couple of points.
  expect colors_near(tab, 165.0, 23.5, 1.5).count(is_turtle) <= 2
}
