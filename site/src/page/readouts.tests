// The date, the labels and the nutrients, and the pace that they change at.
import test_tabs { css }
import ./colors { colors_near, look }
import ./helpers { figures_in, label_of, labeled_shelters, open_lagoon, pass_time, units_in, zoom }

with test_tabs

test "the page gives the date, each shelter's fish and room, and where the nutrients are" {
  set_time_limit(12m)
  tab = open_lagoon()
  expect tab.texts(css(".date")) == ["Day 1 · Daytime"]
  expect labeled_shelters(tab)
    == ["Old Thicket", "Cathedral", "Rose Garden", "Lone Rock", "Far Rock"]
  expect tab.texts(css(".labels span"))[1..4]
    == ["133 fish, room for 137", "117 fish, room for 122", "0 fish, room for 12"]
  label = tab.bounding_box(label_of("Lone Rock"))
  expect label.x < 104.0 * zoom < label.x + label.width and 92.0 * zoom < label.y < 95.0 * zoom

  expect tab.texts(css(".nutrients dt")) == ["Meadow", "Fish", "Coral", "Water"]
  [meadow, fish, coral, water] = figures_in(tab, ".nutrients dd") else { panic("four pools") }
  expect 780 < fish <= 840 and 22_380 < coral < 22_460 and meadow > water

  tab.click("Days")
  pass_time(tab, 10s)
  expect tab.texts(css(".date")) == ["Day 1 · Night"]
  expect tab.is_visible(
    "They hunt alone. Hang your torch on a bare rock, and they'll grow fond of it."
  )
  expect units_in(tab, "Fish") > 1000
  expect figures_in(tab, ".nutrients dd").sum() == 35_000
  expect tab.is_visible("35,000 units of nutrients")
}

test "time stands still when it's paused, and months go by at the fastest pace" {
  set_time_limit(12m)
  tab = open_lagoon()
  tab.press("0")
  pass_time(tab, 15s)
  expect tab.texts(css(".date")) == ["Day 1 · Daytime"]

  tab.click("Months")
  pass_time(tab, 11500ms)
  expect tab.texts(css(".date")) == ["Day 4 · Night"]

  // The light is held steady, so this night is nearly as bright as day.
  look(tab)
  expect colors_near(tab, 100.0, 24.0, 4.0).all(color => color.g > 100)
}
