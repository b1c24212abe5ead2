import shading { vec2 }
import test_tabs { BoundingBox, BrowserTab, becomes_true, css, open_blank_tab, open_tab, wait }
import ./life/calendar { day_seconds }
import ./life/lagoon { Lagoon }
import ./life/staging {
  cairn_sites, far_left_site, far_right_site, middle_site, open_water, over_lone_rock,
}
import ./panels/toolbar
import ./page/colors {
  colors_in, colors_near, is_coral, is_grass, is_sand, is_silver, is_snapper, is_stone, is_turtle,
  is_water, is_wetsuit, is_white_hot, look,
}
import ./page/helpers {
  answer_to, build_at, figures_in, let_messages_go, messages, open_lagoon, open_paused_lagoon,
  pass_time, press_at, swim_to, zoom,
}

with test_tabs

test "the first picture has water, a meadow, three reefs on sand, and a bare rock" {
  set_time_limit(12m)
  tab = open_lagoon()
  look(tab)
  expect colors_near(tab, 30.0, 20.0, 4.0).all(is_water)
  expect colors_near(tab, 95.0, 76.0, 4.0).count(is_grass) >= 18
  expect colors_near(tab, 68.0, 103.0, 3.0).count(is_sand) >= 18
  for (x, y) in [(48.0, 87.0), (126.0, 56.0), (160.0, 90.0)] {
    expect colors_near(tab, x, y, 8.0).count(is_coral) >= 6
  }

  expect colors_near(tab, 104.0, 93.5, 3.0).count(is_stone) >= 18
  expect not colors_near(tab, 104.0, 89.0, 6.0).any(is_coral)
}

test "snappers cover their reef by day, and are out over the dark meadow by night" {
  set_time_limit(12m)
  tab = open_lagoon()
  look(tab)
  expect colors_near(tab, 48.0, 75.0, 12.0).count(is_snapper) >= 8
  expect not colors_near(tab, 100.0, 82.0, 22.0).any(is_snapper)

  pass_time(tab, 36s)
  look(tab)
  expect colors_near(tab, 30.0, 20.0, 4.0).all(color => color.g < 80)
  expect colors_near(tab, 48.0, 75.0, 12.0).count(is_snapper) <= 2
  meadow = [88.0, 94.0, 100.0, 106.0, 112.0].flat_map(x => colors_near(tab, x, x - 18.0, 22.0))
  expect meadow.count(is_snapper) >= 3
}

test "a browser without WebGPU is told so" {
  tab = open_tab("/")
  wait(100ms)
  expect tab.is_visible("This page needs WebGPU.")
}

test "the diver swims to a press, parts the school there, and leaves by the arrow keys" {
  set_time_limit(12m)
  tab = open_lagoon()
  look(tab)
  expect colors_near(tab, 99.5, 36.0, 1.0).count(is_wetsuit) >= 12

  press_at(tab, vec2(48, 75))
  pass_time(tab, 7s)
  look(tab)
  expect not colors_near(tab, 99.5, 36.0, 1.0).any(is_wetsuit)
  expect colors_near(tab, 47.5, 75.0, 1.0).count(is_wetsuit) >= 12
  expect not colors_near(tab, 48.0, 75.0, 7.0).any(is_snapper)

  tab.key_down("up")
  pass_time(tab, 8s)
  tab.key_up("up")
  look(tab)
  expect colors_near(tab, 47.5, 9.0, 1.0).count(is_wetsuit) >= 12
}

test "the picture comes back after the GPU is lost, with the diver where they were" {
  set_time_limit(12m)
  tab = open_lagoon()
  press_at(tab, vec2(130, 20))
  pass_time(tab, 7s)
  tab.lose_gpu(missing_for: 1s)
  pass_time(tab, 5s)
  look(tab)
  expect colors_near(tab, 130.5, 20.0, 1.0).count(is_wetsuit) >= 12
}

test "the page gives the date, each shelter's fish and room, and where the nutrients are" {
  set_time_limit(12m)
  tab = open_lagoon()
  expect tab.texts(css(".date")) == ["Day 1 · Daytime"]
  expect tab.texts(css(".labels strong"))
    == ["Old Thicket", "Cathedral", "Rose Garden", "Lone Rock", "Far Rock"]
  expect tab.texts(css(".labels span"))[1..4]
    == ["133 fish, room for 137", "117 fish, room for 122", "0 fish, room for 12"]
  label = tab.bounding_box(css(".labels li", showing: "Lone Rock"))
  expect label.x < 104.0 * zoom < label.x + label.width and 92.0 * zoom < label.y < 95.0 * zoom

  expect tab.texts(css(".nutrients dt")) == ["Meadow", "Fish", "Coral", "Water"]
  [meadow, fish, coral, water] = figures_in(tab, ".nutrients dd") else { panic("four pools") }
  expect 780 < fish <= 840 and 22_380 < coral < 22_460 and meadow > water

  tab.click("Days")
  pass_time(tab, 10s)
  expect tab.texts(css(".date")) == ["Day 1 · Night"]
  expect tab.is_visible(
    "They hunt alone. Hang your torch on a bare rock, and they'll grow fond of it."
  )
  expect figures_in(tab, ".nutrients dd")[1] > 1000
  expect figures_in(tab, ".nutrients dd").sum() == 35_000
  expect tab.is_visible("35,000 units of nutrients")
}

test "Lone Rock's label is below the rock where there's room, and rises to clear the toolbar" {
  set_time_limit(12m)
  tab = open_lagoon()
  lone_rock = css(".labels li", showing: "Lone Rock")
  for (width, height) in [(800, 450), (667, 375), (375, 700), (1600, 900)] {
    tab.resize(width, height)
    pass_time(tab, 250ms)
    expect not tab.bounding_box(lone_rock).overlaps(tab.bounding_box(css(".tools")))
  }

  expect 96.0 * 8.0 < tab.bounding_box(lone_rock).y < 102.0 * 8.0
}

test "time stands still when it's paused, and months go by at the fastest pace" {
  set_time_limit(12m)
  tab = open_lagoon()
  tab.press("0")
  pass_time(tab, 15s)
  expect tab.texts(css(".date")) == ["Day 1 · Daytime"]

  tab.click("Months")
  pass_time(tab, 11500ms)
  expect tab.texts(css(".date")) == ["Day 4 · Night"]

  // The light is held steady, so this night is nearly as bright as day.
  look(tab)
  expect colors_near(tab, 100.0, 24.0, 4.0).all(color => color.g > 100)
}

test "a barracuda swims in over the meadow on the second day" {
  set_time_limit(12m)
  tab = open_lagoon()
  tab.click("Days")
  pass_time(tab, 17250ms)
  tab.click("Pause")
  look(tab)
  expect colors_near(tab, 21.0, 33.0, 2.0).count(is_silver) >= 4
  expect not colors_near(tab, 21.0, 44.0, 3.0).any(is_silver)
}

test "bubbles rise from the diver, and by night the stirred water and each bite sparkle" {
  set_time_limit(12m)
  tab = open_lagoon()
  tab.click("Close up")
  press_at(tab, vec2(170, 24))
  pass_time(tab, 9500ms)
  look(tab)
  expect colors_in(tab, 550, 100, 60, 60).count(color => color.r > 165) >= 3
  expect not colors_in(tab, 650, 130, 60, 60).any(color => color.r > 165)

  pass_time(tab, 19s)
  look(tab)
  expect colors_in(tab, 440, 140, 60, 60).any(color => color.g > color.r + 70 and color.b > 170)
  expect colors_in(tab, 300, 345, 480, 90, stride: 7)
    .any(color => color.g > max(color.r, color.b) + 20 and color.g > 170)
}

test "sparks fall from a resting school into its coral" {
  set_time_limit(12m)
  tab = open_lagoon()
  pass_time(tab, 3s)
  look(tab)
  expect colors_in(tab, 150, 280, 84, 84).count(is_white_hot) >= 2

  tab.click("Pause")
  pass_time(tab, 3s)
  look(tab)
  expect not colors_in(tab, 150, 280, 84, 84).any(is_white_hot)
}

test "a cairn is taken back once its fish have left, and the chart gives its days to no other" {
  set_time_limit(12m)
  tab = open_paused_lagoon()
  _ = build_at(tab, middle_site)
  for key in ["h", "3"] { tab.press(key) }
  press_at(tab, open_water)
  expect becomes_true(60s, () => tab.texts(css(".date")) == ["Day 12 · Night"])
  tab.click("Pause")
  tab.click("Logbook")
  pass_time(tab, 500ms)
  fish = figures_in(tab, "td:nth-child(2)")[5]
  tab.click("Take back Diver's Cairn")
  pass_time(tab, 500ms)
  expect tab.is_visible("You can't take back Diver's Cairn while it's home to {fish} fish.")
  gray_note = "Gray is for cairns that you've taken back."
  expect tab.count(css("polygon")) == 6 and not tab.is_visible(gray_note)

  tab.click("Back to the water")
  for key in ["t", "3"] { tab.press(key) }
  press_at(tab, vec2(90, 67))
  expect becomes_true(60s, () => tab.texts(css(".labels span"))[5].starts_with("0 fish"))
  tab.click("Pause")
  expect answer_to(tab, "u") == "You've taken back Diver's Cairn."
  _ = build_at(tab, far_right_site)
  tab.click("Logbook")
  expect tab.is_visible(gray_note)
  expect tab.texts(css("td"))[35..] == ["Diver's Cairn", "0", "12", "0", "0", "0", "0"]

  // The new cairn's band has no height, so its outline goes out and back along one line.
  outline = tab.attribute(css("polygon:last-child"), "points") else ""
  points = outline.split(' ').list()
  expect points.size > 24 and points == points.reversed()
}

test "the five tools fit across a phone, with the torch held or hung" {
  set_time_limit(12m)
  tab = open_lagoon()
  for label in ["Hang the torch", "Take the torch"] {
    for width in [320, 375] {
      tab.resize(width, 700)
      pass_time(tab, 500ms)
      expect tab.texts(css(".tools span"))
        == ["Torch", label, "Build a cairn", "Tag a fish", "Close up"]
      boxes = tab.bounding_boxes(css(".tools button"))
      expect boxes.all(box => box.x >= 0.0 and box.x + box.width <= F64(width))
      expect not tab.overflows_horizontally(css(".tools"))
    }

    tab.click(label)
  }
}

test "a diver left in a school grows coral on a bare rock, and the news and the logbook say so" {
  set_time_limit(12m)
  tab = open_lagoon()
  press_at(tab, vec2(48, 75))
  tab.click("Months")
  pass_time(tab, 8s)
  expect tab.texts(css(".labels li:first-child em")) == ["disturbed"]
  expect becomes_true(30s, () => tab.is_visible("Far Rock has its first coral."))

  pass_time(tab, 45s)
  tab.click("Pause")
  pass_time(tab, 3s)
  look(tab)
  expect colors_near(tab, 62.0, 50.0, 4.0).count(color => is_coral(color) or is_snapper(color)) >= 8

  tab.click("Logbook")
  expect tab.texts(css("th")) == ["Shelter", "Fish", "Room", "Coral", "Alarm", "Known to", "Fond"]
  (fish, room) = (figures_in(tab, "td:nth-child(2)"), figures_in(tab, "td:nth-child(3)"))
  coral = figures_in(tab, "td:nth-child(4)")
  expect fish.sum() == 420 and fish[0] < 100 and fish[4] > 20
  expect coral.sum() == figures_in(tab, ".nutrients dd")[2] and coral[4] > 500
  expect room == coral.map(units => 12 + units / 56)
  expect figures_in(tab, "td:nth-child(5)")[0] > 70
  expect figures_in(tab, "td:nth-child(6)")[4] > fish[4]
  expect figures_in(tab, "td:nth-child(7)") == [0, 0, 0, 0, 0]
  expect tab.count(css("polygon")) == 5

  tab.click("Back to the water")
  expect tab.count(css("polygon")) == 0
}

test "Lone Rock's label is clear of the toolbar and the torch once it's a reef, even if disturbed" {
  set_time_limit(12m)
  tab = open_lagoon()
  press_at(tab, over_lone_rock)
  pass_time(tab, 5s)
  tab.press("h")
  press_at(tab, vec2(48, 75))
  tab.click("Months")
  expect becomes_true(100s, () => tab.has_text(css(".labels li:nth-child(4)"), "room for 54"))

  is_disturbed = each(false, true)
  if is_disturbed {
    press_at(tab, vec2(104, 85))
    expect becomes_true(20s, () => tab.count(css(".labels li:nth-child(4) em")) == 1)
  }

  tab.click("Pause")
  for (width, height) in [(1280, 720), (375, 700), (1024, 600), (800, 450), (1920, 1080)] {
    tab.resize(width, height)
    pass_time(tab, 250ms)
    tools = tab.bounding_box(css(".tools"))
    label = tab.bounding_box(css(".labels li", showing: "Lone Rock"))
    torch_bottom = F64(height) * 90.0 / 112.5
    expect torch_bottom < label.y and label.y + label.height < tools.y
    expect not tab.bounding_boxes(css(".labels li")).any(other => other.overlaps(tools))
  }

  tab.click("Logbook")
  coral = tab.texts(css("td:nth-child(4)"))[3]
  expect coral.size == 5 and coral.starts_with("2,") and coral >= "2,300"
}

test "on the first afternoon, the logbook has each reef known to the fish that live there" {
  set_time_limit(12m)
  tab = open_lagoon()
  tab.click("Logbook")
  expect figures_in(tab, "td:nth-child(6)") == [170, 133, 117, 0, 0]
}

test "the logbook counts the fish that are fond of a cairn, and fits a phone with nine shelters" {
  set_time_limit(12m)
  tab = open_paused_lagoon()
  for site in cairn_sites { _ = build_at(tab, site) }
  tab.press("h")
  tab.click("Months")
  pass_time(tab, 12s)
  tab.click("Pause")
  pass_time(tab, 250ms)
  tab.click("Logbook")
  (known_to, fond) = (figures_in(tab, "td:nth-child(6)"), figures_in(tab, "td:nth-child(7)"))
  expect fond[..8].sum() == 0 and 100 < fond[8] < known_to[8]
  corals = figures_in(tab, "td:nth-child(4)")
  expect tab.texts(css("td:nth-child(4)"))[0]
    == "{corals[0] / 1000},{(corals[0] % 1000).zero_pad(3)}"

  // The arrow of a sorted column takes a little more room.
  tab.click("Coral")
  for width in [320, 375, 667, 761] {
    tab.resize(width, 700)
    pass_time(tab, 250ms)
    expect not tab.overflows_horizontally(css(".data-table"))
    cells = tab.bounding_boxes(css("th, td"))
    expect cells.size == 70
      and cells.all(cell => cell.x >= 0.0 and cell.x + cell.width <= F64(width))
  }
}

// Whether all of this is in the part of the open dialog that shows.
fn is_in_view(tab: BrowserTab, target: Str) -> Bool {
  (box, frame) = (tab.bounding_box(target), tab.bounding_box(css("dialog")))
  frame.y <= box.y and box.y + box.height <= frame.y + frame.height
}

// The logbook is at its longest, with a chart and nine shelters.
fn open_full_lagoon(has_touch_screen: Bool) -> BrowserTab {
  tab = open_paused_lagoon(has_touch_screen: has_touch_screen)
  tab.press("3")
  pass_time(tab, 10s)
  tab.press("0")
  for site in cairn_sites { _ = build_at(tab, site) }
  let_messages_go(tab)
  tab
}

fn scroll_to_foot(tab: BrowserTab) {
  tab.scroll_by(css("dialog"), 0.0, 5000.0)
  pass_time(tab, 250ms)
}

test "the logbook opens on its title and chart each time, and its buttons can be reached" {
  set_time_limit(12m)
  tab = open_full_lagoon(each(false, true))
  for (width, height) in [(667, 375), (375, 700), (1280, 720)] {
    tab.resize(width, height)
    for is_by_tab_key in [false, true] {
      tab.click("Logbook")
      expect is_in_view(tab, css(".logbook h2")) and is_in_view(tab, css(".logbook figure"))
      for part in ["html", ".logbook", ".data-table"] {
        expect not tab.overflows_horizontally(css(part))
      }

      if is_by_tab_key {
        // The table and its seven columns' names come first.
        for _ in 0..9 { tab.press("tab") }
        expect tab.is_focused("Back to the water")
        tab.press("tab")
        expect tab.is_focused("Take back Last Cairn")
      } else {
        scroll_to_foot(tab)
      }

      expect is_in_view(tab, "Back to the water") and is_in_view(tab, "Take back Last Cairn")
      tab.press("escape")
      expect tab.count(css("dialog")) == 0
    }
  }
}

test "every book opens at its top in any window, wherever it was left" {
  set_time_limit(12m)
  tab = open_full_lagoon(each(false, true))
  books = toolbar.commands.filter(command => command.id is :open(_))
  expect books.size >= 2
  for (width, height) in [(320, 200), (320, 568), (667, 300), (844, 390), (1024, 600)] {
    tab.resize(width, height)
    for book in books + books {
      tab.press(book.keys)
      pass_time(tab, 250ms)
      title = tab.bounding_box(css("dialog h2"))
      tab.scroll_by(css("dialog"), 0.0, -5000.0)
      pass_time(tab, 250ms)
      expect tab.bounding_box(css("dialog h2")) == title and is_in_view(tab, css("dialog h2"))

      scroll_to_foot(tab)
      expect is_in_view(tab, "Back to the water")
      tab.press("escape")
    }
  }
}

test "tagging rings the nearest fish, and shows what it thinks of its home" {
  set_time_limit(12m)
  tab = open_lagoon()
  tab.click("Pause")
  tab.click("Tag a fish")
  pass_time(tab, 3s)
  expect tab.texts(css(".tag-card dt")) == ["Cathedral (home)"]
  expect [34, 58, 82].has(figures_in(tab, ".tag-card dd")[0])
  expect tab.is_visible("As things stand, it will stay. Another shelter must lead by more than 30.")
  look(tab)
  expect colors_in(tab, 432, 160, 48, 48).count(is_white_hot) >= 4

  tab.press("f")
  look(tab)
  expect tab.count(css(".tag-card")) == 0
  expect not colors_in(tab, 432, 160, 48, 48).any(is_white_hot)
}

test "a disturbed fish's card names its next home, and later a shelter that it's forgetting" {
  set_time_limit(12m)
  tab = open_lagoon()
  press_at(tab, vec2(48, 75))
  pass_time(tab, 4s)
  tab.click("Tag a fish")
  tab.click("Months")
  expect becomes_true(60s, () => tab.has_text(css(".tag-card"), "it will move"))
  best = tab.texts(css(".tag-card dt"))[0]
  expect tab.texts(css(".tag-card p")).last()
    == "As things stand, it will move to {best} at dawn, unless other fish move first."
  expect becomes_true(60s, () => tab.texts(css(".tag-card dd")).last() == "forgotten by dawn")

  // This is the card at its widest.
  tab.click("Pause")
  tab.resize(667, 300)
  pass_time(tab, 250ms)
  rows = tab.bounding_boxes(css(".tag-card dl div"))
  expect tab.is_visible("forgotten by dawn") and rows.all(row => row.height < 20.0)
}

test "a fish that the torch has won over is shown as fond of its home, on one line on a phone" {
  set_time_limit(12m)
  tab = open_lagoon()
  press_at(tab, far_right_site)
  pass_time(tab, 8s)
  for key in ["c", "h", "3"] { tab.press(key) }
  press_at(tab, open_water)
  expect becomes_true(60s, () => tab.texts(css(".date")) == ["Day 12 · Dusk"])
  tab.click("Pause")
  press_at(tab, vec2(175, 48))
  pass_time(tab, 8s)
  tab.click("Tag a fish")
  pass_time(tab, 500ms)
  expect tab.texts(css(".tag-card .home dt")) == ["Diver's Cairn (home)"]
  expect tab.texts(css(".tag-card .fond")) == tab.texts(css(".tag-card .home .fond"))
  expect tab.texts(css(".tag-card .fond")) == ["fond +40"]

  for (width, height) in [(375, 700), (667, 300)] {
    tab.resize(width, height)
    pass_time(tab, 250ms)
    expect tab.bounding_boxes(css(".tag-card dl div")).all(row => row.height < 20.0)
  }
}

test "the guide opens by its key, and everything fits on a phone" {
  set_time_limit(12m)
  tab = open_lagoon()
  tab.resize(375, 700)
  tab.click("Tag a fish")
  pass_time(tab, 500ms)
  for part in [".heading", ".nutrients", ".tag-card", ".tools"] {
    box = tab.bounding_box(css(part))
    expect box.x >= 0.0 and box.x + box.width <= 375.0 and box.y + box.height <= 700.0
  }

  tab.press("?")
  expect tab.is_visible("How to grow a reef") and tab.is_visible("Switch the torch on or off")
  tab.press("escape")
  expect not tab.is_visible("How to grow a reef")
}

test "the guide and the captions teach the gentle way and the costly one, in two lines on a phone" {
  set_time_limit(12m)
  tab = open_lagoon()
  tab.resize(375, 700)
  var captions = Set<Text>()
  for _ in 0..2 {
    for (pace, seconds) in [("Days", 20), ("Months", 1)] {
      tab.click(pace)
      for _ in 0..seconds {
        pass_time(tab, 1s)
        _ = captions.add(tab.texts(css(".caption"))[0])
        expect tab.bounding_box(css(".caption")).height < 40.0
      }
    }

    tab.press("h")
  }

  expect captions.size == 7
  expect captions.count(words => words.contains("gently") and words.contains("quick, but costly"))
    == 2
  expect captions.has("They hunt alone. While your torch shines, they grow fond of its shelter.")

  tab.click("Guide")
  for words in ["Hang your torch on it.", "the gentle way", "The quick, costly way is to hover"] {
    expect tab.has_text(css(".guide"), words)
  }

  expect tab.is_visible("Hang the torch on a shelter, or take it")
  expect not tab.overflows_horizontally(css(".guide"))
}

test "the guide lists U and says when to switch the torch off, and messages keep clear of it" {
  set_time_limit(12m)
  tab = open_paused_lagoon()
  _ = build_at(tab, middle_site)
  tab.resize(1280, 720)
  for key in ["h", "?"] { tab.press(key) }
  pass_time(tab, 500ms)
  expect tab.texts(css(".shortcuts dt"))[3] == "Take back your newest cairn"
  expect tab.texts(css(".shortcuts dd"))[3] == "U"
  expect tab.has_text(css(".guide"), "Switch the torch off once the new reef has grown")

  for (width, height) in [(1280, 720), (1152, 720), (1920, 1080)] {
    tab.resize(width, height)
    (guide, messages) = (tab.bounding_box(css(".guide")), tab.bounding_boxes(css(".toast")))
    expect messages.size == 2
    expect messages.all(box => not box.overlaps(guide) and box.x + box.width <= F64(width))
  }
}

// What the guide says from the taking back of a cairn to the end of that step.
fn advice_on_emptying() -> Text {
  tab = open_lagoon()
  tab.press("?")
  tab.texts(css(".guide li"))[0].cut_text("take back").1 else panic("the guide mentions it")
}

test "the guide says to empty a cairn by switching the torch off and then hovering in its school" {
  set_time_limit(12m)
  expect advice_on_emptying().cut_text("switch the torch off").1 is some(rest)
    and rest.contains("hover in its school")
}

test "a viewer who does just what the guide says empties a long-lit cairn within two weeks" {
  set_time_limit(12m)
  is_torch_on = not advice_on_emptying().contains("torch off")
  for (seed, site) in [
    (7, middle_site),
    (3, middle_site),
    (1, far_left_site),
    (2, far_right_site),
  ] {
    var world = Lagoon(seed)
    id = staging.build_lit_cairn_and_leave(edit world, site)
    world.run(90 * day_seconds)
    expect world.society.residents[id] > 20

    world.diver.is_torch_on = is_torch_on
    staging.put_diver(edit world, world.schools()[id].center())
    while world.society.residents[id] > 0 {
      expect world.calendar.day <= 91 + 14
      world.run(10)
    }
  }
}

test "a turtle rows through the open water" {
  set_time_limit(12m)
  tab = open_lagoon()
  look(tab)
  expect colors_near(tab, 143.5, 23.5, 1.5).count(is_turtle) >= 20

  // A drifting speck is as pale as the turtle, and can cover a couple of points.
  expect colors_near(tab, 165.0, 23.5, 1.5).count(is_turtle) <= 2
}

test "the close view shows the diver larger, in the middle of the window" {
  set_time_limit(12m)
  tab = open_lagoon()
  tab.scroll_by(css("canvas"), 0.0, -100.0)
  pass_time(tab, 4s)
  look(tab)
  expect tab.attribute("Close up", "aria-pressed") == "true"
  expect colors_in(tab, 396, 222, 24, 6).count(is_wetsuit) >= 12
}

test "the meadow has blades, which stand out from the turf between them" {
  set_time_limit(12m)
  tab = open_lagoon()
  look(tab)
  greens = colors_in(tab, 330, 310, 30, 15).map(color => color.g).sorted()
  expect greens[45] > greens[5] + 25
}

test "the diver casts a shadow on the sand" {
  set_time_limit(12m)
  tab = open_lagoon()
  press_at(tab, vec2(48, 36))
  pass_time(tab, 6s)
  look(tab)
  clear = colors_near(tab, 68.0, 104.0, 2.0).sum(color => color.r)

  press_at(tab, vec2(68, 93))
  tab.click("Pause")
  pass_time(tab, 6s)
  look(tab)
  expect colors_near(tab, 68.0, 104.0, 2.0).sum(color => color.r) < clear * 9 / 10
}

// Time is paused and the view is close, so only the diver's swimming moves the labels.
fn open_touch_screen() -> BrowserTab {
  tab = open_paused_lagoon(has_touch_screen: true)
  tab.click("Close up")
  pass_time(tab, 3s)
  tab
}

// How many pixels to the right the diver goes in the next two seconds.
fn watch_swim(tab: BrowserTab) -> F64 {
  label = css(".labels li:first-child")
  before = tab.bounding_box(label).x
  pass_time(tab, 2s)
  before - tab.bounding_box(label).x
}

test "a finger still steers after another has brushed the screen" {
  set_time_limit(12m)
  tab = open_touch_screen()
  tab.finger_down(css("canvas"), 400.0, 225.0)
  tab.finger_down(css("canvas"), 400.0, 260.0, finger: 2)
  tab.finger_up(finger: 2)
  tab.finger_move(css("canvas"), 550.0, 225.0)
  expect watch_swim(tab) > 100.0
}

test "whichever of two fingers is lifted, the other steers until it's lifted too" {
  set_time_limit(12m)
  tab = open_touch_screen()
  for (lifted, left) in [(1, 2), (2, 1)] {
    for finger in 1..=2 { tab.finger_down(css("canvas"), 400.0, 225.0, finger: finger) }
    tab.finger_up(finger: lifted)
    tab.finger_move(css("canvas"), if left == 1 { 550.0 } else { 250.0 }, 225.0, finger: left)
    expect watch_swim(tab) * (if left == 1 { 1.0 } else { -1.0 }) > 100.0

    tab.finger_up(finger: left)
    pass_time(tab, 5s)
    expect watch_swim(tab).abs() < 5.0
  }
}

test "on a touch screen, the toolbar is clear of every label and of a torch on Lone Rock" {
  set_time_limit(12m)
  tab = open_paused_lagoon(has_touch_screen: true)
  for (width, height) in [(844, 390), (667, 375), (932, 430), (1024, 768)] {
    tab.resize(width, height)
    pass_time(tab, 250ms)
    tools = tab.bounding_box(css(".tools"))
    expect not tab.bounding_boxes(css(".labels li")).any(label => label.overlaps(tools))
    expect tab.bounding_boxes(css(".tools button")).count(button => button.height >= 44.0) == 5
  }

  tab.resize(800, 450)
  pass_time(tab, 250ms)
  swim_to(tab, over_lone_rock)
  expect answer_to(tab, "h") == "Your torch is hanging on Lone Rock."
  tab.resize(844, 390)
  pass_time(tab, 3s)

  // The window shows the lagoon's whole width, down to its foot.
  torch_bottom = 390.0 - (112.5 - 90.0) * 844.0 / 200.0
  label = tab.bounding_box(css(".labels li", showing: "Lone Rock"))
  expect torch_bottom < label.y and label.y + label.height < tab.bounding_box(css(".tools")).y
}

data Layout { tools: BoundingBox, labels: List<BoundingBox> }

// The windows run from too low for any label to clear the toolbar, to high enough for them all.
fn layouts(has_touch_screen: Bool) -> List<Layout> {
  tab = open_paused_lagoon(has_touch_screen: has_touch_screen)
  var found = List<Layout>()
  for width in [320, 568, 640, 641, 740, 844, 1024] {
    for height in [260, 290, 320, 335, 350, 365, 380, 410, 450, 768] {
      tab.resize(width, height)
      pass_time(tab, 250ms)
      buttons = tab.bounding_boxes(css(".tools button"))
      expect buttons.all(box => box.y + box.height <= F64(height))
      if has_touch_screen { expect buttons.all(box => box.height >= 44.0) }
      found.push(Layout {
        tools: tab.bounding_box(css(".tools")),
        labels: tab.bounding_boxes(css(".labels li")),
      })
    }
  }

  tab.close()
  found
}

test "each label that clears the toolbar with a mouse does with a finger, in any window" {
  set_time_limit(12m)
  with_mouse = layouts(false)
  for k, finger in layouts(true) {
    mouse = with_mouse[k]
    for id, label in finger.labels {
      // One that starts below the toolbar is mostly out of the window, with a mouse too.
      if label.y >= mouse.tools.y + mouse.tools.height { continue }
      expect mouse.labels[id].overlaps(mouse.tools) or not label.overlaps(finger.tools)
    }

    // A label can be anywhere else too, so the toolbar mustn't reach any higher or wider.
    expect finger.tools.y >= mouse.tools.y
    expect finger.tools.x >= mouse.tools.x and finger.tools.width <= mouse.tools.width
  }
}

test "the tag card is clear of the toolbar on a phone that's turned sideways" {
  set_time_limit(12m)
  tab = open_lagoon()
  tab.resize(667, 300)
  tab.click("Tag a fish")
  pass_time(tab, 500ms)
  expect not tab.bounding_box(css(".tag-card")).overlaps(tab.bounding_box(css(".tools")))
}

test "in windows of every common shape, the panels are on the screen and clear of each other" {
  set_time_limit(12m)
  tab = open_lagoon()
  tab.click("Tag a fish")
  tab.click("Months")
  expect becomes_true(100s, () => tab.count(css(".tag-card dt")) > 2)
  tab.click("Pause")

  for (width, height) in [
    (360, 640), (640, 360), (667, 300), (844, 340), (768, 1024), (1280, 720),
  ] {
    tab.resize(width, height)
    pass_time(tab, 250ms)
    boxes = tab.bounding_boxes(css(".buttons, .nutrients, .tag-card"))
    for k, box in boxes {
      expect box.x >= 0.0 and box.x + box.width <= F64(width)
      expect box.y >= 0.0 and box.y + box.height <= F64(height)
      expect not boxes[..k].any(other => other.overlaps(box))
    }
  }
}

const asked: List<Text> = ["Leave site?"]

test "a reload asks first once a cairn has been built, even on day 1" {
  set_time_limit(12m)
  tab = open_lagoon()
  press_at(tab, middle_site)
  pass_time(tab, 4s)
  tab.click("Build a cairn")
  pass_time(tab, 500ms)
  expect tab.count(css(".labels li")) == 6 and tab.has_text(css(".date"), "Day 1 ")
  tab.reload()
  expect tab.browser_messages() == asked
}

test "on day 1, a reload asks only while a cairn is still standing" {
  set_time_limit(12m)
  tab = open_paused_lagoon()
  _ = build_at(tab, middle_site)
  has_second = each(false, true)
  if has_second { _ = build_at(tab, far_left_site) }
  expect answer_to(tab, "u").starts_with("You've taken back")
  tab.reload()
  expect tab.browser_messages() == (if has_second { asked } else { [] })
}

test "with no cairn, a reload asks from day 7 on and not before, even if a cairn was refused" {
  set_time_limit(12m)
  (date, asks) = each(("Day 6 · Night", false), ("Day 7 · Dawn", true), ("Day 9 · Daytime", true))
  tab = open_lagoon()
  tab.click("Build a cairn")
  pass_time(tab, 500ms)
  expect tab.is_visible("That's too near Cathedral. Swim out over open seabed.")

  tab.click("Months")
  expect becomes_true(40s, () => tab.texts(css(".date")) == [date])
  tab.reload()
  expect tab.browser_messages() == (if asks { asked } else { [] })
}

type Exit = reload | close | go_elsewhere

// Returns what the browser has asked, by way of another tab, since a closed one can't say.
fn leave(tab: BrowserTab, exit: Exit) -> List<Text> {
  match exit {
    :reload => tab.reload()
    :close => tab.close()
    :go_elsewhere => tab.visit("/elsewhere")
  }

  open_blank_tab().browser_messages()
}

// The figures are reported only every few frames, and not at all while there's no GPU.
test "every way out asks first from the frame in which a cairn is built, even if it's the last" {
  set_time_limit(12m)
  tab = open_lagoon()
  press_at(tab, middle_site)
  pass_time(tab, 4s)
  tab.set_frame_rate(50)
  pass_time(tab, 260ms)
  tab.click("Build a cairn")
  pass_time(tab, 40ms)
  expect tab.has_text(css(".toast"), "You've built") and tab.count(css(".labels li")) == 5

  tab.lose_gpu(missing_for: 1m)
  pass_time(tab, 3s)
  expect leave(tab, each(Exit.reload, :close, :go_elsewhere)) == asked
}

test "no way out of a new lagoon asks anything, and the guide says that nothing is saved" {
  set_time_limit(12m)
  tab = open_lagoon()
  tab.click("Guide")
  expect tab.has_text(css(".guide"), "Nothing is saved")
  expect leave(tab, each(Exit.reload, :close, :go_elsewhere)).is_empty()
}
