// The logbook's table and chart, and how it opens.
import shading { vec2 }
import test_tabs { BrowserTab, becomes_true, css }
import ../life/staging { cairn_sites, far_right_site, middle_site, open_water }
import ../panels/toolbar
import ./colors { colors_near, is_coral, is_snapper, look }
import ./helpers {
  answer_to, build_at, figures_under, first_shelters, label_of, let_messages_go, open_lagoon,
  open_paused_lagoon, pass_time, press_at, texts_under, units_in,
}

with test_tabs

fn last_row(tab: BrowserTab) -> List<Text> {
  tab.texts(css("th")).map(heading => texts_under(tab, heading).last() else panic("no rows"))
}

// Whether all of this is in the part of the open dialog that shows.
fn is_in_view(tab: BrowserTab, target: Str) -> Bool {
  (box, frame) = (tab.bounding_box(target), tab.bounding_box(css("dialog")))
  frame.y <= box.y and box.y + box.height <= frame.y + frame.height
}

// The logbook is at its longest, with a chart and nine shelters.
fn open_full_lagoon(has_touch_screen: Bool) -> BrowserTab {
  tab = open_paused_lagoon(has_touch_screen: has_touch_screen)
  tab.press("3")
  pass_time(tab, 10s)
  tab.press("0")
  for site in cairn_sites { _ = build_at(tab, site) }
  let_messages_go(tab)
  tab
}

fn scroll_to_foot(tab: BrowserTab) {
  tab.scroll_by(css("dialog"), 0.0, 5000.0)
  pass_time(tab, 250ms)
}

test "on the first afternoon, the logbook has each reef known to the fish that live there" {
  set_time_limit(12m)
  tab = open_lagoon()
  tab.click("Logbook")
  expect figures_under(tab, "Known to") == [170, 133, 117, 0, 0]
}

test "a click on Coral lists the shelters from the least coral up, and a second from the most" {
  set_time_limit(12m)
  tab = open_paused_lagoon()
  tab.click("Logbook")
  tab.click("Coral")
  expect texts_under(tab, "Shelter")
    == ["Lone Rock", "Far Rock", "Rose Garden", "Cathedral", "Old Thicket"]
  tab.click("Coral")
  expect texts_under(tab, "Shelter")
    == ["Old Thicket", "Cathedral", "Rose Garden", "Lone Rock", "Far Rock"]
}

test "the logbook has no chart on day 1, and later one of the last 180 days" {
  set_time_limit(12m)
  no_chart_note = "A chart of where the fish shelter will begin tomorrow."
  tab = open_paused_lagoon()
  tab.click("Logbook")
  expect tab.is_visible(no_chart_note) and tab.count(css(".logbook figure")) == 0
  tab.press("escape")

  for (today, first) in [(180, 1), (181, 2), (200, 21)] {
    tab.click("Months")
    expect becomes_true(11m, () => tab.texts(css(".date")) == ["Day {today} · Daytime"])
    tab.click("Pause")
    tab.click("Logbook")
    expect tab.texts(css("figcaption span"))
      == ["Day {first}", "Where the 420 snappers sheltered", "Day {today}"]
    expect not tab.is_visible(no_chart_note)
    tab.press("escape")
  }
}

test "a diver left in a school grows coral on a bare rock, and the news and the logbook say so" {
  set_time_limit(12m)
  tab = open_lagoon()
  press_at(tab, vec2(48, 75))
  tab.click("Months")
  pass_time(tab, 8s)
  expect tab.has_text(label_of("Old Thicket"), "disturbed")
  expect becomes_true(30s, () => tab.is_visible("Far Rock has its first coral."))

  pass_time(tab, 45s)
  tab.click("Pause")
  pass_time(tab, 3s)
  look(tab)
  expect colors_near(tab, 62.0, 50.0, 4.0).count(color => is_coral(color) or is_snapper(color)) >= 8

  tab.click("Logbook")
  expect tab.texts(css("th")) == ["Shelter", "Fish", "Room", "Coral", "Alarm", "Known to", "Fond"]
  (fish, room) = (figures_under(tab, "Fish"), figures_under(tab, "Room"))
  coral = figures_under(tab, "Coral")
  expect fish.sum() == 420 and fish[0] < 100 and fish[4] > 20
  expect coral.sum() == units_in(tab, "Coral") and coral[4] > 500
  expect room == coral.map(units => 12 + units / 56)
  expect figures_under(tab, "Alarm")[0] > 70
  expect figures_under(tab, "Known to")[4] > fish[4]
  expect figures_under(tab, "Fond") == [0, 0, 0, 0, 0]
  expect tab.count(css("polygon")) == 5

  tab.click("Back to the water")
  expect tab.count(css("polygon")) == 0
}

test "the logbook counts the fish that are fond of a cairn, and fits a phone with nine shelters" {
  set_time_limit(12m)
  tab = open_paused_lagoon()
  for site in cairn_sites { _ = build_at(tab, site) }
  tab.press("h")
  tab.click("Months")
  pass_time(tab, 12s)
  tab.click("Pause")
  pass_time(tab, 250ms)
  tab.click("Logbook")
  (known_to, fond) = (figures_under(tab, "Known to"), figures_under(tab, "Fond"))
  expect fond[..8].sum() == 0 and 100 < fond[8] < known_to[8]
  corals = figures_under(tab, "Coral")
  expect texts_under(tab, "Coral")[0] == "{corals[0] / 1000},{(corals[0] % 1000).zero_pad(3)}"

  // The arrow of a sorted column takes a little more room.
  tab.click("Coral")
  for width in [320, 375, 667, 761] {
    tab.resize(width, 700)
    pass_time(tab, 250ms)
    expect not tab.overflows_horizontally(css(".data-table"))
    cells = tab.bounding_boxes(css("th, td"))
    expect cells.size == 70
      and cells.all(cell => cell.x >= 0.0 and cell.x + cell.width <= F64(width))
  }
}

test "a cairn is taken back once its fish have left, and the chart gives its days to no other" {
  set_time_limit(12m)
  tab = open_paused_lagoon()
  _ = build_at(tab, middle_site)
  for key in ["h", "3"] { tab.press(key) }
  press_at(tab, open_water)
  expect becomes_true(60s, () => tab.texts(css(".date")) == ["Day 12 · Night"])
  tab.click("Pause")
  tab.click("Logbook")
  pass_time(tab, 500ms)
  fish = figures_under(tab, "Fish")[5]
  tab.click("Take back Diver's Cairn")
  pass_time(tab, 500ms)
  expect tab.is_visible("You can't take back Diver's Cairn while it's home to {fish} fish.")
  gray_note = "Gray is for cairns that you've taken back."
  expect tab.count(css("polygon")) == 6 and not tab.is_visible(gray_note)

  tab.click("Back to the water")
  for key in ["t", "3"] { tab.press(key) }
  press_at(tab, vec2(90, 67))
  expect becomes_true(60s, () => tab.texts(css(".labels span"))[5].starts_with("0 fish"))
  tab.click("Pause")
  expect answer_to(tab, "u") == "You've taken back Diver's Cairn."
  _ = build_at(tab, far_right_site)
  tab.click("Logbook")
  expect tab.is_visible(gray_note)
  expect texts_under(tab, "Shelter") == first_shelters + ["Diver's Cairn"]
  expect last_row(tab) == ["Diver's Cairn", "0", "12", "0", "0", "0", "0"]

  // The new cairn's band has no height, so its outline goes out and back along one line.
  outline = tab.attribute(css("polygon:last-child"), "points") else ""
  points = outline.split(' ').list()
  expect points.size > 24 and points == points.reversed()
}

test "the logbook opens on its title and chart each time, and its buttons can be reached" {
  set_time_limit(12m)
  tab = open_full_lagoon(each(false, true))
  for (width, height) in [(667, 375), (375, 700), (1280, 720)] {
    tab.resize(width, height)
    for is_by_tab_key in [false, true] {
      tab.click("Logbook")
      expect is_in_view(tab, css(".logbook h2")) and is_in_view(tab, css(".logbook figure"))
      for part in ["html", ".logbook", ".data-table"] {
        expect not tab.overflows_horizontally(css(part))
      }

      if is_by_tab_key {
        // The table and its seven columns' names come first.
        for _ in 0..9 { tab.press("tab") }
        expect tab.is_focused("Back to the water")
        tab.press("tab")
        expect tab.is_focused("Take back Last Cairn")
      } else {
        scroll_to_foot(tab)
      }

      expect is_in_view(tab, "Back to the water") and is_in_view(tab, "Take back Last Cairn")
      tab.press("escape")
      expect tab.count(css("dialog")) == 0
    }
  }
}

test "every book opens at its top in any window, wherever it was left" {
  set_time_limit(12m)
  tab = open_full_lagoon(each(false, true))
  books = toolbar.commands.filter(command => command.id is :open(_))
  expect books.size >= 2
  for (width, height) in [(320, 200), (320, 568), (667, 300), (844, 390), (1024, 600)] {
    tab.resize(width, height)
    for book in books + books {
      tab.press(book.keys)
      pass_time(tab, 250ms)
      title = tab.bounding_box(css("dialog h2"))
      tab.scroll_by(css("dialog"), 0.0, -5000.0)
      pass_time(tab, 250ms)
      expect tab.bounding_box(css("dialog h2")) == title and is_in_view(tab, css("dialog h2"))

      scroll_to_foot(tab)
      expect is_in_view(tab, "Back to the water")
      tab.press("escape")
    }
  }
}
