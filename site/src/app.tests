import shading { vec2 }
import test_tabs { BoundingBox, BrowserTab, becomes_true, css, open_blank_tab, open_tab, wait }
import ./life/staging { far_left_site, middle_site, over_lone_rock }
import ./page/colors {
  colors_in, colors_near, is_coral, is_grass, is_sand, is_silver, is_snapper, is_stone, is_turtle,
  is_water, is_wetsuit, is_white_hot, look,
}
import ./page/helpers {
  answer_to, build_at, open_lagoon, open_paused_lagoon, pass_time, press_at, swim_to,
}

with test_tabs

test "the first picture has water, a meadow, three reefs on sand, and a bare rock" {
  set_time_limit(12m)
  tab = open_lagoon()
  look(tab)
  expect colors_near(tab, 30.0, 20.0, 4.0).all(is_water)
  expect colors_near(tab, 95.0, 76.0, 4.0).count(is_grass) >= 18
  expect colors_near(tab, 68.0, 103.0, 3.0).count(is_sand) >= 18
  for (x, y) in [(48.0, 87.0), (126.0, 56.0), (160.0, 90.0)] {
    expect colors_near(tab, x, y, 8.0).count(is_coral) >= 6
  }

  expect colors_near(tab, 104.0, 93.5, 3.0).count(is_stone) >= 18
  expect not colors_near(tab, 104.0, 89.0, 6.0).any(is_coral)
}

test "snappers cover their reef by day, and are out over the dark meadow by night" {
  set_time_limit(12m)
  tab = open_lagoon()
  look(tab)
  expect colors_near(tab, 48.0, 75.0, 12.0).count(is_snapper) >= 8
  expect not colors_near(tab, 100.0, 82.0, 22.0).any(is_snapper)

  pass_time(tab, 36s)
  look(tab)
  expect colors_near(tab, 30.0, 20.0, 4.0).all(color => color.g < 80)
  expect colors_near(tab, 48.0, 75.0, 12.0).count(is_snapper) <= 2
  meadow = [88.0, 94.0, 100.0, 106.0, 112.0].flat_map(x => colors_near(tab, x, x - 18.0, 22.0))
  expect meadow.count(is_snapper) >= 3
}

test "a browser without WebGPU is told so" {
  tab = open_tab("/")
  wait(100ms)
  expect tab.is_visible("This page needs WebGPU.")
}

test "the diver swims to a press, parts the school there, and leaves by the arrow keys" {
  set_time_limit(12m)
  tab = open_lagoon()
  look(tab)
  expect colors_near(tab, 99.5, 36.0, 1.0).count(is_wetsuit) >= 12

  press_at(tab, vec2(48, 75))
  pass_time(tab, 7s)
  look(tab)
  expect not colors_near(tab, 99.5, 36.0, 1.0).any(is_wetsuit)
  expect colors_near(tab, 47.5, 75.0, 1.0).count(is_wetsuit) >= 12
  expect not colors_near(tab, 48.0, 75.0, 7.0).any(is_snapper)

  tab.key_down("up")
  pass_time(tab, 8s)
  tab.key_up("up")
  look(tab)
  expect colors_near(tab, 47.5, 9.0, 1.0).count(is_wetsuit) >= 12
}

test "the picture comes back after the GPU is lost, with the diver where they were" {
  set_time_limit(12m)
  tab = open_lagoon()
  press_at(tab, vec2(130, 20))
  pass_time(tab, 7s)
  tab.lose_gpu(missing_for: 1s)
  pass_time(tab, 5s)
  look(tab)
  expect colors_near(tab, 130.5, 20.0, 1.0).count(is_wetsuit) >= 12
}

test "Lone Rock's label is below the rock where there's room, and rises to clear the toolbar" {
  set_time_limit(12m)
  tab = open_lagoon()
  lone_rock = css(".labels li", showing: "Lone Rock")
  for (width, height) in [(800, 450), (667, 375), (375, 700), (1600, 900)] {
    tab.resize(width, height)
    pass_time(tab, 250ms)
    expect not tab.bounding_box(lone_rock).overlaps(tab.bounding_box(css(".tools")))
  }

  expect 96.0 * 8.0 < tab.bounding_box(lone_rock).y < 102.0 * 8.0
}

test "a barracuda swims in over the meadow on the second day" {
  set_time_limit(12m)
  tab = open_lagoon()
  tab.click("Days")
  pass_time(tab, 17250ms)
  tab.click("Pause")
  look(tab)
  expect colors_near(tab, 21.0, 33.0, 2.0).count(is_silver) >= 4
  expect not colors_near(tab, 21.0, 44.0, 3.0).any(is_silver)
}

test "bubbles rise from the diver, and by night the stirred water and each bite sparkle" {
  set_time_limit(12m)
  tab = open_lagoon()
  tab.click("Close up")
  press_at(tab, vec2(170, 24))
  pass_time(tab, 9500ms)
  look(tab)
  expect colors_in(tab, 550, 100, 60, 60).count(color => color.r > 165) >= 3
  expect not colors_in(tab, 650, 130, 60, 60).any(color => color.r > 165)

  pass_time(tab, 19s)
  look(tab)
  expect colors_in(tab, 440, 140, 60, 60).any(color => color.g > color.r + 70 and color.b > 170)
  expect colors_in(tab, 300, 345, 480, 90, stride: 7)
    .any(color => color.g > max(color.r, color.b) + 20 and color.g > 170)
}

test "sparks fall from a resting school into its coral" {
  set_time_limit(12m)
  tab = open_lagoon()
  pass_time(tab, 3s)
  look(tab)
  expect colors_in(tab, 150, 280, 84, 84).count(is_white_hot) >= 2

  tab.click("Pause")
  pass_time(tab, 3s)
  look(tab)
  expect not colors_in(tab, 150, 280, 84, 84).any(is_white_hot)
}

test "the five tools fit across a phone, with the torch held or hung" {
  set_time_limit(12m)
  tab = open_lagoon()
  for label in ["Hang the torch", "Take the torch"] {
    for width in [320, 375] {
      tab.resize(width, 700)
      pass_time(tab, 500ms)
      expect tab.texts(css(".tools span"))
        == ["Torch", label, "Build a cairn", "Tag a fish", "Close up"]
      boxes = tab.bounding_boxes(css(".tools button"))
      expect boxes.all(box => box.x >= 0.0 and box.x + box.width <= F64(width))
      expect not tab.overflows_horizontally(css(".tools"))
    }

    tab.click(label)
  }
}

test "Lone Rock's label is clear of the toolbar and the torch once it's a reef, even if disturbed" {
  set_time_limit(12m)
  tab = open_lagoon()
  press_at(tab, over_lone_rock)
  pass_time(tab, 5s)
  tab.press("h")
  press_at(tab, vec2(48, 75))
  tab.click("Months")
  expect becomes_true(100s, () => tab.has_text(css(".labels li:nth-child(4)"), "room for 54"))

  is_disturbed = each(false, true)
  if is_disturbed {
    press_at(tab, vec2(104, 85))
    expect becomes_true(20s, () => tab.count(css(".labels li:nth-child(4) em")) == 1)
  }

  tab.click("Pause")
  for (width, height) in [(1280, 720), (375, 700), (1024, 600), (800, 450), (1920, 1080)] {
    tab.resize(width, height)
    pass_time(tab, 250ms)
    tools = tab.bounding_box(css(".tools"))
    label = tab.bounding_box(css(".labels li", showing: "Lone Rock"))
    torch_bottom = F64(height) * 90.0 / 112.5
    expect torch_bottom < label.y and label.y + label.height < tools.y
    expect not tab.bounding_boxes(css(".labels li")).any(other => other.overlaps(tools))
  }

  tab.click("Logbook")
  coral = tab.texts(css("td:nth-child(4)"))[3]
  expect coral.size == 5 and coral.starts_with("2,") and coral >= "2,300"
}

test "the guide opens by its key, and everything fits on a phone" {
  set_time_limit(12m)
  tab = open_lagoon()
  tab.resize(375, 700)
  tab.click("Tag a fish")
  pass_time(tab, 500ms)
  for part in [".heading", ".nutrients", ".tag-card", ".tools"] {
    box = tab.bounding_box(css(part))
    expect box.x >= 0.0 and box.x + box.width <= 375.0 and box.y + box.height <= 700.0
  }

  tab.press("?")
  expect tab.is_visible("How to grow a reef") and tab.is_visible("Switch the torch on or off")
  tab.press("escape")
  expect not tab.is_visible("How to grow a reef")
}

test "a turtle rows through the open water" {
  set_time_limit(12m)
  tab = open_lagoon()
  look(tab)
  expect colors_near(tab, 143.5, 23.5, 1.5).count(is_turtle) >= 20

  // A drifting speck is as pale as the turtle, and can cover a couple of points.
  expect colors_near(tab, 165.0, 23.5, 1.5).count(is_turtle) <= 2
}

test "the close view shows the diver larger, in the middle of the window" {
  set_time_limit(12m)
  tab = open_lagoon()
  tab.scroll_by(css("canvas"), 0.0, -100.0)
  pass_time(tab, 4s)
  look(tab)
  expect tab.attribute("Close up", "aria-pressed") == "true"
  expect colors_in(tab, 396, 222, 24, 6).count(is_wetsuit) >= 12
}

test "the meadow has blades, which stand out from the turf between them" {
  set_time_limit(12m)
  tab = open_lagoon()
  look(tab)
  greens = colors_in(tab, 330, 310, 30, 15).map(color => color.g).sorted()
  expect greens[45] > greens[5] + 25
}

test "the diver casts a shadow on the sand" {
  set_time_limit(12m)
  tab = open_lagoon()
  press_at(tab, vec2(48, 36))
  pass_time(tab, 6s)
  look(tab)
  clear = colors_near(tab, 68.0, 104.0, 2.0).sum(color => color.r)

  press_at(tab, vec2(68, 93))
  tab.click("Pause")
  pass_time(tab, 6s)
  look(tab)
  expect colors_near(tab, 68.0, 104.0, 2.0).sum(color => color.r) < clear * 9 / 10
}

// Time is paused and the view is close, so only the diver's swimming moves the labels.
fn open_touch_screen() -> BrowserTab {
  tab = open_paused_lagoon(has_touch_screen: true)
  tab.click("Close up")
  pass_time(tab, 3s)
  tab
}

// How many pixels to the right the diver goes in the next two seconds.
fn watch_swim(tab: BrowserTab) -> F64 {
  label = css(".labels li:first-child")
  before = tab.bounding_box(label).x
  pass_time(tab, 2s)
  before - tab.bounding_box(label).x
}

test "a finger still steers after another has brushed the screen" {
  set_time_limit(12m)
  tab = open_touch_screen()
  tab.finger_down(css("canvas"), 400.0, 225.0)
  tab.finger_down(css("canvas"), 400.0, 260.0, finger: 2)
  tab.finger_up(finger: 2)
  tab.finger_move(css("canvas"), 550.0, 225.0)
  expect watch_swim(tab) > 100.0
}

test "whichever of two fingers is lifted, the other steers until it's lifted too" {
  set_time_limit(12m)
  tab = open_touch_screen()
  for (lifted, left) in [(1, 2), (2, 1)] {
    for finger in 1..=2 { tab.finger_down(css("canvas"), 400.0, 225.0, finger: finger) }
    tab.finger_up(finger: lifted)
    tab.finger_move(css("canvas"), if left == 1 { 550.0 } else { 250.0 }, 225.0, finger: left)
    expect watch_swim(tab) * (if left == 1 { 1.0 } else { -1.0 }) > 100.0

    tab.finger_up(finger: left)
    pass_time(tab, 5s)
    expect watch_swim(tab).abs() < 5.0
  }
}

test "on a touch screen, the toolbar is clear of every label and of a torch on Lone Rock" {
  set_time_limit(12m)
  tab = open_paused_lagoon(has_touch_screen: true)
  for (width, height) in [(844, 390), (667, 375), (932, 430), (1024, 768)] {
    tab.resize(width, height)
    pass_time(tab, 250ms)
    tools = tab.bounding_box(css(".tools"))
    expect not tab.bounding_boxes(css(".labels li")).any(label => label.overlaps(tools))
    expect tab.bounding_boxes(css(".tools button")).count(button => button.height >= 44.0) == 5
  }

  tab.resize(800, 450)
  pass_time(tab, 250ms)
  swim_to(tab, over_lone_rock)
  expect answer_to(tab, "h") == "Your torch is hanging on Lone Rock."
  tab.resize(844, 390)
  pass_time(tab, 3s)

  // The window shows the lagoon's whole width, down to its foot.
  torch_bottom = 390.0 - (112.5 - 90.0) * 844.0 / 200.0
  label = tab.bounding_box(css(".labels li", showing: "Lone Rock"))
  expect torch_bottom < label.y and label.y + label.height < tab.bounding_box(css(".tools")).y
}

data Layout { tools: BoundingBox, labels: List<BoundingBox> }

// The windows run from too low for any label to clear the toolbar, to high enough for them all.
fn layouts(has_touch_screen: Bool) -> List<Layout> {
  tab = open_paused_lagoon(has_touch_screen: has_touch_screen)
  var found = List<Layout>()
  for width in [320, 568, 640, 641, 740, 844, 1024] {
    for height in [260, 290, 320, 335, 350, 365, 380, 410, 450, 768] {
      tab.resize(width, height)
      pass_time(tab, 250ms)
      buttons = tab.bounding_boxes(css(".tools button"))
      expect buttons.all(box => box.y + box.height <= F64(height))
      if has_touch_screen { expect buttons.all(box => box.height >= 44.0) }
      found.push(Layout {
        tools: tab.bounding_box(css(".tools")),
        labels: tab.bounding_boxes(css(".labels li")),
      })
    }
  }

  tab.close()
  found
}

test "each label that clears the toolbar with a mouse does with a finger, in any window" {
  set_time_limit(12m)
  with_mouse = layouts(false)
  for k, finger in layouts(true) {
    mouse = with_mouse[k]
    for id, label in finger.labels {
      // One that starts below the toolbar is mostly out of the window, with a mouse too.
      if label.y >= mouse.tools.y + mouse.tools.height { continue }
      expect mouse.labels[id].overlaps(mouse.tools) or not label.overlaps(finger.tools)
    }

    // A label can be anywhere else too, so the toolbar mustn't reach any higher or wider.
    expect finger.tools.y >= mouse.tools.y
    expect finger.tools.x >= mouse.tools.x and finger.tools.width <= mouse.tools.width
  }
}

test "the tag card is clear of the toolbar on a phone that's turned sideways" {
  set_time_limit(12m)
  tab = open_lagoon()
  tab.resize(667, 300)
  tab.click("Tag a fish")
  pass_time(tab, 500ms)
  expect not tab.bounding_box(css(".tag-card")).overlaps(tab.bounding_box(css(".tools")))
}

test "in windows of every common shape, the panels are on the screen and clear of each other" {
  set_time_limit(12m)
  tab = open_lagoon()
  tab.click("Tag a fish")
  tab.click("Months")
  expect becomes_true(100s, () => tab.count(css(".tag-card dt")) > 2)
  tab.click("Pause")

  for (width, height) in [
    (360, 640), (640, 360), (667, 300), (844, 340), (768, 1024), (1280, 720),
  ] {
    tab.resize(width, height)
    pass_time(tab, 250ms)
    boxes = tab.bounding_boxes(css(".buttons, .nutrients, .tag-card"))
    for k, box in boxes {
      expect box.x >= 0.0 and box.x + box.width <= F64(width)
      expect box.y >= 0.0 and box.y + box.height <= F64(height)
      expect not boxes[..k].any(other => other.overlaps(box))
    }
  }
}

const asked: List<Text> = ["Leave site?"]

test "a reload asks first once a cairn has been built, even on day 1" {
  set_time_limit(12m)
  tab = open_lagoon()
  press_at(tab, middle_site)
  pass_time(tab, 4s)
  tab.click("Build a cairn")
  pass_time(tab, 500ms)
  expect tab.count(css(".labels li")) == 6 and tab.has_text(css(".date"), "Day 1 ")
  tab.reload()
  expect tab.browser_messages() == asked
}

test "on day 1, a reload asks only while a cairn is still standing" {
  set_time_limit(12m)
  tab = open_paused_lagoon()
  _ = build_at(tab, middle_site)
  has_second = each(false, true)
  if has_second { _ = build_at(tab, far_left_site) }
  expect answer_to(tab, "u").starts_with("You've taken back")
  tab.reload()
  expect tab.browser_messages() == (if has_second { asked } else { [] })
}

test "with no cairn, a reload asks from day 7 on and not before, even if a cairn was refused" {
  set_time_limit(12m)
  (date, asks) = each(("Day 6 · Night", false), ("Day 7 · Dawn", true), ("Day 9 · Daytime", true))
  tab = open_lagoon()
  tab.click("Build a cairn")
  pass_time(tab, 500ms)
  expect tab.is_visible("That's too near Cathedral. Swim out over open seabed.")

  tab.click("Months")
  expect becomes_true(40s, () => tab.texts(css(".date")) == [date])
  tab.reload()
  expect tab.browser_messages() == (if asks { asked } else { [] })
}

type Exit = reload | close | go_elsewhere

// Returns what the browser has asked, by way of another tab, since a closed one can't say.
fn leave(tab: BrowserTab, exit: Exit) -> List<Text> {
  match exit {
    :reload => tab.reload()
    :close => tab.close()
    :go_elsewhere => tab.visit("/elsewhere")
  }

  open_blank_tab().browser_messages()
}

// The figures are reported only every few frames, and not at all while there's no GPU.
test "every way out asks first from the frame in which a cairn is built, even if it's the last" {
  set_time_limit(12m)
  tab = open_lagoon()
  press_at(tab, middle_site)
  pass_time(tab, 4s)
  tab.set_frame_rate(50)
  pass_time(tab, 260ms)
  tab.click("Build a cairn")
  pass_time(tab, 40ms)
  expect tab.has_text(css(".toast"), "You've built") and tab.count(css(".labels li")) == 5

  tab.lose_gpu(missing_for: 1m)
  pass_time(tab, 3s)
  expect leave(tab, each(Exit.reload, :close, :go_elsewhere)) == asked
}

test "no way out of a new lagoon asks anything, and the guide says that nothing is saved" {
  set_time_limit(12m)
  tab = open_lagoon()
  tab.click("Guide")
  expect tab.has_text(css(".guide"), "Nothing is saved")
  expect leave(tab, each(Exit.reload, :close, :go_elsewhere)).is_empty()
}
