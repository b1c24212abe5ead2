// That the toolbar, the labels and the panels fit the window and keep clear of each other.
import shading { vec2 }
import test_tabs { BoundingBox, becomes_true, css }
import ../life/staging { over_lone_rock }
import ./helpers {
  answer_to, label_of, open_lagoon, open_paused_lagoon, pass_time, press_at, swim_to, texts_under,
}

with test_tabs

data Layout { tools: BoundingBox, labels: List<BoundingBox> }

// The windows run from too low for any label to clear the toolbar, to high enough for them all.
fn layouts(has_touch_screen: Bool) -> List<Layout> {
  tab = open_paused_lagoon(has_touch_screen: has_touch_screen)
  var found = List<Layout>()
  for width in [320, 568, 640, 641, 740, 844, 1024] {
    for height in [260, 290, 320, 335, 350, 365, 380, 410, 450, 768] {
      tab.resize(width, height)
      pass_time(tab, 250ms)
      buttons = tab.bounding_boxes(css(".tools button"))
      expect buttons.all(box => box.y + box.height <= F64(height))
      if has_touch_screen { expect buttons.all(box => box.height >= 44.0) }
      found.push(Layout {
        tools: tab.bounding_box(css(".tools")),
        labels: tab.bounding_boxes(css(".labels li")),
      })
    }
  }

  tab.close()
  found
}

test "the five tools fit across a phone, with the torch held or hung" {
  set_time_limit(12m)
  tab = open_lagoon()
  for label in ["Hang the torch", "Take the torch"] {
    for width in [320, 375] {
      tab.resize(width, 700)
      pass_time(tab, 500ms)
      expect tab.texts(css(".tools span"))
        == ["Torch", label, "Build a cairn", "Tag a fish", "Close up"]
      boxes = tab.bounding_boxes(css(".tools button"))
      expect boxes.all(box => box.x >= 0.0 and box.x + box.width <= F64(width))
      expect not tab.overflows_horizontally(css(".tools"))
    }

    tab.click(label)
  }
}

test "Lone Rock's label is below the rock where there's room, and rises to clear the toolbar" {
  set_time_limit(12m)
  tab = open_lagoon()
  lone_rock = label_of("Lone Rock")
  for (width, height) in [(800, 450), (667, 375), (375, 700), (1600, 900)] {
    tab.resize(width, height)
    pass_time(tab, 250ms)
    expect not tab.bounding_box(lone_rock).overlaps(tab.bounding_box(css(".tools")))
  }

  expect 96.0 * 8.0 < tab.bounding_box(lone_rock).y < 102.0 * 8.0
}

test "Lone Rock's label is clear of the toolbar and the torch once it's a reef, even if disturbed" {
  set_time_limit(12m)
  tab = open_lagoon()
  swim_to(tab, over_lone_rock, time: 5s)
  tab.press("h")
  press_at(tab, vec2(48, 75))
  tab.click("Months")
  expect becomes_true(100s, () => tab.has_text(label_of("Lone Rock"), "room for 54"))

  is_disturbed = each(false, true)
  if is_disturbed {
    press_at(tab, vec2(104, 85))
    expect becomes_true(20s, () => tab.has_text(label_of("Lone Rock"), "disturbed"))
  }

  tab.click("Pause")
  for (width, height) in [(1280, 720), (375, 700), (1024, 600), (800, 450), (1920, 1080)] {
    tab.resize(width, height)
    pass_time(tab, 250ms)
    tools = tab.bounding_box(css(".tools"))
    label = tab.bounding_box(label_of("Lone Rock"))
    torch_bottom = F64(height) * 90.0 / 112.5
    expect torch_bottom < label.y and label.y + label.height < tools.y
    expect not tab.bounding_boxes(css(".labels li")).any(other => other.overlaps(tools))
  }

  tab.click("Logbook")
  coral = texts_under(tab, "Coral")[3]
  expect coral.size == 5 and coral.starts_with("2,") and coral >= "2,300"
}

test "on a touch screen, the toolbar is clear of every label and of a torch on Lone Rock" {
  set_time_limit(12m)
  tab = open_paused_lagoon(has_touch_screen: true)
  for (width, height) in [(844, 390), (667, 375), (932, 430), (1024, 768)] {
    tab.resize(width, height)
    pass_time(tab, 250ms)
    tools = tab.bounding_box(css(".tools"))
    expect not tab.bounding_boxes(css(".labels li")).any(label => label.overlaps(tools))
    expect tab.bounding_boxes(css(".tools button")).count(button => button.height >= 44.0) == 5
  }

  tab.resize(800, 450)
  pass_time(tab, 250ms)
  swim_to(tab, over_lone_rock)
  expect answer_to(tab, "h") == "Your torch is hanging on Lone Rock."
  tab.resize(844, 390)
  pass_time(tab, 3s)

  // The window shows the lagoon's whole width, down to its foot.
  torch_bottom = 390.0 - (112.5 - 90.0) * 844.0 / 200.0
  label = tab.bounding_box(label_of("Lone Rock"))
  expect torch_bottom < label.y and label.y + label.height < tab.bounding_box(css(".tools")).y
}

test "each label that clears the toolbar with a mouse does with a finger, in any window" {
  set_time_limit(12m)
  with_mouse = layouts(false)
  for k, finger in layouts(true) {
    mouse = with_mouse[k]
    for id, label in finger.labels {
      // One that starts below the toolbar is mostly out of the window, with a mouse too.
      if label.y >= mouse.tools.y + mouse.tools.height { continue }
      expect mouse.labels[id].overlaps(mouse.tools) or not label.overlaps(finger.tools)
    }

    // A label can be anywhere else too, so the toolbar mustn't reach any higher or wider.
    expect finger.tools.y >= mouse.tools.y
    expect finger.tools.x >= mouse.tools.x and finger.tools.width <= mouse.tools.width
  }
}

test "the guide opens by its key, and everything fits on a phone" {
  set_time_limit(12m)
  tab = open_lagoon()
  tab.resize(375, 700)
  tab.click("Tag a fish")
  pass_time(tab, 500ms)
  for part in [".heading", ".nutrients", ".tag-card", ".tools"] {
    box = tab.bounding_box(css(part))
    expect box.x >= 0.0 and box.x + box.width <= 375.0 and box.y + box.height <= 700.0
  }

  tab.press("?")
  expect tab.is_visible("How to grow a reef") and tab.is_visible("Switch the torch on or off")
  tab.press("escape")
  expect not tab.is_visible("How to grow a reef")
}

test "the tag card is clear of the toolbar on a phone that's turned sideways" {
  set_time_limit(12m)
  tab = open_lagoon()
  tab.resize(667, 300)
  tab.click("Tag a fish")
  pass_time(tab, 500ms)
  expect not tab.bounding_box(css(".tag-card")).overlaps(tab.bounding_box(css(".tools")))
}

test "in windows of every common shape, the panels are on the screen and clear of each other" {
  set_time_limit(12m)
  tab = open_lagoon()
  tab.click("Tag a fish")
  tab.click("Months")
  expect becomes_true(100s, () => tab.count(css(".tag-card dt")) > 2)
  tab.click("Pause")

  for (width, height) in [
    (360, 640), (640, 360), (667, 300), (844, 340), (768, 1024), (1280, 720),
  ] {
    tab.resize(width, height)
    pass_time(tab, 250ms)
    boxes = tab.bounding_boxes(css(".buttons, .nutrients, .tag-card"))
    for k, box in boxes {
      expect box.x >= 0.0 and box.x + box.width <= F64(width)
      expect box.y >= 0.0 and box.y + box.height <= F64(height)
      expect not boxes[..k].any(other => other.overlaps(box))
    }
  }
}
