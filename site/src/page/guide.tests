// What the guide, the captions and README.md teach, and whether that advice works.
import shading { vec2 }
import test_tabs { becomes_true, css }
import ../life/calendar { day_seconds }
import ../life/lagoon { Lagoon }
import ../life/staging {
  build_lit_cairn_and_leave, far_left_site, far_right_site, middle_site, open_water, put_diver,
}
import ./helpers {
  answer_to, build_at, open_lagoon, open_paused_lagoon, pass_time, press_at, swim_to,
}

with test_tabs

// What the guide says from the taking back of a cairn to the end of that step.
fn advice_on_emptying() -> Text {
  tab = open_lagoon()
  tab.press("?")
  tab.texts(css(".guide li"))[0].cut_text("take back").1 else panic("the guide mentions it")
}

test "the guide and the captions teach the gentle way and the costly one, in two lines on a phone" {
  set_time_limit(12m)
  tab = open_lagoon()
  tab.resize(375, 700)
  var captions = Set<Text>()
  for _ in 0..2 {
    for (pace, seconds) in [("Days", 20), ("Months", 1)] {
      tab.click(pace)
      for _ in 0..seconds {
        pass_time(tab, 1s)
        _ = captions.add(tab.texts(css(".caption"))[0])
        expect tab.bounding_box(css(".caption")).height < 40.0
      }
    }

    tab.press("h")
  }

  expect captions.size == 7
  expect captions.count(words => words.contains("gently") and words.contains("quick, but costly"))
    == 2
  expect captions.has("They hunt alone. While your torch shines, they grow fond of its shelter.")

  tab.click("Guide")
  for words in ["Hang your torch on it.", "the gentle way", "The quick, costly way is to hover"] {
    expect tab.has_text(css(".guide"), words)
  }

  expect tab.is_visible("Hang the torch on a shelter, or take it")
  expect not tab.overflows_horizontally(css(".guide"))
}

test "the guide lists U and says when to switch the torch off, and messages keep clear of it" {
  set_time_limit(12m)
  tab = open_paused_lagoon()
  _ = build_at(tab, middle_site)
  tab.resize(1280, 720)
  for key in ["h", "?"] { tab.press(key) }
  pass_time(tab, 500ms)
  expect tab.texts(css(".shortcuts dt"))[3] == "Take back your newest cairn"
  expect tab.texts(css(".shortcuts dd"))[3] == "U"
  expect tab.has_text(css(".guide"), "Switch the torch off once the new reef has grown")

  for (width, height) in [(1280, 720), (1152, 720), (1920, 1080)] {
    tab.resize(width, height)
    (guide, toasts) = (tab.bounding_box(css(".guide")), tab.bounding_boxes(css(".toast")))
    expect toasts.size == 2
    expect toasts.all(box => not box.overlaps(guide) and box.x + box.width <= F64(width))
  }
}

test "the guide says to empty a cairn by switching the torch off and then hovering in its school" {
  set_time_limit(12m)
  expect advice_on_emptying().cut_text("switch the torch off").1 is some(rest)
    and rest.contains("hover in its school")
}

test "a viewer who does just what the guide says empties a long-lit cairn within two weeks" {
  set_time_limit(12m)
  is_torch_on = not advice_on_emptying().contains("torch off")
  for (seed, site) in [
    (7, middle_site),
    (3, middle_site),
    (1, far_left_site),
    (2, far_right_site),
  ] {
    var world = Lagoon(seed)
    id = build_lit_cairn_and_leave(edit world, site)
    world.run(90 * day_seconds)
    expect world.society.residents[id] > 20

    world.diver.is_torch_on = is_torch_on
    put_diver(edit world, world.schools()[id].center())
    while world.society.residents[id] > 0 {
      expect world.calendar.day <= 91 + 14
      world.run(10)
    }
  }
}

test "README.md's steps grow a first reef within three minutes" {
  set_time_limit(12m)
  tab = open_lagoon()
  swim_to(tab, vec2(104, 93))
  expect answer_to(tab, "h") == "Your torch is hanging on Lone Rock."
  press_at(tab, open_water)
  tab.press("3")
  expect becomes_true(1m, () => tab.is_visible("Lone Rock has its first coral."))
  expect becomes_true(2m, () => tab.is_visible("Lone Rock has grown into a reef!"))
  tab.press("t")
  expect tab.attribute("Torch", "aria-pressed") == "false"
}
