import test_tabs { BrowserTab, TestColor, css, open_blank_tab, open_tab, wait }

with test_tabs

// The window has the lagoon's own shape, at this many pixels to a unit.
const zoom = 4.0

// Drawing in software is slow, so frames are few, and are only drawn by `look`.
fn open_lagoon() -> BrowserTab {
  tab = open_blank_tab()
  tab.add_gpu()
  tab.resize(800, 450)
  tab.visit("/")
  tab.set_frame_rate(4)
  tab.set_gpu_drawing(false)
  wait(500ms)
  tab
}

fn look(tab: BrowserTab) {
  tab.set_gpu_drawing(true)
  wait(260ms)
}

// The colors along a level line through a point in the lagoon, which reaches `reach` each way.
fn colors_near(tab: BrowserTab, x: F64, y: F64, reach: F64 = 4.0) -> List<TestColor> {
  List.filled_by(
    9,
    k => tab.color_at(css("canvas"), (x + F64(k - 4) / 4.0 * reach) * zoom, y * zoom),
  )
}

fn is_water(color: TestColor) -> Bool { color.b > color.g and Int(color.g) > Int(color.r) + 60 }
fn is_grass(color: TestColor) -> Bool { color.g > color.b and Int(color.g) > Int(color.r) + 35 }
fn is_sand(color: TestColor) -> Bool { color.r > 110 and color.g > color.r and color.b > 130 }

test "the first picture has water above, a meadow below, and sand around a shelter" {
  set_time_limit(120s)
  tab = open_lagoon()
  look(tab)
  expect colors_near(tab, 30.0, 20.0).all(is_water)
  expect colors_near(tab, 95.0, 76.0).count(is_grass) >= 6
  expect colors_near(tab, 48.0, 102.0).count(is_sand) >= 6
}

test "a browser without WebGPU is told so" {
  tab = open_tab("/")
  wait(100ms)
  expect tab.is_visible("This page needs WebGPU.")
}
