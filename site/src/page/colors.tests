// Reading the picture, and telling what's in it by its colors.
import test_tabs { BrowserTab, TestColor, css, wait }
import ./helpers { zoom }

// Draws a frame, for the colors to be read from.
pub fn look(tab: BrowserTab) {
  tab.set_gpu_drawing(true)
  wait(260ms)
}

// The colors at 25 points around a place in the lagoon, up to `reach` to each side and half as far
// above and below.
pub fn colors_near(tab: BrowserTab, x: F64, y: F64, reach: F64) -> List<TestColor> {
  List.filled_by(25, k => {
    (across, down) = (F64(k % 5 - 2) * reach / 2.0, F64(k / 5 - 2) * reach / 4.0)
    tab.color_at(css("canvas"), (x + across) * zoom, (y + down) * zoom)
  })
}

// The colors of every few pixels in a part of the window, for finding small things.
pub fn colors_in(
  tab: BrowserTab,
  left: Int,
  top: Int,
  width: Int,
  height: Int,
  stride: Int = 3,
) -> List<TestColor> {
  var colors = List<TestColor>()
  for y in top..top + height by stride {
    for x in left..left + width by stride {
      colors.push(tab.color_at(css("canvas"), F64(x), F64(y)))
    }
  }

  colors
}

pub fn is_water(color: TestColor) -> Bool { color.b > color.g and color.g > color.r + 60 }
pub fn is_grass(color: TestColor) -> Bool { color.g > color.b and color.g > color.r + 35 }
pub fn is_sand(color: TestColor) -> Bool { color.r > 110 and color.g > color.r and color.b > 130 }
pub fn is_coral(color: TestColor) -> Bool { color.r > 60 and max(color.r, color.b) > color.g + 40 }
pub fn is_stone(color: TestColor) -> Bool { color.r > 60 and color.g < min(color.r + 25, 190) }

pub fn is_snapper(color: TestColor) -> Bool {
  color.g > 110 and min(color.r, color.g) > color.b + 45
}

pub fn is_silver(color: TestColor) -> Bool { color.r > 110 and color.b > color.r }
pub fn is_white_hot(color: TestColor) -> Bool { color.r > 240 and color.g > 235 and color.b > 190 }

// The suit is dark, though the setting sun reddens it.
pub fn is_wetsuit(color: TestColor) -> Bool { color.r < 120 and color.g < 90 and color.b < 115 }

// Open water is far bluer than this, even in a shaft of light.
pub fn is_turtle(color: TestColor) -> Bool { color.b < color.r + 85 }
