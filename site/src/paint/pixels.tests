// Reads the picture back from the page, and tells things by their colors. Places are in the
// window's pixels.
import test_tabs { BrowserTab, TestColor, css }
import ../page { ledger }

pub fn pixel(tab: BrowserTab, x: F64, y: F64) -> TestColor { tab.color_at(css("#sky"), x, y) }

// The colors along a level line, `step` pixels apart.
pub fn row_of(tab: BrowserTab, from: Int, to: Int, y: F64, step: Int = 3) -> List<TestColor> {
  List.filled_by((to - from).ceil_div(step), i => pixel(tab, F64(from + i * step), y))
}

// The colors between two corners, `step` pixels apart each way.
pub fn colors_in(
  tab: BrowserTab,
  from: (Int, Int),
  to: (Int, Int),
  step: Int = 4,
) -> List<TestColor> {
  var colors = List<TestColor>()
  for y in from.1..to.1 by step { colors.append(row_of(tab, from.0, to.0, F64(y), step: step)) }
  colors
}

// Where the river's surface should be for the ledger's count, in a window that's 800 high. An empty
// river is at 712, and it rises by 96 with all 2,000 drops.
pub fn surface_in(tab: BrowserTab) -> F64 { 712.0 - 96.0 * F64(ledger(tab).river) / 2000.0 }

pub fn is_just(color: TestColor, r: Int, g: Int, b: Int) -> Bool {
  color == TestColor { r, g, b, a: 255 }
}

// The dragon

pub fn is_pearl(color: TestColor) -> Bool { color.r == 255 and color.g >= 248 and color.b >= 240 }

pub fn is_dry_flank(color: TestColor) -> Bool { is_just(color, 226, 67, 46) }

// This is bluer than a dry flank or a terrace's earth, and still far redder than the river.
pub fn is_sunken_flank(color: TestColor) -> Bool {
  140 < color.r < 185 and 80 < color.g < 125 and color.g - 15 < color.b < 125
}

// Whether this is the red of the dragon's flank or back, or the cream of its belly.
pub fn is_hide(color: TestColor) -> Bool {
  is_dry_flank(color) or (color.r, color.g, color.b) is (185, 42, 39) | (255, 233, 184)
}

// This takes in the blends at the edges of the flank and the back.
pub fn is_red(color: TestColor) -> Bool { color.a == 255 and color.r > 160 and color.g < 80 }

pub fn is_fin(color: TestColor) -> Bool { color.a > 127 and color.r < 90 and color.g > 100 }
pub fn is_ink(color: TestColor) -> Bool { color.b < color.r < 150 }

// The knot's mark is the same gold.
pub fn is_cord(color: TestColor) -> Bool { is_just(color, 255, 200, 87) }

// The sky

pub fn is_white_cloud(color: TestColor) -> Bool {
  color.a == 255 and color.r > 225 and color.b > 195
}

// This takes in its pale edges, and leaves out rain, which is greener.
pub fn is_dark_cloud(color: TestColor) -> Bool {
  color.a == 255 and color.b > color.r + 25 and (color.g - color.r).abs() < 12
}

pub fn is_storm(color: TestColor) -> Bool {
  color.a == 255 and color.r < 120 and color.b > color.r + 30
}

pub fn is_mist(color: TestColor) -> Bool {
  40 < color.a < 230 and color.r > 245 and color.g > 240 and 228 < color.b < 248
}

pub fn is_rain(color: TestColor) -> Bool { is_just(color, 174, 224, 255) }

pub fn is_bolt(color: TestColor) -> Bool {
  color.a > 150 and color.r > 235 and color.g > 230 and color.b > 220
}

pub fn is_lantern(color: TestColor) -> Bool {
  color.a == 255 and color.r == 255 and 120 < color.g < 135 and 65 < color.b < 85
}

// The river and its bank

pub fn is_droplet(color: TestColor) -> Bool { is_just(color, 210, 248, 244) }
pub fn is_ripple(color: TestColor) -> Bool { color.b > 190 and color.b > color.r + 10 }
pub fn is_petal(color: TestColor) -> Bool { color.r > 235 and color.b > color.g + 10 }

// Mist may pale it a little.
pub fn is_carp(color: TestColor) -> Bool { color.r > 250 and 130 < color.g < 180 and color.b < 140 }

pub fn is_earth(color: TestColor) -> Bool { is_just(color, 182, 136, 96) }

pub fn is_green_rice(color: TestColor) -> Bool {
  color.a == 255 and color.g > color.r + 10 and color.b < 150
}

pub fn is_ripe_rice(color: TestColor) -> Bool { color.r > 215 and color.g > 170 and color.b < 110 }
