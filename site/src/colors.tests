// Compares the colors that tests read from a canvas.
import test_tabs { TestColor }

pub fn color_distance(one: TestColor, other: TestColor) -> Int {
  (one.r - other.r).abs() + (one.g - other.g).abs() + (one.b - other.b).abs()
}

pub fn is_about(color: TestColor, r: Int, g: Int, b: Int, within: Int = 20) -> Bool {
  color_distance(color, TestColor { r, g, b }) < within
}

pub fn is_honey(color: TestColor, within: Int) -> Bool {
  is_about(color, 245, 155, 10, within: within)
}

// Fresh syrup is the only green thing in the cottage.
pub fn is_syrup(color: TestColor) -> Bool { color.g > color.r + 40 }
