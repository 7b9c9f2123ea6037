// The colors that page tests look for. They're read off the painting, and not taken from its code.
import test_tabs { TestColor }

pub const bare_water = TestColor { r: 228, g: 233, b: 217, a: 255 }
pub const boot_red = TestColor { r: 226, g: 69, b: 47, a: 255 }
pub const flag_red = TestColor { r: 168, g: 56, b: 32, a: 255 }
pub const steel = TestColor { r: 31, g: 78, b: 121, a: 255 }

pub fn is_leaf(color: TestColor) -> Bool { color.a == 255 and color.r > color.b + 80 }
