// Places on the first river, in its own units.
import ../river/point { Point }

// Where the glass is when a river opens. That's the same on every river.
pub const opening_place = Point(520.0, -160.0)

pub const pier_nose = Point(257.0, -96.0)
pub const pier_tail = Point(403.0, -58.0)
pub const first_divide = Point(574.0, -157.0)
pub const running_water = Point(480.0, -260.0)

// The whirls of Widow's Wheel, Otter's Ladle, and The Slow Waltz, which holds the boot.
pub const first_whirl = Point(582.0, -62.0)
pub const ladle_whirl = Point(886.0, 152.0)
pub const last_whirl = Point(1651.0, 135.0)
