// Lengths are kept as whole numbers of ticks. A tick is 1/4000 mm, so that a millimeter, a
// sixteenth of an inch and a hundredth are all exact, and so is half of each, for a middle or a
// half drop.
pub const mm = 4000
pub const inch = 254 * mm / 10
pub const sixteenth = inch / 16
pub const hundredth = inch / 100
pub const foot = 12 * inch

// Pictures are drawn in millimeters.
pub fn in_mm(length: Int) -> F64 { F64(length) / F64(mm) }
