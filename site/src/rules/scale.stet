// Lengths are kept as whole numbers of ticks. A tick is 1/160 mm, so that a millimeter and a
// sixteenth of an inch are both exact, and so is half of either, for a middle or a half drop.
pub const mm = 160
pub const sixteenth = 254
pub const inch = 16 * sixteenth
pub const foot = 12 * inch

// Pictures are drawn in millimeters.
pub fn in_mm(length: Int) -> F64 { F64(length) / F64(mm) }
