// Lengths are kept as whole numbers of ticks. A tick is 1/4000 mm, so that a millimeter, a
// sixteenth of an inch and a hundredth are all exact, and so is half of each, for a middle or a
// half drop.
pub const mm = 4000
pub const inch = 254 * mm / 10
pub const sixteenth = inch / 16
pub const hundredth = inch / 100
pub const foot = 12 * inch

// Older pages rounded each length to this, which is 1/160 mm.
pub const hair = mm / 160

// Whole millimeters, sixteenths or hundredths count as just what was typed.
pub fn is_whole(length: Int) -> Bool {
  length % mm == 0 or length % sixteenth == 0 or length % hundredth == 0
}

// Pictures are drawn in millimeters.
pub fn in_mm(length: Int) -> F64 { F64(length) / F64(mm) }
