// The unit that lengths are kept in.
pub const mm = 1

// Pictures are drawn in millimeters.
pub fn in_mm(length: Int) -> F64 { F64(length) / F64(mm) }
