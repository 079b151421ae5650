// The numbers at which an item stops fitting.

pub const min_int = Int.min_value()
pub const max_int = Int.max_value()
pub const min_i32 = Int(i32.min_value())
pub const max_i32 = Int(i32.max_value())

// An item that needs 64 bits.
pub const large = 1 << 40
