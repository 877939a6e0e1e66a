// Positions have 32 bits, so a join can't have more than about four billion shelves, requests or
// loose lines. That takes over 100 GB.
pub fn outgrown() -> never { panic("the join has outgrown its 32-bit positions") }
